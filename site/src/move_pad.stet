// The buttons that a learner moves by.
import icons { Icon }
import widgets/shortcuts { Command }
import ../../share/moves { Move }
import ../../share/pretend_page { Jumps }

// The widgets know a shortcut by what it types. What Shift with a digit types depends on the
// keyboard, so they can't name that, and a digit is read and drawn here.
type MoveKey = shortcut(shortcuts.Keys) | digit(number: Int, with_shift: Bool)

// These are NVDA's keys for the same moves.
table key_for(move: Move) -> MoveKey {
  :previous_item    => :shortcut("up")
  :next_item        => :shortcut("down")
  :previous_heading => :shortcut("shift+h")
  :next_heading     => :shortcut("h")
  :previous_link    => :shortcut("shift+k")
  :next_link        => :shortcut("k")
  :previous_field   => :shortcut("shift+f")
  :next_field       => :shortcut("f")
  :previous_level_1 => :digit(1, with_shift: true)
  :next_level_1     => :digit(1, with_shift: false)
  :previous_level_2 => :digit(2, with_shift: true)
  :next_level_2     => :digit(2, with_shift: false)
  :previous_level_3 => :digit(3, with_shift: true)
  :next_level_3     => :digit(3, with_shift: false)
  :previous_level_4 => :digit(4, with_shift: true)
  :next_level_4     => :digit(4, with_shift: false)
  :previous_level_5 => :digit(5, with_shift: true)
  :next_level_5     => :digit(5, with_shift: false)
  :previous_level_6 => :digit(6, with_shift: true)
  :next_level_6     => :digit(6, with_shift: false)
}

fn commands(jumps: Jumps) -> List<Command<Move>> {
  moves.offered(jumps).filter_map(move => {
    :shortcut(keys) = key_for(move) else return none
    Command { id: move, label: move.label, keys }
  })
}

// This goes by the key's place if it can, and not by what it types.
fn move_for_digit(key: KeyEvent, jumps: Jumps) -> Move? {
  if key.ctrl or key.alt or key.meta { return none }
  number = try (key.code.strip_prefix("Digit") else key.key).to_int()
  moves.offered(jumps).first_where(move => key_for(move) == :digit(number, with_shift: key.shift))
}

// The keys only work while the focus is in here, so that a stray letter elsewhere costs no move.
pub view MovePad(jumps: Jumps, on.move: Move) {
  var listener = shortcuts.Listener()

  <div
    class="pad"
    role="group"
    aria-label="Moves"
    on.keydown={
      move = move_for_digit(event, jumps) else @listener.press(event, commands(jumps)) else return
      event.prevent_default()
      if not event.repeat { on.move(move) }
    }
  >
    for move in moves.offered(jumps) key move {
      <button on.click={on.move(move)}>
        <Arrow move={move}/>
        {move.label}
        <span class="keys wide-only" aria-hidden="true">
          <MoveKeys move={move}/>
        </span>
      </button>
    }
  </div>
}

view MoveKeys(move: Move) {
  match key_for(move) {
    :shortcut(keys) => <shortcuts.KeyCaps keys={keys}/>
    :digit(number, with_shift) => <kbd class="shortcut">
      if with_shift { <kbd>"Shift"</kbd>" " }
      <kbd>"{number}"</kbd>
    </kbd>
  }
}

view Arrow(move: Move) {
  match (move.is_jump(), move.is_forward) {
    (false, false) => <Icon name={icons.chevron_up}/>
    (false, true) => <Icon name={icons.chevron_down}/>
    (true, false) => <Icon name={icons.chevrons_up}/>
    (true, true) => <Icon name={icons.chevrons_down}/>
  }
}

pub view KeyHelp(jumps: Jumps) {
  <details>
    <summary>"Keys for the moves"</summary>
    <p>
      "These work while the focus is on a move's button. Switch your screen reader to its focus mode first, or it will use them itself."
    </p>
    <dl class="shortcuts">
      for move in moves.offered(jumps) key move {
        <div><dt>{move.label}</dt><dd><MoveKeys move={move}/></dd></div>
      }
    </dl>
  </details>
}
