// The buttons that a learner moves by.
import icons { Icon }
import widgets/shortcuts { Command }
import ../../share/moves { Move }
import ../../share/pretend_page { Jumps }

// These are NVDA's keys for the same moves. The levels' keys are in `level_jump_for`.
table keys_for(move: Move) -> Str {
  :previous_item    => "up"
  :next_item        => "down"
  :previous_heading => "shift+h"
  :next_heading     => "h"
  :previous_link    => "shift+k"
  :next_link        => "k"
  :previous_field   => "shift+f"
  :next_field       => "f"
  else              => ""
}

fn commands(jumps: Jumps) -> List<Command<Move>> {
  moves.offered(jumps)
    .filter(move => move.level is none)
    .map(move => Command { id: move, label: move.label, keys: keys_for(move) })
}

fn level_jumps(jumps: Jumps) -> List<Move> {
  moves.offered(jumps).filter(move => move.level is not none)
}

// A level's digit goes forward, and Shift with that key goes back. A Command knows a key by what it
// types, which for these depends on the keyboard, so this goes by the key's place if it can.
fn level_jump_for(key: KeyEvent, jumps: Jumps) -> Move? {
  if key.ctrl or key.alt or key.meta { return none }
  digit = try (key.code.strip_prefix("Digit") else key.key).to_int()
  level_jumps(jumps).first_where(move => move.level == digit and move.is_forward != key.shift)
}

// The keys only work while the focus is in here, so that a stray letter elsewhere costs no move.
pub view MovePad(jumps: Jumps, on.move: Move) {
  var listener = shortcuts.Listener()

  <div
    class="pad"
    role="group"
    aria-label="Moves"
    on.keydown={
      move = level_jump_for(event, jumps) else @listener.press(event, commands(jumps)) else return
      event.prevent_default()
      if not event.repeat { on.move(move) }
    }
  >
    for move in moves.offered(jumps) key move {
      <button on.click={on.move(move)}>
        <Arrow move={move}/>
        {move.label}
        <span class="keys wide-only" aria-hidden="true">
          <MoveKeys move={move}/>
        </span>
      </button>
    }
  </div>
}

// The widgets have no way to name Shift with a digit, so a level's keys only borrow their look.
view MoveKeys(move: Move) {
  if move.level is some(level) {
    <kbd class="shortcut">
      if not move.is_forward { <kbd>"Shift"</kbd>" " }
      <kbd>"{level}"</kbd>
    </kbd>
  } else {
    <shortcuts.KeyCaps keys={keys_for(move)}/>
  }
}

view Arrow(move: Move) {
  match (move.is_jump(), move.is_forward) {
    (false, false) => <Icon name={icons.chevron_up}/>
    (false, true) => <Icon name={icons.chevron_down}/>
    (true, false) => <Icon name={icons.chevrons_up}/>
    (true, true) => <Icon name={icons.chevrons_down}/>
  }
}

pub view KeyHelp(jumps: Jumps) {
  <details>
    <summary>"Keys for the moves"</summary>
    <p>
      "These work while the focus is on a move's button. Switch your screen reader to its focus mode first, or it will use them itself."
    </p>
    <shortcuts.Sheet commands={commands(jumps)}/>
    if not level_jumps(jumps).is_empty() {
      <dl class="shortcuts">
        for move in level_jumps(jumps) key move {
          <div><dt>{move.label}</dt><dd><MoveKeys move={move}/></dd></div>
        }
      </dl>
    }
  </details>
}
