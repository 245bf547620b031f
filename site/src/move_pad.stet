// The buttons that a learner moves by.
import icons { Icon }
import widgets/shortcuts { Command }
import ../../share/moves { Move }
import ../../share/pretend_page { Jumps }

// These are NVDA's keys for the same moves.
table keys_for(move: Move) -> Str {
  :previous_item    => "up"
  :next_item        => "down"
  :previous_heading => "shift+h"
  :next_heading     => "h"
  :previous_link    => "shift+k"
  :next_link        => "k"
  :previous_field   => "shift+f"
  :next_field       => "f"
  else              => ""
}

fn commands(jumps: Jumps) -> List<Command<Move>> {
  moves.offered(jumps).map(move => Command { id: move, label: move.label, keys: keys_for(move) })
}

// The keys only work while the focus is in here, so that a stray letter elsewhere costs no move.
pub view MovePad(jumps: Jumps, on.move: Move) {
  var listener = shortcuts.Listener()

  <div
    class="pad"
    role="group"
    aria-label="Moves"
    on.keydown={
      if @listener.press(event, commands(jumps)) is some(move) and not event.repeat {
        on.move(move)
      }
    }
  >
    for move in moves.offered(jumps) key move {
      <button on.click={on.move(move)}>
        <Arrow move={move}/>
        {move.label}
        <span class="keys wide-only" aria-hidden="true">
          <shortcuts.KeyCaps keys={keys_for(move)}/>
        </span>
      </button>
    }
  </div>
}

view Arrow(move: Move) {
  match (move.is_jump(), move.is_forward) {
    (false, false) => <Icon name={icons.chevron_up}/>
    (false, true) => <Icon name={icons.chevron_down}/>
    (true, false) => <Icon name={icons.chevrons_up}/>
    (true, true) => <Icon name={icons.chevrons_down}/>
  }
}

pub view KeyHelp(jumps: Jumps) {
  <details>
    <summary>"Keys for the moves"</summary>
    <p>
      "These work while the focus is on a move's button. Switch your screen reader to its focus mode first, or it will use them itself."
    </p>
    <shortcuts.Sheet commands={commands(jumps)}/>
  </details>
}
