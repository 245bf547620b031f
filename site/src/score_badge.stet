// An attempt's result in a few words.
import ../../share/words { move_count }
import ../../src/progress { Score }

pub fn is_shortest(score: Score?) -> Bool {
  score is some(:reached(moves, fewest)) and moves == fewest
}

pub view ScoreBadge(score: Score) {
  match score {
    :under_way => <span class="badge primary">"Under way"</span>
    :gave_up(moves) => <span class="badge">"Gave up after {move_count(moves)}"</span>
    :reached(moves, _) if is_shortest(score) => <span class="badge success">
      "{move_count(moves)}, the fewest"
    </span>
    :reached(moves, fewest) => <span class="badge warning">
      "{move_count(moves)}, {moves - fewest} extra"
    </span>
  }
}
