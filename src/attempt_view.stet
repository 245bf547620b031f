// What may be shown of an attempt. The page and its shortest route only leave the server in a
// `Review`, and there's none until the attempt has ended.
import ../share/moves { Move, landing }
import ../share/pretend_page { Item, Jumps, Position, PretendPage, top }
import ../share/shortest
import ./attempt { Attempt, Outcome }
import ./habits { JudgedMove }

pub type Effect = moved | wrapped | found_nothing

// A move as the learner heard it. `item` is where they were afterwards, or none at the top.
pub data HeardMove { move: Move, effect: Effect, item: Item? }

pub data Review {
  is_reached: Bool,
  page: PretendPage,
  shortest: List<Move>,
  judged: List<JudgedMove>,
}

pub data ShownAttempt {
  exercise_id: Text,
  title: Text,
  instructions: Text,
  target: Item,
  jumps: Jumps,
  trail: List<HeardMove>,
  review: Review?,
}

pub fn shown(attempt: Attempt) -> ShownAttempt {
  claim (result.review is none) == (attempt.outcome is none)
  claim if result.review is some(review) { review.shortest == shortest.route(attempt.content.page) }

  page = attempt.content.page
  ShownAttempt {
    exercise_id: attempt.exercise_id,
    title: attempt.content.title,
    instructions: attempt.content.instructions,
    target: page.target_item(),
    jumps: page.jumps,
    trail: trail(page, attempt.route),
    review: attempt.outcome.map(outcome => review_of(page, attempt.route, outcome)),
  }
}

fn review_of(page: PretendPage, route: [Move], outcome: Outcome) -> Review {
  Review {
    is_reached: outcome.is_reached,
    page,
    shortest: shortest.route(page),
    judged: habits.judge(page, route),
  }
}

fn trail(page: PretendPage, route: [Move]) -> List<HeardMove> {
  var heard = List<HeardMove>(), position = top
  for move in route {
    end = landing(page, position, move)
    heard.push(HeardMove { move, effect: effect(move, position, end), item: page.item_at(end) })
    position = end
  }

  heard
}

fn effect(move: Move, start: Position, end: Position) -> Effect {
  if end == start { return :found_nothing }
  if (end > start) == move.is_forward { :moved } else { :wrapped }
}
