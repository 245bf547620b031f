// What may be shown of an attempt. The page and its shortest route only leave the server in a
// `Review`, and there's none until the attempt has ended.
import ../share/moves { Move, landing, position_after }
import ../share/pretend_page { Item, Jumps, Position, PretendPage, top }
import ../share/shortest
import ./attempt { Attempt, Outcome }
import ./habits { JudgedMove }

pub type Effect = moved | wrapped | found_nothing

// A move as the learner heard it. `item` is where they were afterwards, or none at the top.
pub data HeardMove { move: Move, effect: Effect, item: Item? }

pub data Review {
  is_reached: Bool,
  page: PretendPage,
  shortest: List<Move>,
  judged: List<JudgedMove>,
}

pub data ShownAttempt {
  exercise_id: Text,
  title: Text,
  instructions: Text,
  target: Item,
  jumps: Jumps,
  trail: List<HeardMove>,
  review: Review?,
}

pub fn shown(attempt: Attempt) -> ShownAttempt {
  claim (result.review is none) == (attempt.outcome is none)
  claim if result.review is some(review) { review.shortest == shortest.route(attempt.content.page) }
  claim if result.review is some(review) {
    review.is_reached == attempt.outcome?.is_reached
      and review.page == attempt.content.page
      and review.judged == habits.judge(attempt.content.page, attempt.route)
  }

  claim result.target == attempt.content.page.items[attempt.content.page.target - 1]
  claim result.jumps == attempt.content.page.jumps
  claim is_true_trail(attempt.content.page, attempt.route, result.trail)

  page = attempt.content.page
  ShownAttempt {
    exercise_id: attempt.exercise_id,
    title: attempt.content.title,
    instructions: attempt.content.instructions,
    target: page.target_item(),
    jumps: page.jumps,
    trail: trail(page, attempt.route),
    review: attempt.outcome.map(outcome => review_of(page, attempt.route, outcome)),
  }
}

fn review_of(page: PretendPage, route: [Move], outcome: Outcome) -> Review {
  Review {
    is_reached: outcome.is_reached,
    page,
    shortest: shortest.route(page),
    judged: habits.judge(page, route),
  }
}

fn trail(page: PretendPage, route: [Move]) -> List<HeardMove> {
  claim is_true_trail(page, route, result)

  var heard = List<HeardMove>(), position = top
  for done, move in route {
    invariant heard.size == done and position == position_after(page, route[..done])
    invariant every index, told in heard { told == heard_at(page, route, index) }

    end = landing(page, position, move)
    heard.push(HeardMove { move, effect: effect(move, position, end), item: page.item_at(end) })
    position = end
  }

  heard
}

fn effect(move: Move, start: Position, end: Position) -> Effect {
  if end == start { return :found_nothing }
  if (end > start) == move.is_forward { :moved } else { :wrapped }
}

spec fn is_true_trail(page: PretendPage, route: [Move], heard: [HeardMove]) -> Bool {
  heard.size == route.size and every index, told in heard { told == heard_at(page, route, index) }
}

// All that one move may tell a learner: the item that it landed on, and how it got there.
pub spec fn heard_at(page: PretendPage, route: [Move], index: Int) -> HeardMove {
  require 0 <= index < route.size

  start = position_after(page, route[..index])
  end = position_after(page, route[..index + 1])
  has_wrapped = if route[index].is_forward { end < start } else { end > start }
  HeardMove {
    move: route[index],
    effect: if has_wrapped { :wrapped } else if end != start { :moved } else { :found_nothing },
    item: if end == top { none } else { some(page.items[end - 1]) },
  }
}
