// Finds a shortest route to a page's target, among the moves that the page offers.
import ./moves { Move, landing, position_after }
import ./pretend_page { Position, PretendPage, max_items, top }

pub type Distance = Int where 0 <= it <= max_items

pub fn route(page: PretendPage) -> List<Move> {
  claim position_after(page, result) == page.target
  claim every move in result { move.is_offered(page.jumps) }

  // It never tells a learner to press a button that was switched off.
  claim every move in result {
    (page.jumps.headings or move is not (:next_heading | :previous_heading))
      and (page.jumps.links or move.seeks != :link)
      and (page.jumps.fields or move.seeks != :field)
      and if move.level is some(level) { moves.has_level_on(page.jumps, level) }
  }

  // It makes the suggested move at each step, and stops when it first gets there.
  claim follows_suggestions(page, result)

  // `no_route_is_shorter` rests on this.
  claim result.size <= distances(page)[top]

  left = distances(page)
  var taken = List<Move>(), position = top
  while position != page.target {
    invariant position == position_after(page, taken)
    invariant taken.size + left[position] <= left[top]
    invariant every move in taken { move.is_offered(page.jumps) }
    decreases left[position]

    move = best_move(page, left, position)
    position = landing(page, position, move)
    taken.push(move)
  }

  taken
}

pub proof fn no_route_is_shorter(page: PretendPage, other: [Move]) {
  require every move in other { move.is_offered(page.jumps) }
  require position_after(page, other) == page.target
  claim route(page).size <= other.size

  gains_at_most_one_a_move(page, distances(page), other, 0)
}

// Whether this move starts a shortest route from `position`. `left` is the page's `distances`.
pub fn gets_closer(page: PretendPage, left: [Distance], position: Position, move: Move) -> Bool {
  require position <= page.items.size < left.size

  move.is_offered(page.jumps) and left[landing(page, position, move)] < left[position]
}

// The fewest moves to the target from each position. They begin as the cost of walking there item
// by item, and are lowered until no move improves any of them.
pub fn distances(page: PretendPage) -> List<Distance> {
  claim result.size == page.items.size + 1 and result[page.target] == 0
  claim every position in 0..result.size { can_get_closer(page, result, position) }
  claim every position in 0..result.size { is_settled(page, result, position) }

  var left =
    List.filled_by(page.items.size + 1, position => Distance((position - page.target).abs()))
  loop {
    invariant left.size == page.items.size + 1 and left[page.target] == 0
    invariant every position in 0..left.size { can_get_closer(page, left, position) }
    decreases left.sum()

    if not lower_all(page, edit left) { return left }
  }
}

// Returns whether it lowered any. Most routes run down the page, so going up it takes fewer rounds.
fn lower_all(page: PretendPage, edit left: List<Distance>) -> Bool {
  proved require left.size == page.items.size + 1 and left[page.target] == 0
  proved require every position in 0..left.size { can_get_closer(page, left, position) }
  claim left.size == page.items.size + 1 and left[page.target] == 0
  claim every position in 0..left.size { can_get_closer(page, left, position) }
  claim result or every position in 0..left.size { is_settled(page, left, position) }
  claim if result { left.sum() < old left.sum() }

  var has_lowered = false
  for position in reverse 0..page.items.size + 1 {
    invariant left.size == page.items.size + 1 and left[page.target] == 0
    invariant every other in 0..left.size { can_get_closer(page, left, other) }
    invariant has_lowered or every done in position + 1..left.size { is_settled(page, left, done) }
    invariant left.sum() + Int(has_lowered) <= old left.sum()

    by_best_move = left[landing(page, position, best_move(page, left, position))] + 1
    if by_best_move < left[position] {
      left[position] = by_best_move
      has_lowered = true
    }
  }

  has_lowered
}

// Of two moves that are equally good, the later one here is suggested. Going by headings is the
// habit most worth learning, and makes a route easy to remember.
const least_preferred_first: List<Move> = [
  :previous_item, :previous_link, :previous_field,
  :previous_level_6, :previous_level_5, :previous_level_4,
  :previous_level_3, :previous_level_2, :previous_level_1, :previous_heading,
  :next_item, :next_link, :next_field,
  :next_level_6, :next_level_5, :next_level_4,
  :next_level_3, :next_level_2, :next_level_1, :next_heading,
]

// The offered move that lands nearest the target.
pub fn best_move(page: PretendPage, left: [Distance], position: Position) -> Move {
  require position <= page.items.size < left.size
  claim result.is_offered(page.jumps)
  claim every other: Move {
    if other.is_offered(page.jumps) {
      left[landing(page, position, result)] <= left[landing(page, position, other)]
    }
  }

  claim every other: Move {
    if ties_with(page, left, position, result, other) { preference(result) <= preference(other) }
  }

  var best = Move.next_item
  for done, move in least_preferred_first {
    invariant best.is_offered(page.jumps)
    invariant every other in least_preferred_first[..done] {
      if other.is_offered(page.jumps) {
        left[landing(page, position, best)] <= left[landing(page, position, other)]
      }
    }

    invariant every other in least_preferred_first[..done] {
      if ties_with(page, left, position, best, other) { preference(best) <= preference(other) }
    }

    prove every other in least_preferred_first[..done] { preference(move) < preference(other) }
    if not move.is_offered(page.jumps) { continue }
    if left[landing(page, position, move)] <= left[landing(page, position, best)] { best = move }
  }

  best
}

// ## The proof

// The lower, the sooner it's suggested. Forward moves come first, and then the order is heading,
// levels 1 to 6, field, link and item.
spec fn preference(move: Move) -> Int {
  (if move.is_forward { 0 } else { 10 }) + match move.seeks {
    some(:heading) => if move.level is some(level) { level } else { 0 }
    some(:field) => 7
    some(:link) => 8
    else => 9
  }
}

spec fn ties_with(
  page: PretendPage,
  left: [Distance],
  position: Position,
  move: Move,
  other: Move,
) -> Bool {
  require position <= page.items.size < left.size

  other.is_offered(page.jumps)
    and left[landing(page, position, other)] == left[landing(page, position, move)]
}

spec fn follows_suggestions(page: PretendPage, taken: [Move]) -> Bool {
  every index, move in taken {
    position_after(page, taken[..index]) != page.target
      and move == best_move(page, distances(page), position_after(page, taken[..index]))
  }
}

spec fn can_get_closer(page: PretendPage, left: [Distance], position: Position) -> Bool {
  require position <= page.items.size < left.size

  position == page.target or any move: Move { gets_closer(page, left, position, move) }
}

// No move from here gains more than one.
spec fn is_settled(page: PretendPage, left: [Distance], position: Position) -> Bool {
  require position <= page.items.size < left.size

  every move: Move {
    if move.is_offered(page.jumps) { left[position] <= left[landing(page, position, move)] + 1 }
  }
}

// This is about the part of a route that follows its first `skipped` moves.
proof fn gains_at_most_one_a_move(
  page: PretendPage,
  left: [Distance],
  taken: [Move],
  skipped: Int,
) {
  require left.size == page.items.size + 1 and 0 <= skipped <= taken.size
  require every position in 0..left.size { is_settled(page, left, position) }
  require every move in taken { move.is_offered(page.jumps) }
  claim left[position_after(page, taken[..skipped])]
    <= left[position_after(page, taken)] + taken.size - skipped

  if taken.size > skipped {
    gains_at_most_one_a_move(page, left, taken[..taken.size - 1], skipped)
  }
}

// No move gains more than one, so a route that's as short as can be has none that gains less.
pub proof fn each_move_gains_one(page: PretendPage, taken: [Move], index: Int) {
  require every move in taken { move.is_offered(page.jumps) }
  require position_after(page, taken) == page.target and 0 <= index < taken.size
  require taken.size == route(page).size

  spec start = position_after(page, taken[..index])
  claim distances(page)[landing(page, start, taken[index])] + 1 == distances(page)[start]

  gains_at_most_one_a_move(page, distances(page), taken[..index], 0)
  gains_at_most_one_a_move(page, distances(page), taken, index + 1)
}
