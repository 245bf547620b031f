// The moves that a learner can make, and where each one lands.
import ./pretend_page { Jumps, Kind, Position, PretendPage, top }

// A move that seeks a kind of item is a jump, and the other two are steps.
pub table Move     | label: Str         | is_forward: Bool | seeks: Kind? {
  previous_item    | "Previous item"    | false            | none
  next_item        | "Next item"        | true             | none
  previous_heading | "Previous heading" | false            | :heading
  next_heading     | "Next heading"     | true             | :heading
  previous_link    | "Previous link"    | false            | :link
  next_link        | "Next link"        | true             | :link
  previous_field   | "Previous field"   | false            | :field
  next_field       | "Next field"       | true             | :field
}

pub fn Move.is_jump(self) -> Bool { @seeks is not none }

pub fn Move.is_offered(self, jumps: Jumps) -> Bool {
  match self {
    :previous_item | :next_item => true
    :previous_heading | :next_heading => jumps.headings
    :previous_link | :next_link => jumps.links
    :previous_field | :next_field => jumps.fields
  }
}

pub fn offered(jumps: Jumps) -> List<Move> { Move.all.filter(move => move.is_offered(jumps)) }

fn stops_at(page: PretendPage, move: Move, position: Int) -> Bool {
  not move.is_jump() or move.seeks == page.items[position - 1].kind
}

// Looks from `start` to the end of the page that the move is heading for.
fn nearest_stop(page: PretendPage, start: Int, move: Move) -> Position? {
  require 0 <= start <= page.items.size + 1
  claim if result is some(found) { 1 <= found <= page.items.size }

  if move.is_forward {
    for position in start + 1..=page.items.size {
      if stops_at(page, move, position) { return position }
    }
  } else {
    for position in reverse 1..start {
      if stops_at(page, move, position) { return position }
    }
  }

  none
}

// A move that finds nothing leaves the learner where they were.
pub fn landing(page: PretendPage, start: Position, move: Move) -> Position {
  require start <= page.items.size
  claim result <= page.items.size

  // Steps alone reach every item, so no page is a dead end, whichever jumps are switched off.
  claim if move is :next_item and start < page.items.size { result == start + 1 }
  claim if move is :previous_item and start > 1 { result == start - 1 }

  if nearest_stop(page, start, move) is some(found) { return found }
  if not (move.is_jump() and page.jumps.wrap) { return start }
  other_end = if move.is_forward { 0 } else { page.items.size + 1 }
  nearest_stop(page, other_end, move) else start
}

// Where each move of a route lands.
pub fn stops(page: PretendPage, route: [Move]) -> List<Position> {
  var positions = List<Position>()
  for move in route {
    positions.push(landing(page, positions.last() else top, move))
  }

  positions
}

// Where a route leads, from the top of the page.
pub fn end_of(page: PretendPage, route: [Move]) -> Position {
  claim result == position_after(page, route)

  var position = top
  for done, move in route {
    invariant position == position_after(page, route[..done])

    position = landing(page, position, move)
  }

  position
}

// The same, in the form that proofs about routes use.
pub spec fn position_after(page: PretendPage, route: [Move]) -> Position {
  claim result <= page.items.size

  last = route.last() else return top
  landing(page, position_after(page, route[..route.size - 1]), last)
}
