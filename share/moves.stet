// The moves that a learner can make, and where each one lands.
import ./pretend_page { Jumps, Kind, Level, Position, PretendPage, top }

// A move that seeks a kind of item is a jump, and the other two are steps. A jump with a
// `level` passes over every heading that doesn't have exactly that level.
pub table Move     | label: Str                 | is_forward: Bool | seeks: Kind? | level: Level? {
  previous_item    | "Previous item"            | false            | none         | none
  next_item        | "Next item"                | true             | none         | none
  previous_heading | "Previous heading"         | false            | :heading     | none
  next_heading     | "Next heading"             | true             | :heading     | none
  previous_link    | "Previous link"            | false            | :link        | none
  next_link        | "Next link"                | true             | :link        | none
  previous_field   | "Previous field"           | false            | :field       | none
  next_field       | "Next field"               | true             | :field       | none
  previous_level_1 | "Previous heading level 1" | false            | :heading     | 1
  next_level_1     | "Next heading level 1"     | true             | :heading     | 1
  previous_level_2 | "Previous heading level 2" | false            | :heading     | 2
  next_level_2     | "Next heading level 2"     | true             | :heading     | 2
  previous_level_3 | "Previous heading level 3" | false            | :heading     | 3
  next_level_3     | "Next heading level 3"     | true             | :heading     | 3
  previous_level_4 | "Previous heading level 4" | false            | :heading     | 4
  next_level_4     | "Next heading level 4"     | true             | :heading     | 4
  previous_level_5 | "Previous heading level 5" | false            | :heading     | 5
  next_level_5     | "Next heading level 5"     | true             | :heading     | 5
  previous_level_6 | "Previous heading level 6" | false            | :heading     | 6
  next_level_6     | "Next heading level 6"     | true             | :heading     | 6
}

pub fn Move.is_jump(self) -> Bool { @seeks is not none }

pub fn Move.is_offered(self, jumps: Jumps) -> Bool {
  claim result == match @seeks {
    none => true
    some(:heading) => if @level is some(level) {
      has_level_on(jumps, level)
    } else {
      jumps.headings
    }
    some(:link) => jumps.links
    some(:field) => jumps.fields
    some(:text) => false
  }

  match self {
    :previous_item | :next_item => true
    :previous_heading | :next_heading => jumps.headings
    :previous_link | :next_link => jumps.links
    :previous_field | :next_field => jumps.fields
    :previous_level_1 | :next_level_1 => jumps.level_1
    :previous_level_2 | :next_level_2 => jumps.level_2
    :previous_level_3 | :next_level_3 => jumps.level_3
    :previous_level_4 | :next_level_4 => jumps.level_4
    :previous_level_5 | :next_level_5 => jumps.level_5
    :previous_level_6 | :next_level_6 => jumps.level_6
  }
}

pub fn offered(jumps: Jumps) -> List<Move> { Move.all.filter(move => move.is_offered(jumps)) }

fn stops_at(page: PretendPage, move: Move, position: Int) -> Bool {
  item = page.items[position - 1]
  not move.is_jump()
    or (move.seeks == item.kind and (move.level is none or move.level == item.level))
}

// Looks from `start` to the end of the page that the move is heading for.
fn nearest_stop(page: PretendPage, start: Int, move: Move) -> Position? {
  require 0 <= start <= page.items.size + 1
  claim match result {
    some(found) => is_nearest_ahead(page, start, move, found)
    none => has_none_ahead(page, start, move)
  }

  if move.is_forward {
    for position in start + 1..=page.items.size {
      if stops_at(page, move, position) { return position }
    }
  } else {
    for position in reverse 1..start {
      if stops_at(page, move, position) { return position }
    }
  }

  none
}

// A move that finds nothing leaves the learner where they were.
pub fn landing(page: PretendPage, start: Position, move: Move) -> Position {
  require start <= page.items.size
  claim result <= page.items.size

  spec may_wrap = page.jumps.wrap and move is not (:next_item | :previous_item)
  spec far_end = if goes_down(move) { 0 } else { page.items.size + 1 }
  claim if not has_none_ahead(page, start, move) {
    is_nearest_ahead(page, start, move, result)
  } else if may_wrap and not has_none_ahead(page, far_end, move) {
    is_nearest_ahead(page, far_end, move, result)
  } else {
    result == start
  }

  // Nobody is put on the wrong kind of item, or sent the wrong way on a page that doesn't wrap.
  claim result == start or is_sought(page, move, result)
  claim page.jumps.wrap or not is_ahead(move, result, start)

  // A jump by level never moves anyone to anything but a heading of exactly that level.
  claim if move.level is not none and result != start {
    page.item_at(result) is some(item) and item.kind is :heading and item.level == move.level
  }

  // Steps alone reach every item, so no page is a dead end, whichever jumps are switched off.
  claim if move is :next_item and start < page.items.size { result == start + 1 }
  claim if move is :previous_item and start > 1 { result == start - 1 }

  if nearest_stop(page, start, move) is some(found) { return found }
  if not (move.is_jump() and page.jumps.wrap) { return start }
  other_end = if move.is_forward { 0 } else { page.items.size + 1 }
  nearest_stop(page, other_end, move) else start
}

// Where each move of a route lands.
pub fn stops(page: PretendPage, route: [Move]) -> List<Position> {
  var positions = List<Position>()
  for move in route {
    positions.push(landing(page, positions.last() else top, move))
  }

  positions
}

// Where a route leads, from the top of the page.
pub fn end_of(page: PretendPage, route: [Move]) -> Position {
  claim result == position_after(page, route)

  var position = top
  for done, move in route {
    invariant position == position_after(page, route[..done])

    position = landing(page, position, move)
  }

  position
}

// The same, in the form that proofs about routes use.
pub spec fn position_after(page: PretendPage, route: [Move]) -> Position {
  claim result <= page.items.size

  last = route.last() else return top
  landing(page, position_after(page, route[..route.size - 1]), last)
}

// ## What each move means
// These go by a move's name, and not by the table's columns, so that a slip there is caught too.

spec fn goes_down(move: Move) -> Bool {
  move is :next_item | :next_heading | :next_link | :next_field
    or move is :next_level_1 | :next_level_2 | :next_level_3 | :next_level_4 | :next_level_5
      | :next_level_6
}

spec fn is_sought(page: PretendPage, move: Move, position: Int) -> Bool {
  1 <= position <= page.items.size and match move {
    :previous_item | :next_item => true
    :previous_heading | :next_heading => page.items[position - 1].kind is :heading
    :previous_link | :next_link => page.items[position - 1].kind is :link
    :previous_field | :next_field => page.items[position - 1].kind is :field
    :previous_level_1 | :next_level_1 => page.items[position - 1].level == 1
    :previous_level_2 | :next_level_2 => page.items[position - 1].level == 2
    :previous_level_3 | :next_level_3 => page.items[position - 1].level == 3
    :previous_level_4 | :next_level_4 => page.items[position - 1].level == 4
    :previous_level_5 | :next_level_5 => page.items[position - 1].level == 5
    :previous_level_6 | :next_level_6 => page.items[position - 1].level == 6
  }
}

pub spec fn has_level_on(jumps: Jumps, level: Level) -> Bool {
  match level {
    1 => jumps.level_1
    2 => jumps.level_2
    3 => jumps.level_3
    4 => jumps.level_4
    5 => jumps.level_5
    6 => jumps.level_6
  }
}

spec fn is_ahead(move: Move, start: Int, position: Int) -> Bool {
  if goes_down(move) { position > start } else { position < start }
}

spec fn has_none_ahead(page: PretendPage, start: Int, move: Move) -> Bool {
  every position in 1..=page.items.size {
    not (is_ahead(move, start, position) and is_sought(page, move, position))
  }
}

spec fn is_nearest_ahead(page: PretendPage, start: Int, move: Move, found: Int) -> Bool {
  is_ahead(move, start, found)
    and is_sought(page, move, found)
    and every passed in 1..=page.items.size {
      if is_ahead(move, start, passed) and is_ahead(move, passed, found) {
        not is_sought(page, move, passed)
      }
    }
}
