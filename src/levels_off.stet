// Proves that with all levels off, giving headings levels changes no landing, no shortest route's
// moves and no habit. Nothing calls this code.
import ../share/moves { Move, has_level_on, landing, position_after }
import ../share/pretend_page { Level, Position, PretendPage }
import ../share/shortest { best_move, distances }
import ./habits { judge, of_route, positions, was_missed, was_taken }

// All levels are off, and the pages differ at most in their items' levels and words.
spec fn are_alike(one: PretendPage, other: PretendPage) -> Bool {
  one.jumps == other.jumps
    and one.target == other.target
    and one.items.size == other.items.size
    and (every index, item in one.items { item.kind == other.items[index].kind })
    and every level: Level { not has_level_on(one.jumps, level) }
}

pub proof fn same_landing(one: PretendPage, other: PretendPage, start: Position, move: Move) {
  require are_alike(one, other) and start <= one.items.size and move.is_offered(one.jumps)
  claim landing(one, start, move) == landing(other, start, move)
}

proof fn same_end(one: PretendPage, other: PretendPage, route: [Move]) {
  require are_alike(one, other) and every move in route { move.is_offered(one.jumps) }
  claim position_after(one, route) == position_after(other, route)

  if route.last() is some(last) {
    same_end(one, other, route[..route.size - 1])
    same_landing(one, other, position_after(one, route[..route.size - 1]), last)
  }
}

proof fn is_no_farther(one: PretendPage, other: PretendPage, start: Position) {
  require are_alike(one, other) and start <= one.items.size
  claim distances(other)[start] <= distances(one)[start]
  decreases distances(one)[start]

  if start != one.target {
    move = best_move(one, distances(one), start)
    same_landing(one, other, start, move)
    is_no_farther(one, other, landing(one, start, move))
  }
}

proof fn same_choices(one: PretendPage, other: PretendPage, start: Position) {
  require are_alike(one, other) and start <= one.items.size
  claim every move: Move {
    if move.is_offered(one.jumps) { landing(one, start, move) == landing(other, start, move) }
  }

  claim distances(one) == distances(other)
  claim best_move(one, distances(one), start) == best_move(other, distances(other), start)

  prove every position in 0..=one.items.size {
    distances(one)[position] == distances(other)[position]
  } by {
    is_no_farther(one, other, position)
    is_no_farther(other, one, position)
  }
}

proof fn same_beginning(one: PretendPage, other: PretendPage, count: Int) {
  require are_alike(one, other)
  require 0 <= count <= shortest.route(one).size and count <= shortest.route(other).size
  claim shortest.route(one)[..count] == shortest.route(other)[..count]
  decreases count

  if count > 0 {
    same_beginning(one, other, count - 1)
    same_end(one, other, shortest.route(one)[..count - 1])
    same_choices(one, other, position_after(one, shortest.route(one)[..count - 1]))
  }
}

pub proof fn same_shortest_route(one: PretendPage, other: PretendPage) {
  require are_alike(one, other)
  claim shortest.route(one) == shortest.route(other)

  same_end(one, other, shortest.route(one))
  shortest.no_route_is_shorter(one, shortest.route(other))
  shortest.no_route_is_shorter(other, shortest.route(one))
  same_beginning(one, other, shortest.route(one).size)
}

proof fn same_verdict(one: PretendPage, other: PretendPage, route: [Move], index: Int) {
  require are_alike(one, other) and every move in route { move.is_offered(one.jumps) }
  require 0 <= index < route.size
  claim judge(one, route)[index] == judge(other, route)[index]

  same_end(one, other, route[..index])
  spec start = position_after(one, route[..index])
  same_choices(one, other, start)
  prove every move: Move {
    habits.starts_shortest_route(one, start, move)
      == habits.starts_shortest_route(other, start, move)
  }

  spec (first, second) = (judge(one, route)[index], judge(other, route)[index])
  prove habits.is_fair(one, start, route[index], first.verdict)
  prove habits.is_fair(other, start, route[index], second.verdict)
  prove habits.is_fair(one, start, route[index], second.verdict)
}

// Habits are added up from these tallies alone.
pub proof fn same_tallies(one: PretendPage, other: PretendPage, route: [Move]) {
  require are_alike(one, other) and every move in route { move.is_offered(one.jumps) }
  claim of_route(one, route) == of_route(other, route)

  prove every index in 0..route.size { judge(one, route)[index] == judge(other, route)[index] } by {
    same_verdict(one, other, route, index)
  }

  spec judged = judge(one, route)
  prove every made in judged {
    every jump: Move {
      if jump.is_offered(one.jumps) {
        landing(one, made.start, jump) == landing(other, made.start, jump)
      }
    }
  }

  prove every made in judged {
    if made.verdict is :missed_shortcut(jump) { jump.is_offered(one.jumps) }
  }

  prove every jump: Move {
    every end: Position {
      was_taken(one, judged, jump, end) == was_taken(other, judged, jump, end)
    }
  }

  prove every jump: Move {
    every end: Position {
      was_missed(one, judged, jump, end) == was_missed(other, judged, jump, end)
    }
  }

  prove every index, jump in habits.jumps {
    of_route(one, route)[index] == of_route(other, route)[index]
  } by {
    count_same(
      positions,
      end => was_taken(one, judged, jump, end),
      end => was_taken(other, judged, jump, end),
    )
    count_same(
      positions,
      end => was_missed(one, judged, jump, end),
      end => was_missed(other, judged, jump, end),
    )
  }
}
