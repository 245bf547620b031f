// Which jumps a learner takes when they'd save moves, and which they pass by.
//
// A jump is a *shortcut* where it starts a shortest route to the target, and neither step does.
import ../share/moves { Move, landing, position_after }
import ../share/pretend_page { Position, PretendPage, top }
import ../share/shortest { Distance, gets_closer }

pub type Verdict = took_shortcut | missed_shortcut(Move) | neither

// One move of a route, and where it was made from.
pub data JudgedMove { start: Position, move: Move, verdict: Verdict }

// How many of one jump's shortcuts were taken, and how many were missed.
pub data Tally { jump: Move, taken: Int, missed: Int }

pub fn Tally.is_neglected(self) -> Bool { @missed > @taken }

const jumps: List<Move> = Move.all.filter(move => move.is_jump())

pub fn judge(page: PretendPage, route: [Move]) -> List<JudgedMove> {
  claim result.size == route.size
  claim every i, judged in result {
    judged.move == route[i] and judged.start == position_after(page, route[..i])
  }

  claim every judged in result { is_fair(page, judged.start, judged.move, judged.verdict) }

  left = shortest.distances(page)
  var judged = List<JudgedMove>(), position = top
  for done, move in route {
    invariant judged.size == done and position == position_after(page, route[..done])
    invariant every i, made in judged {
      made.move == route[i] and made.start == position_after(page, route[..i])
    }

    invariant every made in judged { is_fair(page, made.start, made.move, made.verdict) }

    judged.push(JudgedMove { start: position, move, verdict: verdict(page, left, position, move) })
    position = landing(page, position, move)
  }

  judged
}

fn verdict(page: PretendPage, left: [Distance], start: Position, move: Move) -> Verdict {
  require start <= page.items.size < left.size
  require move.is_offered(page.jumps)
  proved require left == shortest.distances(page)
  claim is_fair(page, start, move, result)

  // Nobody is blamed for a jump that they didn't have, or that was no better than their own move.
  claim if result is :missed_shortcut(jump) {
    jump.is_jump()
      and jump.is_offered(page.jumps)
      and left[landing(page, start, jump)] < left[landing(page, start, move)]
  }

  a_step_would_do =
    gets_closer(page, left, start, :next_item) or gets_closer(page, left, start, :previous_item)
  if a_step_would_do { return :neither }
  if gets_closer(page, left, start, move) { return :took_shortcut }
  best = shortest.best_move(page, left, start)
  if gets_closer(page, left, start, best) { :missed_shortcut(best) } else { :neither }
}

// A tally for each jump. A shortcut is known by where it lands, so that walking past ten items to a
// heading is one miss, and not ten.
pub fn of_route(page: PretendPage, route: [Move]) -> List<Tally> {
  var taken = Set<(Move, Position)>(), missed = Set<(Move, Position)>()
  for judged in judge(page, route) {
    match judged.verdict {
      :took_shortcut => _ = taken.add((judged.move, landing(page, judged.start, judged.move)))
      :missed_shortcut(jump) => _ = missed.add((jump, landing(page, judged.start, jump)))
      :neither => {}
    }
  }

  jumps.map(jump => Tally {
    jump,
    taken: taken.count(shortcut => shortcut.0 == jump),
    missed: missed.count(shortcut => shortcut.0 == jump and not taken.has(shortcut)),
  })
}

// Adds up the tallies of several routes, into one for each jump.
pub fn total(tallies: [Tally]) -> List<Tally> {
  jumps.map(jump => {
    own = tallies.filter(tally => tally.jump == jump)
    Tally { jump, taken: own.sum(it => it.taken), missed: own.sum(it => it.missed) }
  })
}

// ## What the claims mean

spec fn starts_shortest_route(page: PretendPage, start: Position, move: Move) -> Bool {
  left = shortest.distances(page)
  start <= page.items.size
    and move.is_offered(page.jumps)
    and left[landing(page, start, move)] + 1 == left[start]
}

spec fn is_shortcut(page: PretendPage, start: Position, move: Move) -> Bool {
  starts_shortest_route(page, start, move)
    and not starts_shortest_route(page, start, :next_item)
    and not starts_shortest_route(page, start, :previous_item)
}

// If two jumps would have done, only the one that the app suggests is missed.
spec fn misses(page: PretendPage, start: Position, move: Move, jump: Move) -> Bool {
  is_shortcut(page, start, jump)
    and not starts_shortest_route(page, start, move)
    and jump == shortest.best_move(page, shortest.distances(page), start)
}

spec fn is_fair(page: PretendPage, start: Position, move: Move, given: Verdict) -> Bool {
  match given {
    :took_shortcut => is_shortcut(page, start, move)
    :missed_shortcut(jump) => misses(page, start, move, jump)
    :neither => every jump: Move { not is_shortcut(page, start, jump) }
  }
}
