// Which jumps a learner takes when they'd save moves, and which they pass by.
//
// A jump is a *shortcut* where it starts a shortest route to the target, and neither step does.
import ../share/moves { Move, landing, position_after }
import ../share/pretend_page { Position, PretendPage, max_items, top }
import ../share/shortest { Distance, gets_closer }

pub type Verdict = took_shortcut | missed_shortcut(Move) | neither

// One move of a route, and where it was made from.
pub data JudgedMove { start: Position, move: Move, verdict: Verdict }

// How many of one jump's shortcuts were taken, and how many were missed.
pub data Tally { jump: Move, taken: Int, missed: Int }

// What a learner has a habit for, in the order that they're listed. All the levels share two.
pub table Skill     | label: Str {
  previous_heading  | "Previous heading"
  next_heading      | "Next heading"
  previous_by_level | "Previous heading by level"
  next_by_level     | "Next heading by level"
  previous_link     | "Previous link"
  next_link         | "Next link"
  previous_field    | "Previous field"
  next_field        | "Next field"
}

table skill_of(move: Move) -> Skill? {
  :previous_item or :next_item => none
  :previous_heading            => :previous_heading
  :next_heading                => :next_heading
  :previous_link               => :previous_link
  :next_link                   => :next_link
  :previous_field              => :previous_field
  :next_field                  => :next_field
  :previous_level_1            => :previous_by_level
  :next_level_1                => :next_by_level
  :previous_level_2            => :previous_by_level
  :next_level_2                => :next_by_level
  :previous_level_3            => :previous_by_level
  :next_level_3                => :next_by_level
  :previous_level_4            => :previous_by_level
  :next_level_4                => :next_by_level
  :previous_level_5            => :previous_by_level
  :next_level_5                => :next_by_level
  :previous_level_6            => :previous_by_level
  :next_level_6                => :next_by_level
}

// How many of a route's moves are that skill's jumps.
pub fn uses_in(route: [Move], skill: Skill) -> Int {
  claim result == times_used(route, skill)

  route.count(move => skill_of(move) == skill)
}

// The sum of the tallies of one skill's jumps.
pub data Total { skill: Skill, taken: Int, missed: Int }

pub fn Total.is_neglected(self) -> Bool { @missed > @taken }

pub const jumps: List<Move> = Move.all.filter(move => move.is_jump())

claim every move: Move {
  jumps.has(move) == (move is not (:next_item | :previous_item))
}

pub const positions: List<Position> = List.filled_by(max_items + 1, index => Position(index))

pub fn judge(page: PretendPage, route: [Move]) -> List<JudgedMove> {
  require every move in route { move.is_offered(page.jumps) }
  claim never panics
  claim result.size == route.size
  claim every i, judged in result {
    judged.move == route[i] and judged.start == position_after(page, route[..i])
  }

  claim every judged in result { is_fair(page, judged.start, judged.move, judged.verdict) }

  left = shortest.distances(page)
  var judged = List<JudgedMove>(), position = top
  for done, move in route {
    invariant judged.size == done and position == position_after(page, route[..done])
    invariant every i, made in judged {
      made.move == route[i] and made.start == position_after(page, route[..i])
    }

    invariant every made in judged { is_fair(page, made.start, made.move, made.verdict) }

    judged.push(JudgedMove { start: position, move, verdict: verdict(page, left, position, move) })
    position = landing(page, position, move)
  }

  judged
}

fn verdict(page: PretendPage, left: [Distance], start: Position, move: Move) -> Verdict {
  require start <= page.items.size < left.size
  require move.is_offered(page.jumps)
  proved require left == shortest.distances(page)
  claim is_fair(page, start, move, result)

  // Nobody is blamed for a jump that they didn't have, or that was no better than their own move.
  claim if result is :missed_shortcut(jump) {
    jump.is_jump()
      and jump.is_offered(page.jumps)
      and left[landing(page, start, jump)] < left[landing(page, start, move)]
  }

  a_step_would_do =
    gets_closer(page, left, start, :next_item) or gets_closer(page, left, start, :previous_item)
  if a_step_would_do { return :neither }
  if gets_closer(page, left, start, move) { return :took_shortcut }
  best = shortest.best_move(page, left, start)
  if gets_closer(page, left, start, best) { :missed_shortcut(best) } else { :neither }
}

// A tally for each jump. A shortcut is known by where it lands, so that walking past ten items to a
// heading is one miss, and not ten.
pub fn of_route(page: PretendPage, route: [Move]) -> List<Tally> {
  require every move in route { move.is_offered(page.jumps) }
  claim never panics
  claim result.map(tally => tally.jump) == jumps
  claim every tally in result { is_true_tally(page, judge(page, route), tally) }

  // Nobody is said to have missed a jump that they didn't have.
  claim every tally in result { tally.jump.is_offered(page.jumps) or tally.missed == 0 }

  judged = judge(page, route)
  jumps.map(jump => tally_of(page, judged, jump))
}

fn tally_of(page: PretendPage, route: [JudgedMove], jump: Move) -> Tally {
  claim result.jump == jump and is_true_tally(page, route, result)
  claim result.missed == 0 or any judged in route { judged.verdict == :missed_shortcut(jump) }

  var taken = Set<Position>(), passed = Set<Position>()
  for done, judged in route {
    invariant every end: Position { taken.has(end) == was_taken(page, route[..done], jump, end) }
    invariant every end: Position {
      passed.has(end) == was_passed(page, route[..done], jump, end)
    }

    if judged.verdict is :took_shortcut and judged.move == jump {
      _ = taken.add(landing(page, judged.start, jump))
    } else if judged.verdict == :missed_shortcut(jump) {
      _ = passed.add(landing(page, judged.start, jump))
    }
  }

  proof count_same(positions, end => taken.has(end), end => was_taken(page, route, jump, end))
  proof count_same(
    positions,
    end => passed.has(end) and not taken.has(end),
    end => was_missed(page, route, jump, end),
  )
  Tally {
    jump,
    taken: positions.count(end => taken.has(end)),
    missed: positions.count(end => passed.has(end) and not taken.has(end)),
  }
}

// Adds up the tallies of several routes, into a total for each skill.
pub fn total(tallies: [Tally]) -> List<Total> {
  claim result.map(sum => sum.skill) == Skill.all
  claim every sum in result {
    sum.taken == times_taken(tallies, sum.skill) and sum.missed == times_missed(tallies, sum.skill)
  }

  Skill.all.map(skill => {
    own = tallies.filter(tally => skill_of(tally.jump) == skill)
    Total { skill, taken: own.sum(it => it.taken), missed: own.sum(it => it.missed) }
  })
}

// Nobody is said to have missed a jump on a route that was as short as can be.
pub proof fn shortest_route_misses_nothing(page: PretendPage, route: [Move]) {
  require every move in route { move.is_offered(page.jumps) }
  require position_after(page, route) == page.target and route.size == shortest.route(page).size
  claim every judged in judge(page, route) { judged.verdict is not :missed_shortcut(_) }
  claim every tally in of_route(page, route) { tally.missed == 0 }

  prove every i, move in route {
    starts_shortest_route(page, position_after(page, route[..i]), move)
  } by {
    shortest.each_move_gains_one(page, route, i)
  }
}

// ## What the claims mean

pub spec fn starts_shortest_route(page: PretendPage, start: Position, move: Move) -> Bool {
  left = shortest.distances(page)
  start <= page.items.size
    and move.is_offered(page.jumps)
    and left[landing(page, start, move)] + 1 == left[start]
}

spec fn is_shortcut(page: PretendPage, start: Position, move: Move) -> Bool {
  starts_shortest_route(page, start, move)
    and not starts_shortest_route(page, start, :next_item)
    and not starts_shortest_route(page, start, :previous_item)
}

// If two jumps would have done, only the one that the app suggests is missed.
spec fn misses(page: PretendPage, start: Position, move: Move, jump: Move) -> Bool {
  is_shortcut(page, start, jump)
    and not starts_shortest_route(page, start, move)
    and jump == shortest.best_move(page, shortest.distances(page), start)
}

pub spec fn is_fair(page: PretendPage, start: Position, move: Move, given: Verdict) -> Bool {
  match given {
    :took_shortcut => is_shortcut(page, start, move)
    :missed_shortcut(jump) => misses(page, start, move, jump)
    :neither => every jump: Move { not is_shortcut(page, start, jump) }
  }
}

pub spec fn was_taken(page: PretendPage, route: [JudgedMove], jump: Move, end: Position) -> Bool {
  any judged in route {
    judged.verdict is :took_shortcut
      and judged.move == jump
      and lands_on(page, judged.start, jump, end)
  }
}

spec fn was_passed(page: PretendPage, route: [JudgedMove], jump: Move, end: Position) -> Bool {
  any judged in route {
    judged.verdict == :missed_shortcut(jump) and lands_on(page, judged.start, jump, end)
  }
}

pub spec fn was_missed(page: PretendPage, route: [JudgedMove], jump: Move, end: Position) -> Bool {
  was_passed(page, route, jump, end) and not was_taken(page, route, jump, end)
}

spec fn lands_on(page: PretendPage, start: Position, jump: Move, end: Position) -> Bool {
  opaque

  start <= page.items.size and landing(page, start, jump) == end
}

// Counting the places where they land counts each shortcut once.
spec fn is_true_tally(page: PretendPage, route: [JudgedMove], tally: Tally) -> Bool {
  tally.taken == positions.count(end => was_taken(page, route, tally.jump, end))
    and tally.missed == positions.count(end => was_missed(page, route, tally.jump, end))
}

// This doesn't go by `skill_of`, so that a slip there is caught too.
spec fn counts_towards(jump: Move, skill: Skill) -> Bool {
  match skill {
    :previous_heading => jump is :previous_heading
    :next_heading => jump is :next_heading
    :previous_by_level => jump.level is not none and not jump.is_forward
    :next_by_level => jump.level is not none and jump.is_forward
    :previous_link => jump is :previous_link
    :next_link => jump is :next_link
    :previous_field => jump is :previous_field
    :next_field => jump is :next_field
  }
}

pub spec fn times_used(route: [Move], skill: Skill) -> Int {
  route.count(move => counts_towards(move, skill))
}

pub spec fn times_taken(tallies: [Tally], skill: Skill) -> Int {
  tallies.sum(tally => if counts_towards(tally.jump, skill) { tally.taken } else { 0 })
}

pub spec fn times_missed(tallies: [Tally], skill: Skill) -> Int {
  tallies.sum(tally => if counts_towards(tally.jump, skill) { tally.missed } else { 0 })
}
