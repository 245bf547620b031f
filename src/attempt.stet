// One learner's try at one exercise, and how a move or giving up changes it.
import calls
import ../share/moves { Move, end_of }
import ../share/pretend_page { Jumps, PretendPage, top }
import ../share/shortest
import ./habits { Tally }
import ./state { Content }

pub const max_moves = 1_000

// Each attempt saves a copy of its page for good, so this keeps one account from filling the
// server.
pub const max_daily_attempts = 500

// This is worked out once, as the attempt ends, so that a report needn't search any pages.
pub data Outcome {
  is_reached: Bool,
  fewest: Int,
  tallies: List<Tally>,
  ended: Moment? = none,  // The first release didn't save this.
}

// Whether the attempt took or missed a shortcut. Any other says nothing about a learner's habits.
pub fn Outcome.met_shortcut(self) -> Bool {
  @tallies.any(tally => tally.taken > 0 or tally.missed > 0)
}

// It has its own copy of the exercise, so that no later edit moves the page under the learner, or
// judges them by jumps that they never had. There's no `outcome` while it's under way.
pub data Attempt {
  exercise_id: Text,
  content: Content,
  started: Moment,
  route: List<Move> = [],
  outcome: Outcome? = none,
} where route.size <= max_moves and route.all(move => move.is_offered(content.page.jumps))

// What a learner's screen says of itself when they move or give up.
pub data Screen {
  // How many moves it showed. That tells an *outdated position* even if later moves have led back
  // to the same item, and it gives away nothing about the page.
  moves_seen: Int,

  // The moves that it offers. An *old screen*, which has outlasted its release, may lack one that
  // the learner would be judged by.
  buttons: [Move],
}

pub fn Attempt.after_move(self, screen: Screen, move: Move, now: Moment) -> Attempt {
  spec page = @content.page
  claim succeeds == @accepts_move(screen, move)
  claim if succeeds {
    result.route == @route + [move] and result.content == @content
  }

  claim if succeeds { result.has_true_outcome() }
  claim if succeeds and @has_true_outcome() and not @overran_target() {
    not result.overran_target()
  }

  claim if succeeds {
    (result.outcome is not none) == (moves.position_after(page, result.route) == page.target)
  }

  if @turn().refusal_of_move(screen, move) is some(why) { fail calls.invalid(why) }
  route = @route + [move]
  has_arrived = end_of(@content.page, route) == @content.page.target
  outcome = if has_arrived { some(outcome_of(@content.page, route, true, now)) } else { none }
  Attempt { ..self, route, outcome }
}

pub fn Attempt.given_up(self, screen: Screen, now: Moment) -> Attempt {
  claim succeeds == @accepts(screen)
  claim if succeeds {
    result.route == @route and result.outcome?.is_reached == false
  }

  claim if succeeds and @has_true_outcome() { result.has_true_outcome() }
  claim if succeeds { result.overran_target() == @overran_target() }

  if @turn().refusal(screen) is some(why) { fail calls.invalid(why) }
  Attempt { ..self, outcome: outcome_of(@content.page, @route, false, now) }
}

// All that giving up needs. A move needs this too.
pub spec fn Attempt.accepts(self, screen: Screen) -> Bool {
  not screen.is_old(@content.page.jumps) and @outcome is none and screen.moves_seen == @route.size
}

pub spec fn Attempt.accepts_move(self, screen: Screen, move: Move) -> Bool {
  @accepts(screen) and move.is_offered(@content.page.jumps) and @route.size < max_moves
}

fn Screen.is_old(self, jumps: Jumps) -> Bool {
  claim result == any move: Move { move.is_offered(jumps) and not @buttons.has(move) }

  not moves.offered(jumps).all(move => @buttons.has(move))
}

// A refusal is worded from this alone, so that it can't give the page away.
pub data Turn { has_ended: Bool, moves_made: Int, jumps: Jumps }

pub fn Attempt.turn(self) -> Turn {
  Turn { has_ended: @outcome is not none, moves_made: @route.size, jumps: @content.page.jumps }
}

const ask_to_reload = "This page is out of date. Please reload it."

pub fn Turn.refusal(self, screen: Screen) -> Text? {
  claim if screen.is_old(@jumps) { result == ask_to_reload }

  if screen.is_old(@jumps) { return ask_to_reload }
  if @has_ended { return "This attempt has already ended." }
  if screen.moves_seen == @moves_made { return none }
  "You had already moved on, perhaps in another window, so that press wasn't counted."
}

pub fn Turn.refusal_of_move(self, screen: Screen, move: Move) -> Text? {
  claim if screen.is_old(@jumps) { result == ask_to_reload }

  if @refusal(screen) is some(why) { return why }
  if not move.is_offered(@jumps) { return "{move.label} is switched off in this exercise." }
  if @moves_made < max_moves { return none }
  "This attempt has no room for more moves. Give up to see the shortest route."
}

fn outcome_of(page: PretendPage, route: [Move], is_reached: Bool, now: Moment) -> Outcome {
  Outcome {
    is_reached,
    fewest: shortest.route(page).size,
    tallies: habits.of_route(page, route),
    ended: now,
  }
}

// It's "reached" exactly when the route ends on the target, and `fewest` is the shortest length.
pub fn Attempt.has_true_outcome(self) -> Bool {
  is_on_target = end_of(@content.page, @route) == @content.page.target
  outcome = @outcome else return not is_on_target
  outcome.is_reached == is_on_target and outcome.fewest == shortest.route(@content.page).size
}

// Whether a move was made from the target, where the attempt should have ended.
pub fn Attempt.overran_target(self) -> Bool {
  spec page = @content.page
  claim result
    == any done in 0..@route.size { moves.position_after(page, @route[..done]) == page.target }

  var position = top
  for done, move in @route {
    invariant position == moves.position_after(page, @route[..done])
    invariant every earlier in 0..done {
      moves.position_after(page, @route[..earlier]) != page.target
    }

    if position == @content.page.target { return true }
    position = moves.landing(@content.page, position, move)
  }

  false
}
