// Proves what a learner's calls can't give away. Nothing calls this code. Each proof makes a call,
// changes a secret, and makes the call again.
import calls { CallError }
import error
import server/backend { Now, User }
import server/private_rows { Private }
import ../share/moves { Move }
import ../share/pretend_page { PretendPage }
import ./attempt { Attempt }
import ./attempt_view { ShownAttempt, heard_at }
import ./practice
import ./state { AttemptKey, Content, State }

// Every export that names one attempt of the caller's. Add a case for each new one.
pub type Call =
  | my_attempt
  | press(moves_seen: Int, move: Move, buttons: List<Move>)
  | give_up(moves_seen: Int, buttons: List<Move>)

type Reply =
  | shown(ShownAttempt)
  | pressed(has_arrived: Bool)
  | gave_up
  | refused(CallError)
  | failed(error.Error)

fn reply_to(db: State, user: User, now: Now, number: Int, call: Call) -> Reply {
  var after = copy db
  {
    match call {
      :my_attempt => :shown(practice.my_attempt(user, after, number))
      // allow(lost-edit): each call is a dry run.
      :press(moves_seen, move, buttons) =>
        :pressed(practice.press(user, edit after, now, number, moves_seen, move, buttons))
      :give_up(moves_seen, buttons) => {
        practice.give_up(user, edit after, now, number, moves_seen, buttons)
        :gave_up
      }
    }
  } catch failure {
    match failure {
      CallError(refusal) => :refused(refusal)
      error.Error(cause) => :failed(cause)
    }
  }
}

// Whether a call is refused, and in what words, doesn't depend on the page or its target.
pub fn refusals_hide_the_page(
  edit db: State,
  user: User,
  now: Now,
  number: Int,
  call: Call,
  tried: Attempt,
  other_page: PretendPage,
) -> ProofOnly<Bool> fails nothing {
  claim result

  db.attempts.put((user.id, number), Private(user.id, tried))
  first = reply_to(db, user, now, number, call)
  db.attempts.put((user.id, number), Private(user.id, on_page(tried, other_page)))
  second = reply_to(db, user, now, number, call)
  proof_only(if first is :refused(_) | :failed(_) { identical(first, second) })
}

// An attempt that's under way looks the same on any two pages that have sounded the same so far.
pub fn view_hides_what_lies_ahead(
  edit db: State,
  user: User,
  now: Now,
  number: Int,
  tried: Attempt,
  other_page: PretendPage,
) -> ProofOnly<Bool> fails nothing {
  claim result

  if tried.outcome is not none { return proof_only(true) }
  other = on_page(tried, other_page)
  db.attempts.put((user.id, number), Private(user.id, tried))
  first = reply_to(db, user, now, number, :my_attempt)
  db.attempts.put((user.id, number), Private(user.id, copy other))
  second = reply_to(db, user, now, number, :my_attempt)
  proof_only(
    if have_sounded_alike(tried.content.page, other.content.page, tried.route) { first == second }
  )
}

// The same attempt, with other items and another target. A learner knows which jumps they have.
fn on_page(tried: Attempt, other_page: PretendPage) -> Attempt {
  page = PretendPage { ..other_page, jumps: tried.content.page.jumps }
  Attempt { ..tried, content: Content { ..tried.content, page } }
}

spec fn have_sounded_alike(one: PretendPage, other: PretendPage, route: [Move]) -> Bool {
  one.target_item() == other.target_item() and every index in 0..route.size {
    heard_at(one, route, index) == heard_at(other, route, index)
  }
}

// Adding or changing someone else's attempt makes no difference to a reply.
pub fn replies_hide_other_learners(
  edit db: State,
  user: User,
  now: Now,
  number: Int,
  call: Call,
  key: AttemptKey,
  theirs: Attempt,
) -> ProofOnly<Bool> fails nothing {
  claim result

  if key.0 == user.id { return proof_only(true) }
  first = reply_to(db, user, now, number, call)
  db.attempts.put(key, Private(key.0, theirs))
  second = reply_to(db, user, now, number, call)
  proof_only(identical(first, second))
}
