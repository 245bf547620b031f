// What a learner does. Each numbers their own attempts from 1, so no call here can even name
// someone else's.
import calls
import server/backend { Now, Tx, User }
import server/private_rows { Private }
import ../share/moves { Move }
import ./access
import ./attempt { Attempt, Screen, max_daily_attempts }
import ./attempt_view { ShownAttempt }
import ./state { AttemptKey, State }

export query my_attempt(user: User, db: State, number: Int) -> ShownAttempt {
  claim succeeds == (saved(db, user, number) is not none)
  claim if succeeds and saved(db, user, number) is some(tried) {
    result == attempt_view.shown(tried)
  }

  attempt_view.shown(access.attempt_of(db, user, user.id, number))
}

// Returns the number of a new attempt, or of the one that's already under way.
export mutation start(user: User, edit db: State, edit tx: Tx, exercise_id: Text) -> Int {
  claim if succeeds {
    any key: AttemptKey {
      key.1 == result
        and db.attempts.row(key) is some(stored)
        and stored.owner == user.id
        and access.opened(user, stored) is some(tried)
        and tried.exercise_id == exercise_id
        and tried.outcome is none
    }
  }

  if access.number_under_way(db, user, exercise_id) is some(number) { return number }

  content = access.exercise_to_practice(db, user, exercise_id).content
  number = db.attempts.count_under(user.id) + 1
  if is_from_past_day(db, user, number - max_daily_attempts, tx.now) {
    fail calls.invalid(
      "You've started {max_daily_attempts} attempts in one day. Try again tomorrow."
    )
  }

  fresh = Attempt { exercise_id, content, started: tx.now }
  prove fresh.has_true_outcome() and not fresh.overran_target()
  db.attempts.insert((user.id, number), Private(user.id, fresh))
  number
}

fn is_from_past_day(db: State, user: User, number: Int, now: Moment) -> Bool {
  stored = db.attempts.get((user.id, number)) else return false
  access.opened(user, stored) is some(tried) and now < tried.started + 24h
}

// Returns whether the move reached the target. `Screen` explains `moves_seen` and `buttons`.
export mutation press(
  user: User,
  edit db: State,
  now: Now,
  number: Int,
  moves_seen: Int,
  move: Move,
  buttons: List<Move>,
) -> Bool {
  spec was = saved(old db, user, number)
  spec shown = Screen { moves_seen, buttons }
  claim succeeds == (was is some(tried) and tried.accepts_move(shown, move))
  claim if was is some(tried) and tried.turn().refusal_of_move(shown, move) is some(why) {
    fails calls.CallError(refusal) and identical(refusal, calls.invalid(why))
  }

  claim if succeeds and was is some(tried) {
    saved(db, user, number) is some(later)
      and carries_on(tried, later, now)
      and later.route == tried.route + [move]
      and result
        == (moves.position_after(later.content.page, later.route) == later.content.page.target)
  }

  claim db.attempts.differs_only_at(old db.attempts, (user.id, number))

  current = access.attempt_of(db, user, user.id, number)
  moved = current.after_move(Screen { moves_seen, buttons }, move, now)
  db.attempts.put((user.id, number), Private(user.id, moved))
  moved.outcome is not none
}

export mutation give_up(
  user: User,
  edit db: State,
  now: Now,
  number: Int,
  moves_seen: Int,
  buttons: List<Move>,
) {
  spec was = saved(old db, user, number)
  spec shown = Screen { moves_seen, buttons }
  claim succeeds == (was is some(tried) and tried.accepts(shown))
  claim if was is some(tried) and tried.turn().refusal(shown) is some(why) {
    fails calls.CallError(refusal) and identical(refusal, calls.invalid(why))
  }

  claim if succeeds and was is some(tried) {
    saved(db, user, number) is some(later)
      and carries_on(tried, later, now)
      and later.route == tried.route
      and later.outcome?.is_reached == false
  }

  claim db.attempts.differs_only_at(old db.attempts, (user.id, number))

  current = access.attempt_of(db, user, user.id, number)
  ended = current.given_up(Screen { moves_seen, buttons }, now)
  db.attempts.put((user.id, number), Private(user.id, ended))
}

// ## What the claims mean

// What a move and giving up both keep true, which the proofs of the store's rules rest on.
spec fn carries_on(tried: Attempt, later: Attempt, now: Moment) -> Bool {
  later.exercise_id == tried.exercise_id
    and later.content == tried.content
    and later.started == tried.started
    and (later.outcome is none or later.outcome?.ended == some(now))
    and if tried.has_true_outcome() and not tried.overran_target() {
      later.has_true_outcome() and not later.overran_target()
    }
}

spec fn saved(db: State, user: User, number: Int) -> Attempt? {
  stored = try db.attempts.row((user.id, number))
  if stored.owner == user.id { access.opened(user, stored) } else { none }
}
