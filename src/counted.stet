// Which of a learner's attempts count towards their habits.
import server/backend { User }
import server/private_rows
import ./access
import ./attempt { Outcome }
import ./state { AttemptKey, State }

// The outcomes of a learner's last attempts to end that took or missed a shortcut.
pub fn latest_outcomes(db: State, user: User, learner_id: Str, limit: Int) -> List<Outcome> {
  claim every outcome in result { is_outcome_of(db, user, learner_id, outcome) }
  claim every outcome in result { shows_habit(outcome) }
  claim every key in last_to_end(db, learner_id, limit) {
    if outcome_at(db, user, key) is some(outcome) { result.has(outcome) }
  }

  var outcomes = List<Outcome>()
  keys = last_to_end(db, learner_id, limit)
  for done, key in keys {
    invariant every found in outcomes { is_outcome_of(db, user, learner_id, found) }
    invariant every found in outcomes { shows_habit(found) }
    invariant every earlier in keys[..done] {
      if outcome_at(db, user, earlier) is some(found) { outcomes.has(found) }
    }

    if db.attempts.read(key, stored => copy access.opened(user, stored)?.outcome)
        is some(some(outcome)) {
      outcomes.push(outcome)
    }
  }

  outcomes
}

fn last_to_end(db: State, learner_id: Str, limit: Int) -> List<AttemptKey> {
  claim every key in result { key.0 == learner_id and earns_place(db, key) }
  claim result.size <= max(limit, 0)

  // No attempt that has earned a place is left out while there's one free.
  claim every key: AttemptKey {
    if key.0 == learner_id and earns_place(db, key) and result.size < limit { result.has(key) }
  }

  db.attempts.all_by(it => it.for_habits).under(learner_id).reversed().limit(limit).keys()
}

// ## What the claims mean

spec fn earns_place(db: State, key: AttemptKey) -> Bool {
  db.attempts.row(key) is some(stored)
    and stored.read(private_rows.read_as(stored.owner))?.outcome is some(outcome)
    and shows_habit(outcome)
}

spec fn shows_habit(outcome: Outcome) -> Bool {
  any tally in outcome.tallies { tally.taken > 0 or tally.missed > 0 }
}

spec fn outcome_at(db: State, user: User, key: AttemptKey) -> Outcome? {
  access.opened(user, try db.attempts.row(key))?.outcome
}

spec fn is_outcome_of(db: State, user: User, learner_id: Str, outcome: Outcome) -> Bool {
  any key: AttemptKey {
    key.0 == learner_id
      and db.attempts.row(key) is some(stored)
      and access.opened(user, stored)?.outcome == outcome
  }
}
