// What tutors see of learners. A query that needs the list of accounts as well as the rows reads
// `database`, and doesn't take `db`.
import fields
import server/backend { User }
import ./access
import ./account
import ./attempt_view { ShownAttempt }
import ./progress { Habit, Record, Score }
import ./state { database, State }

pub data LearnerRow { id: Text, name: Text, attempts: Int, habits: List<Habit> }

pub LearnerRow is fields.Fields

pub data LearnerRecord { name: Text, record: Record }
pub data LearnerAttempt { name: Text, attempt: ShownAttempt }

// Later tries come after seeing the answer, so the first says the most.
pub data ResultRow {
  learner_id: Text,
  name: Text,
  tries: Int,
  first_number: Int,
  first: Score,
  best: Score?,
}

pub ResultRow is fields.Fields

export query learners(user: User) -> List<LearnerRow> {
  access.learner_ids(user).map(id => LearnerRow {
    id,
    name: account.name_of(database.state(), id),
    attempts: database.state().attempts.count_under(id),
    habits: progress.habits_of(database.state(), user, id),
  })
}

export query learner(user: User, db: State, id: Text) -> LearnerRecord {
  LearnerRecord {
    name: access.learner_name(db, user, id),
    record: progress.record_of(db, user, id),
  }
}

export query route(user: User, db: State, id: Text, number: Int) -> LearnerAttempt {
  name = access.learner_name(db, user, id)
  LearnerAttempt { name, attempt: attempt_view.shown(access.attempt_of(db, user, id, number)) }
}

// A row for each learner who has tried the exercise.
export query results(user: User, exercise_id: Text) -> List<ResultRow> {
  access.learner_ids(user).filter_map(id => result_of(database.state(), user, id, exercise_id))
}

fn result_of(db: State, user: User, learner_id: Str, exercise_id: Str) -> ResultRow? {
  tries = access.attempts_at(db, user, learner_id, exercise_id, (number, tried) => {
    (number, progress.score_of(tried))
  })

  (first_number, first) = try tries.first()
  ResultRow {
    learner_id,
    name: account.name_of(db, learner_id),
    tries: tries.size,
    first_number,
    first,
    best: progress.best_of(tries.map(((_, score)) => score)),
  }
}
