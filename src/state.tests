// These tests break each rule in `State.rules` on purpose. The mutations never do, so nothing else
// would notice if a rule were weakened or removed.
import ../share/pretend_page { page_of }

fn exercise_by(author_id: Str, is_published: Bool = true) -> Exercise {
  content = Content { title: "Library", instructions: "", page: page_of("hlhl", 4) }
  Exercise { author_id, content, is_published }
}

// Returns whether the rules let `user_id` make this edit to a State in which Tess has an exercise.
fn is_allowed(user_id: Str, role: Role, make_edit: fn(edit State)) -> Bool {
  var before = State {}
  before.exercises.insert("library", exercise_by("tess"))
  var after = copy before, tx = saved_state.fake_tx(user_id, Moment.epoch(), role.rank())
  make_edit(edit after)
  saved_state.run_rules(before, after, edit tx)
  tx.broken_rule is none
}

test "only a tutor can set someone else's name" {
  expect is_allowed("ann", :learner, db => db.names.put("ann", "Ann"))
  expect not is_allowed("bo", :learner, db => db.names.put("ann", "Ann"))
  expect is_allowed("tess", :tutor, db => db.names.put("ann", "Ann"))
}

test "only a tutor writes exercises" {
  expect is_allowed("tom", :tutor, db => db.exercises.put("new", exercise_by("tom")))
  expect not is_allowed("ann", :learner, db => db.exercises.put("new", exercise_by("ann")))
  expect not is_allowed("tess", :learner, db => db.exercises.remove("library"))
}

test "only its author or an admin changes an exercise" {
  withdrawn = exercise_by("tess", is_published: false)
  expect is_allowed("tess", :tutor, db => db.exercises.put("library", withdrawn))
  expect is_allowed("ada", :admin, db => db.exercises.put("library", withdrawn))
  expect not is_allowed("tom", :tutor, db => db.exercises.put(each("library", "new"), withdrawn))
  expect not is_allowed("tom", :tutor, db => db.exercises.put("library", exercise_by("tom")))
  expect not is_allowed("tom", :tutor, db => db.exercises.remove("library"))
}
