// These tests break each of the store's rules on purpose. The mutations never do, so nothing else
// would notice if a rule were weakened or removed.
import ../share/moves { Move }
import ../share/pretend_page { Item, page_of }
import ./attempt { Outcome }

fn exercise_by(author_id: Str, is_published: Bool = true) -> Exercise {
  content = Content { title: "Library", instructions: "", page: page_of("hlhl", 4) }
  Exercise { author_id, content, is_published }
}

fn attempt_with(route: [Move], outcome: Outcome? = none) -> Attempt {
  Attempt {
    exercise_id: "library",
    content: exercise_by("tess").content,
    started: Moment.epoch(),
    route,
    outcome,
  }
}

fn ended(route: [Move], is_reached: Bool, fewest: Int = 2) -> Attempt {
  tallies = habits.of_route(exercise_by("tess").content.page, route)
  attempt_with(route, outcome: Outcome { is_reached, fewest, tallies, ended: Moment.epoch() })
}

// Returns whether the rules let `user_id` make this edit. Tess has an exercise and a draft. Ann has
// given up her first attempt, and made one move in her second.
fn is_allowed(user_id: Str, role: Role, make_edit: fn(edit State)) -> Bool {
  var before = State {}
  before.exercises.insert("library", exercise_by("tess"))
  before.exercises.insert("draft", exercise_by("tess", is_published: false))
  before.attempts.insert(("ann", 1), Private("ann", ended([], false)))
  before.attempts.insert(("ann", 2), Private("ann", attempt_with([:next_item])))
  var after = copy before, tx = saved_state.fake_tx(user_id, Moment.epoch(), role.rank())
  make_edit(edit after)
  saved_state.run_rules(before, after, edit tx)
  tx.broken_rule is none
}

test "only a tutor can set someone else's name" {
  expect is_allowed("ann", :learner, db => db.names.put("ann", "Ann"))
  expect not is_allowed("bo", :learner, db => db.names.put("ann", "Ann"))
  expect is_allowed("tess", :tutor, db => db.names.put("ann", "Ann"))
}

test "only a tutor writes exercises" {
  expect is_allowed("tom", :tutor, db => db.exercises.put("new", exercise_by("tom")))
  expect not is_allowed("ann", :learner, db => db.exercises.put("new", exercise_by("ann")))
  expect not is_allowed("tess", :learner, db => db.exercises.remove("library"))
}

test "only its author or an admin changes an exercise" {
  withdrawn = exercise_by("tess", is_published: false)
  expect is_allowed("tess", :tutor, db => db.exercises.put("library", withdrawn))
  expect is_allowed("ada", :admin, db => db.exercises.put("library", withdrawn))
  expect not is_allowed("tom", :tutor, db => db.exercises.put(each("library", "new"), withdrawn))
  expect not is_allowed("tom", :tutor, db => db.exercises.put("library", exercise_by("tom")))
  expect not is_allowed("tom", :tutor, db => db.exercises.remove("library"))
}

test "an older page whose target has a twin can be kept as a draft, but not published" {
  var older = exercise_by("tess", is_published: each(false, true))
  items = older.content.page.items + [Item { kind: :link, label: "l4…" }]
  older.content.page = PretendPage { ..older.content.page, items }
  expect is_allowed("tess", :tutor, db => db.exercises.put("draft", older))
    == (not older.is_published)
}

test "only its learner changes an attempt, and nobody removes one" {
  moved = Private(each("ann", "ada"), attempt_with([:next_item, :next_item]))
  expect not is_allowed("ada", :admin, db => db.attempts.put(("ann", 2), moved))
  expect not is_allowed(
    "bo",
    :learner,
    db => db.attempts.put(each(("ann", 3), ("cy", 1)), Private("bo", attempt_with([]))),
  )
  expect not is_allowed("ann", :learner, db => db.attempts.remove(("ann", 2)))
}

fn ann_may_save(number: Int, saved: Attempt) -> Bool {
  is_allowed("ann", :learner, db => db.attempts.put(("ann", number), Private("ann", saved)))
}

fn bo_may_start(started: Attempt) -> Bool {
  is_allowed("bo", :learner, db => db.attempts.put(("bo", 1), Private("bo", started)))
}

test "a learner has one attempt under way at each exercise" {
  expect not ann_may_save(3, attempt_with([]))
}

test "nobody starts more than a day's attempts in 24 hours" {
  (count, age) = (each(499, 500), each(0s, 24h - 1ms, 24h))
  var before = State {}
  before.exercises.insert("library", exercise_by("tess"))
  earlier = Private("bo", ended([], false))
  for number in 1..=count { before.attempts.insert(("bo", number), earlier) }

  now = Moment.epoch() + age
  var after = copy before, tx = saved_state.fake_tx("bo", now)
  after.attempts.insert(("bo", count + 1), Private("bo", Attempt {
    ..attempt_with([]),
    started: now,
  }))

  saved_state.run_rules(before, after, edit tx)
  expect (tx.broken_rule is none) == (count < 500 or age == 24h)
}

test "an attempt can't get past that by its number or its time" {
  expect not is_allowed(
    "bo",
    :learner,
    db => db.attempts.put(("bo", 2), Private("bo", attempt_with([]))),
  )
  started = Moment.epoch() - 24h
  expect not bo_may_start(Attempt { ..attempt_with([]), started })
  expect not ann_may_save(2, Attempt { ..attempt_with([:next_item]), started })
}

test "an attempt starts at the top of a published exercise" {
  expect bo_may_start(attempt_with([]))
  expect not bo_may_start(attempt_with([:next_item]))
  expect not bo_may_start(ended([], false))
  expect not bo_may_start(Attempt { ..attempt_with([]), exercise_id: each("draft", "gone") })
}

test "an attempt keeps its page and its moves, and doesn't change once it has ended" {
  expect ann_may_save(2, attempt_with([:next_item, :next_link]))
  expect not ann_may_save(2, attempt_with([]))
  expect not ann_may_save(2, attempt_with([:next_link, :next_item]))
  expect not ann_may_save(1, attempt_with([]))

  easier = Content { ..exercise_by("tess").content, page: page_of("hl", 2) }
  expect not ann_may_save(2, Attempt { ..attempt_with([:next_item]), content: easier })
  expect not bo_may_start(Attempt { ..attempt_with([]), content: easier })
}

test "a change adds one move at most" {
  expect not ann_may_save(2, attempt_with([:next_item, :next_item, :next_item]))
}

test "an attempt can't end with another route's tallies" {
  expect ann_may_save(2, ended([:next_item], false))
  expect not ann_may_save(2, Attempt { ..ended([:next_link], false), route: [:next_item] })
}

test "an attempt that ends says when it did" {
  given_up = ended([:next_item], false)
  time = each(none, some(Moment.epoch() + 1s))
  outcome = given_up.outcome.map(it => Outcome { ..it, ended: time })
  expect not ann_may_save(2, Attempt { ..given_up, outcome })
}

fn is_true(saved: Attempt) -> Bool { ends_truly(Private("ann", saved)) }

test "an attempt stops at its target, and its outcome is true" {
  (halfway, whole): (List<Move>, List<Move>) = ([:next_link], [:next_link, :next_link])
  expect is_true(attempt_with(halfway)) and not is_true(attempt_with(whole))
  expect is_true(ended(halfway, false)) and not is_true(ended(halfway, true))
  expect is_true(ended(whole, true)) and not is_true(ended(whole, false))
  expect not is_true(ended(whole, true, fewest: each(1, 3)))
  expect not is_true(attempt_with(whole + [:previous_item]))
  expect not is_true(ended(whole + [:previous_item, :next_item], true))
}

test "a false outcome isn't saved" {
  expect not ann_may_save(2, ended([:next_item], true))
  expect not ann_may_save(2, ended([:next_item], false, fewest: 1))
}
