// Each attempt has its own copy of its page, so a call that held many of them at once would outgrow
// a request's memory. These tests scale that down, to 12 MB of pages and a limit of 2 MB.
import tasks
import server/backend
import server/private_rows { Private }
import ../share/pretend_page { Item, Jumps, PretendPage, max_items, max_label_length }
import ./access
import ./attempt { Attempt, Outcome }
import ./helpers { screen_after }
import ./progress
import ./state { Content, Exercise, State }

const little_memory = tasks.Limits { memory: 2 << 20 }

fn largest_exercise() -> Exercise {
  item = Item { kind: :text, label: "𝄞".repeat(max_label_length) }
  items = List.filled(max_items - 1, item) + [Item { ..item, kind: :heading }]
  page = PretendPage { items, target: max_items, jumps: Jumps {} }
  content = Content { title: "Largest", instructions: "", page }
  Exercise { author_id: "tess", content, is_published: true }
}

// An attempt at the largest page, which has no moves yet.
fn begun(exercise_id: Str, started: Moment = Moment.epoch()) -> Attempt {
  Attempt { exercise_id, content: largest_exercise().content, started }
}

fn save_for_ann(edit db: State, number: Int, tried: Attempt) {
  db.attempts.put(("ann", number), Private("ann", tried))
}

// Ann has given up the largest exercise 100 times.
fn long_history() -> State {
  var db = State {}
  db.exercises.insert("largest", largest_exercise())
  ended = begun("largest").given_up(screen_after(0), Moment.epoch())
  for number in 1..=100 { save_for_ann(edit db, number, ended) }
  db
}

test "a learner with a long history can still choose an exercise and start it" {
  (db, ann) = (long_history(), backend.fake_user("ann"))
  expect tasks.isolated(limits: little_memory, () => progress.my_exercises(ann, db)).size == 1

  // An isolated task would have to copy the state to change it, so this is just what `start` reads.
  expect tasks.isolated(limits: little_memory, () => access.number_under_way(db, ann, "largest"))
    is none
}

test "a record of progress doesn't hold its attempts' pages" {
  (db, ann) = (long_history(), backend.fake_user("ann"))
  record = tasks.isolated(limits: little_memory, () => progress.my_record(ann, db))
  expect record.attempts.size == 100
}

test "a list of exercises doesn't hold their pages" {
  var db = State {}
  for number in 1..=100 { db.exercises.insert("{number}", largest_exercise()) }
  ann = backend.fake_user("ann")
  expect tasks.isolated(limits: little_memory, () => progress.my_exercises(ann, db)).size == 100
}

test "suggestions hold neither the exercises' pages nor the attempts'" {
  var db = long_history()
  for number in 1..=100 { db.exercises.insert("more {number}", largest_exercise()) }
  for number in 97..=100 {
    save_for_ann(
      edit db,
      number + 5,
      begun("more {number}").given_up(screen_after(0), Moment.epoch()),
    )
  }

  missed = begun("deleted")
    .after_move(screen_after(0), :next_item, Moment.epoch())
    .given_up(screen_after(1), Moment.epoch())
  save_for_ann(edit db, 101, missed)

  // Its page has been edited, so every one of her attempts is compared with it.
  var edited = largest_exercise()
  edited.content.page.jumps.wrap = true
  db.exercises.put("largest", edited)

  ann = backend.fake_user("ann")
  record = tasks.isolated(limits: little_memory, () => progress.my_record(ann, db))
  expect record.suggestions.map(it => it.exercise_id) == ["more 100", "more 97", "more 98"]
}

test "an attempt that was saved without the time of its end counts from when it began" {
  var db = long_history()
  started = Moment.epoch() + 1h
  ended = begun("largest", started: started).after_move(screen_after(0), :next_heading, started)
  outcome = ended.outcome.map(it => Outcome { ..it, ended: none })
  save_for_ann(edit db, 1, Attempt { ..ended, outcome })
  expect progress.my_record(backend.fake_user("ann"), db).habits.sum(it => it.taken) == 1
}
