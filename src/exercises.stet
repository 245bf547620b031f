// What tutors do with exercises.
import calls { Edit, Seen }
import fields
import server/backend { Tx, User }
import ../share/page_text
import ../share/pretend_page { Item, Jumps, PretendPage }
import ./access
import ./account
import ./samples
import ./sound
import ./state { Content, Exercise, Instructions, State, Title }

pub data ExerciseRow { id: Text, title: Text, author: Text, items: Int, is_published: Bool }

pub ExerciseRow is fields.Fields

// What a tutor's decision to publish or delete rests on.
pub data ShownExercise {
  key id: Text,
  title: Text,
  instructions: Text,
  page: PretendPage,
  is_published: Bool,
}

pub data ExerciseSheet { exercise: ShownExercise, author: Text, may_change: Bool }

// The editor's fields. `lines` is the page as text, and `target` is one of those lines, so that the
// target stays the same item when others are added above it.
pub data Details {
  title: Title,
  instructions: Instructions = "",
  lines: Text,
  target: Text,
  jumps: Jumps = Jumps {},
}

export query list(user: User, db: State) -> List<ExerciseRow> {
  access.all_exercises(db, user, (id, exercise) => ExerciseRow {
    id,
    title: exercise.content.title,
    author: account.name_of(db, exercise.author_id),
    items: exercise.content.page.items.size,
    is_published: exercise.is_published,
  })
}

export query sheet(user: User, db: State, id: Text) -> ExerciseSheet {
  saved = access.exercise(db, user, id)
  ExerciseSheet {
    exercise: shown(id, saved),
    author: account.name_of(db, saved.author_id),
    may_change: access.may_change(user, saved),
  }
}

export query to_edit(user: User, db: State, id: Text) -> Details {
  details_of(access.exercise_to_change(db, user, id).content)
}

// Saves a draft, and returns its id.
export mutation add(user: User, edit db: State, edit tx: Tx, details: Details) -> Text {
  access.check_tutor(user)
  id = tx.new_id()
  db.exercises.insert(id, Exercise { author_id: user.id, content: content_of(details) })
  id
}

// Publishes each sample whose title isn't there yet.
export mutation add_samples(user: User, edit db: State, edit tx: Tx) {
  titles = access.all_exercises(db, user, (_, saved) => copy saved.content.title)
  for sample in samples.all {
    if titles.has(sample.title) { continue }
    exercise = Exercise { author_id: user.id, content: content_of(sample), is_published: true }
    db.exercises.insert(tx.new_id(), exercise)
  }
}

export mutation update(user: User, edit db: State, id: Text, change: Edit<Details>) -> Details {
  var saved = access.exercise_to_change(db, user, id)
  saved.content = content_of(change.over(details_of(saved.content)))
  db.exercises.put(id, saved)
  details_of(saved.content)
}

// Gives the tutor a draft of their own, as for a second target on one page, and returns its id.
export mutation duplicate(user: User, edit db: State, edit tx: Tx, id: Text) -> Text {
  var content = access.exercise(db, user, id).content
  if Title.of("Copy of {content.title}") is some(title) { content.title = title }
  copy_id = tx.new_id()
  db.exercises.insert(copy_id, Exercise { author_id: user.id, content })
  copy_id
}

export mutation set_published(
  user: User,
  edit db: State,
  seen: Seen<ShownExercise>,
  is_published: Bool,
) {
  id = seen.value.id
  saved = access.exercise_to_change(db, user, id)
  seen.check_unchanged(shown(id, saved))
  if is_published and not sound.has_clear_target(saved.content.page) {
    fail calls.invalid(
      "Another item reads the same as the target. Edit the page before you publish it."
    )
  }

  db.exercises.put(id, Exercise { ..saved, is_published })
}

export mutation delete(user: User, edit db: State, seen: Seen<ShownExercise>) {
  id = seen.value.id
  seen.check_unchanged(shown(id, access.exercise_to_change(db, user, id)))
  db.exercises.remove(id)
}

fn shown(id: Str, saved: Exercise) -> ShownExercise {
  Content { title, instructions, page } = saved.content
  ShownExercise { id, title, instructions, page, is_published: saved.is_published }
}

fn details_of(content: Content) -> Details {
  Details {
    title: content.title,
    instructions: content.instructions,
    lines: page_text.write(content.page.items),
    target: page_text.line_of(content.page.target_item()),
    jumps: content.page.jumps,
  }
}

pub fn content_of(details: Details) -> Content {
  claim if succeeds { sound.has_clear_target(result.page) }

  items = page_text.parse(details.lines) catch mistake {
    fail calls.invalid(mistake.message, field: "lines")
  }

  target = page_text.position_of(items, details.target)
    else fail calls.invalid("Choose one of the page's items as the target.", field: "target")
  page = PretendPage { items, target, jumps: details.jumps }
  if not sound.has_clear_target(page) {
    fail calls.invalid(
      "Another item reads the same as the target. Reword one of them.",
      field: "target",
    )
  }

  Content { title: details.title, instructions: details.instructions, page }
}
