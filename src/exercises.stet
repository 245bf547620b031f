// What tutors do with exercises.
import fields
import server/backend { Staff }
import ./access
import ./account
import ./state { State }

pub data ExerciseRow { id: Text, title: Text, author: Text, items: Int, is_published: Bool }

pub ExerciseRow is fields.Fields

export query list(tutor: Staff, db: State) -> List<ExerciseRow> {
  access.all_exercises(db, tutor).map(((id, exercise)) => ExerciseRow {
    id,
    title: exercise.content.title,
    author: account.name_of(db, exercise.author_id),
    items: exercise.content.page.items.size,
    is_published: exercise.is_published,
  })
}
