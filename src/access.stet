// Who may see and do what. Queries and mutations get their rows from these functions, and don't
// test the user themselves. Only a tutor or an admin can be passed as `Staff`.
import calls
import server/backend { Staff }
import ./roles { Role }
import ./state { Exercise, State }

// ## Exercises

// Tutors read one another's exercises. Each comes with its id, oldest first.
pub fn all_exercises(db: State, _tutor: Staff) -> List<(Text, Exercise)> {
  db.exercises.all().to_list()
}

pub fn exercise(db: State, _tutor: Staff, id: Str) -> Exercise {
  db.exercises.get(id) else fail calls.not_found("That exercise has been deleted.")
}

pub fn may_change(tutor: Staff, saved: Exercise) -> Bool {
  saved.author_id == tutor.id or tutor.role >= Role.admin.rank()
}

pub fn exercise_to_change(db: State, tutor: Staff, id: Str) -> Exercise {
  saved = exercise(db, tutor, id)
  if not may_change(tutor, saved) {
    fail calls.forbidden("Only its author can change that exercise. You can make a copy of it.")
  }

  saved
}
