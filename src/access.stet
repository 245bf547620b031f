// Who may see and do what. Queries and mutations get their rows from these functions, and don't
// test the user themselves. Only a tutor or an admin can be passed as `Staff`.
import server/backend { Staff }
import ./state { Exercise, State }

// ## Exercises

// Tutors read one another's exercises. Each comes with its id, oldest first.
pub fn all_exercises(db: State, _tutor: Staff) -> List<(Text, Exercise)> {
  db.exercises.all().to_list()
}
