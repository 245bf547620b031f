// Who may see and do what. Queries and mutations get their rows and their answers from these
// functions, and don't test the user themselves. Stet's library adds tests of its own in
// people.stet, whose exports take `Staff`.
//
// Each row has a whole page in it, so a list keeps only what its caller's `describe` makes of a
// row.
import calls
import server/backend { Staff, User }
import server/members { Member }
import server/private_rows { Private }
import ../share/pretend_page { PretendPage }
import ./attempt { Attempt }
import ./roles { Role }
import ./state { database, AttemptKey, Exercise, State }

pub fn is_tutor(user: User) -> Bool { user.role >= Role.tutor.rank() }
pub fn is_admin(user: User) -> Bool { user.role >= Role.admin.rank() }

pub fn check_tutor(user: User) {
  claim succeeds == (user.role >= Role.tutor.rank())

  if not is_tutor(user) { fail calls.forbidden("That's only for tutors.") }
}

// ## Accounts

// Whether to offer the buttons that change this account. It's the library that refuses a change.
pub fn may_change_account(staff: Staff, member: Member) -> Bool {
  member.role < staff.role
    or (member.role == staff.role and staff.role >= Role.admin.rank() and member.id != staff.id)
}

// Inviting anyone but a learner gives out a role.
pub fn check_may_invite(rank: Int, invited_as: Role) {
  check_at_least(rank, if invited_as is :learner { :tutor } else { :admin })
}

pub fn check_may_give_roles(staff: Staff) { check_at_least(staff.role, :admin) }

fn check_at_least(rank: Int, least: Role) {
  if rank < least.rank() { fail calls.forbidden("You aren't allowed to do that.") }
}

// ## Learners

// Leaves out those whose accounts are disabled.
pub fn learner_ids(user: User) -> List<Text> {
  check_tutor(user)
  everyone = database.members().list().items
  everyone.filter(it => it.role < Role.tutor.rank() and not it.disabled).map(it => it.id)
}

pub fn learner_name(db: State, user: User, id: Str) -> Text {
  check_tutor(user)
  db.names.get(id) else fail calls.not_found("There's no such learner.")
}

// ## Exercises

// Tutors read one another's exercises. They're listed oldest first.
pub fn all_exercises<T: Owned>(
  db: State,
  user: User,
  describe: fn(Text, Exercise) -> T,
) -> List<T> {
  check_tutor(user)
  db.exercises.all().map(row => row.read(saved => describe(row.key(), saved)))
}

pub fn exercise(db: State, user: User, id: Str) -> Exercise {
  check_tutor(user)
  db.exercises.get(id) else fail calls.not_found("That exercise has been deleted.")
}

pub fn may_change(user: User, saved: Exercise) -> Bool {
  saved.author_id == user.id or is_admin(user)
}

pub fn exercise_to_change(db: State, user: User, id: Str) -> Exercise {
  saved = exercise(db, user, id)
  if not may_change(user, saved) {
    fail calls.forbidden("Only its author can change that exercise. You can make a copy of it.")
  }

  saved
}

pub fn published_exercises<T: Owned>(
  db: State,
  _user: User,
  describe: fn(Text, Exercise) -> T,
) -> List<T> {
  var described = List<T>()
  for row in db.exercises.all() {
    row.read(saved => {
      if saved.is_published { described.push(describe(row.key(), saved)) }
    })
  }

  described
}

// A learner can't tell a draft from an exercise that doesn't exist.
pub fn exercise_to_practice(db: State, user: User, id: Str) -> Exercise {
  claim succeeds
    == (db.exercises.row(id) is some(row) and (row.is_published or user.role >= Role.tutor.rank()))

  if db.exercises.get(id) is some(saved) and (saved.is_published or is_tutor(user)) { return saved }
  fail calls.not_found("That exercise isn't available any more.")
}

// ## Attempts

// The only way to look inside a saved attempt. It's none for any other learner.
pub fn opened(user: User, stored: Private<Attempt>) -> read Attempt? {
  from stored

  claim (result is not none) == (stored.owner == user.id or user.role >= Role.tutor.rank())

  stored.read(private_rows.read_as(if is_tutor(user) { stored.owner } else { user.id }))
}

pub fn attempt_of(db: State, user: User, learner_id: Str, number: Int) -> Attempt {
  if db.attempts.get((learner_id, number)) is some(stored)
      and stored.owner == learner_id
      and opened(user, stored) is some(found) {
    return found
  }

  fail calls.not_found("There's no such attempt.")
}

// The number of the user's own attempt that's under way at this exercise.
pub fn number_under_way(db: State, user: User, exercise_id: Str) -> Int? {
  db.attempts.all_with_key(it => it.under_way, (exercise_id, user.id)).keys().last()?.1
}

// Who may be told about the shortest route of an exercise that now has this page. A learner has to
// have finished or given up there, and not on a page that has been edited since.
pub spec fn may_know(db: State, user: User, exercise_id: Str, page: PretendPage) -> Bool {
  user.role >= Role.tutor.rank() or has_ended_on(db, user, exercise_id, page)
}

// Works that out from the user's own attempts at the exercise.
pub fn may_know_route(db: State, user: User, exercise_id: Str, page: PretendPage) -> Bool {
  claim result == may_know(db, user, exercise_id, page)

  if is_tutor(user) { return true }
  keys = db.attempts.all_with_key(it => it.by_exercise, (exercise_id, user.id)).keys()
  prove every key in keys { is_own_at(db, user, key, exercise_id) }
  prove every key: AttemptKey {
    if is_own_at(db, user, key, exercise_id) { keys.has(key) }
  }

  keys.any(key => ended_on(db, user, key, page))
}

fn ended_on(db: State, user: User, key: AttemptKey, page: PretendPage) -> Bool {
  db.attempts.read(key, stored => {
    opened(user, stored) is some(tried) and tried.outcome is not none and tried.content.page == page
  }) == true
}

spec fn is_own_at(db: State, user: User, key: AttemptKey, exercise_id: Str) -> Bool {
  db.attempts.row(key) is some(stored)
    and stored.owner == user.id
    and opened(user, stored)?.exercise_id == exercise_id
}

spec fn has_ended_on(db: State, user: User, exercise_id: Str, page: PretendPage) -> Bool {
  any key: AttemptKey {
    is_own_at(db, user, key, exercise_id)
      and db.attempts.row(key) is some(stored)
      and opened(user, stored) is some(tried)
      and tried.outcome is not none
      and tried.content.page == page
  }
}

// A learner's attempts at one exercise, oldest first. `describe` is given each with its number.
pub fn attempts_at<T: Owned>(
  db: State,
  user: User,
  learner_id: Str,
  exercise_id: Str,
  describe: fn(Int, Attempt) -> T,
) -> List<T> {
  keys = db.attempts.all_with_key(it => it.by_exercise, (exercise_id, learner_id)).keys()
  describe_each(db, user, keys, describe)
}

// The same for all of a learner's attempts, newest first.
pub fn attempts_by<T: Owned>(
  db: State,
  user: User,
  learner_id: Str,
  describe: fn(Int, Attempt) -> T,
) -> List<T> {
  describe_each(db, user, db.attempts.all().under(learner_id).reversed().keys(), describe)
}

fn describe_each<T: Owned>(
  db: State,
  user: User,
  keys: [AttemptKey],
  describe: fn(Int, Attempt) -> T,
) -> List<T> {
  keys.filter_map(key => {
    try db.attempts.read(key, stored => some(describe(key.1, try opened(user, stored))))
  })
}
