// Which exercises train a jump, for a learner who neglects it. Even an exercise's name or place in
// a line tells of its shortest route, so they're picked from those whose route the reader may know.
import json { Json }
import server/backend { User }
import ../share/pretend_page { max_items }
import ../share/shortest
import ./access
import ./habits { Skill }
import ./state { State }

const max_suggestions = 3

// How many of the shortest route's moves are the jump, and how many moves it has.
pub data Figures { uses: Int, moves: Int }

// `skill` is the skill's label, as in a Habit, and is sent under the same name.
pub data Suggestion { skill: Text, exercise_id: Text, title: Text, figures: Figures }

pub Suggestion is Json { skill as "jump" }

pub fn for_skill(db: State, user: User, skill: Skill) -> List<Suggestion> {
  claim succeeds and every named in result { is_true(db, user, skill, named) }
  claim succeeds and result.map(it => it.exercise_id) == best_for_training(db, user, skill, 3)

  best_for_training(db, user, skill, max_suggestions).map(id => suggestion(db, user, skill, id))
}

fn suggestion(db: State, user: User, skill: Skill, id: Str) -> Suggestion {
  content = access.exercise_to_practice(db, user, id).content
  route = shortest.route(content.page)
  figures = Figures { uses: habits.uses_in(route, skill), moves: route.size }
  Suggestion { skill: skill.label, exercise_id: id, title: content.title, figures }
}

// The ids of the published exercises that use a skill most often. Ties go to the oldest.
fn best_for_training(db: State, user: User, skill: Skill, limit: Size) -> List<Text> {
  claim every id in result { times_trained(db, user, id, skill) > 0 }
  claim result.size <= limit
  claim every id: Text {
    if times_trained(db, user, id, skill) > 0 and result.size < limit { result.has(id) }
  }

  claim every i in 1..result.size { ranks_above(db, user, skill, result[i - 1], result[i]) }
  claim every named in result {
    every other: Text {
      if ranks_above(db, user, skill, other, named) { result.has(other) }
    }
  }

  // The index is read for one count of uses at a time, since a proof can't follow a walk over rows
  // that each have several keys. A shortest route has no more moves than its page has items, so
  // the count starts there.
  var ids = List<Text>()
  for uses in reverse 1..max_items + 1 {
    invariant every id in ids { times_trained(db, user, id, skill) >= uses }
    invariant every id: Text {
      if times_trained(db, user, id, skill) >= uses and ids.size < limit { ids.has(id) }
    }

    ids.append(first_to_use(db, user, skill, uses, limit - ids.size))
  }

  ids
}

// The oldest of those that use the skill exactly so often.
fn first_to_use(db: State, user: User, skill: Skill, uses: Int, limit: Int) -> List<Text> {
  require uses > 0 and limit >= 0
  claim result.size <= limit
  claim every id in result { times_trained(db, user, id, skill) == uses }
  claim every id: Text {
    if times_trained(db, user, id, skill) == uses and result.size < limit { result.has(id) }
  }

  claim every i in 1..result.size { result[i - 1] < result[i] }
  claim every named in result {
    every other: Text {
      if times_trained(db, user, other, skill) == uses and other < named { result.has(other) }
    }
  }

  keys = db.exercises.all_with_key(it => it.by_training, (Int(skill), uses)).keys()
  known = keys.filter(id => is_known(db, user, id))

  // These three show that no exercise is lost on the way: the index has it, it passes the filter,
  // and so it's in `known`.
  prove every id: Text {
    if times_trained(db, user, id, skill) == uses { keys.has(id) }
  }

  prove every id: Text {
    if times_trained(db, user, id, skill) == uses { is_known(db, user, id) }
  }

  prove every id: Text {
    if times_trained(db, user, id, skill) == uses { known.has(id) }
  }

  // And this, that they're still oldest first, so cutting the list drops only the newest.
  prove every j in 0..known.size {
    every i in 0..j { known[i] < known[j] }
  }

  known[..min(known.size, limit)]
}

fn is_known(db: State, user: User, id: Text) -> Bool {
  claim result
    == (db.exercises.row(id) is some(saved) and access.may_know(db, user, id, saved.content.page))

  db.exercises.read(id, saved => access.may_know_route(db, user, id, saved.content.page)) == true
}

// ## What the claims mean

// It's 0 for a draft, for an exercise that doesn't exist, and for one whose route is withheld.
spec fn times_trained(db: State, user: User, id: Text, skill: Skill) -> Int {
  claim 0 <= result <= max_items

  saved = db.exercises.row(id) else return 0
  if not (saved.is_published and access.may_know(db, user, id, saved.content.page)) { return 0 }
  habits.times_used(shortest.route(saved.content.page), skill)
}

// An id sorts after those that were made before it.
spec fn ranks_above(db: State, user: User, skill: Skill, one: Text, other: Text) -> Bool {
  (uses, other_uses) = (times_trained(db, user, one, skill), times_trained(db, user, other, skill))
  uses > other_uses or (uses == other_uses and one < other)
}

// It names a published exercise that trains the skill and whose route the user may know, with true
// figures.
pub spec fn is_true(db: State, user: User, skill: Skill, named: Suggestion) -> Bool {
  saved = db.exercises.row(named.exercise_id) else return false
  route = shortest.route(saved.content.page)
  saved.is_published
    and access.may_know(db, user, named.exercise_id, saved.content.page)
    and named.skill == skill.label
    and named.title == saved.content.title
    and habits.times_used(route, skill) > 0
    and named.figures.uses == habits.times_used(route, skill)
    and named.figures.moves == route.size
}
