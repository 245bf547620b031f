// Which exercises train a jump, for a learner who neglects it.
import server/backend { User }
import ../share/pretend_page { max_items }
import ../share/shortest
import ./access
import ./habits { Skill }
import ./roles { Role }
import ./state { State }

const max_suggestions = 3

// How many of the shortest route's moves are the jump, and how many moves it has.
pub data Figures { uses: Int, moves: Int }

// `jump` is the skill's label. `figures` give the shortest route's length, so they're withheld from
// a learner who hasn't been shown that route.
pub data Suggestion { jump: Text, exercise_id: Text, title: Text, figures: Figures? }

pub fn for_skill(db: State, user: User, skill: Skill) -> List<Suggestion> {
  claim succeeds and every named in result { is_true(db, user, skill, named) }
  claim succeeds and result.map(it => it.exercise_id) == best_for_training(db, skill, 3)

  best_for_training(db, skill, max_suggestions).map(id => suggestion(db, user, skill, id))
}

fn suggestion(db: State, user: User, skill: Skill, id: Str) -> Suggestion {
  content = access.exercise_to_practice(db, user, id).content
  var figures: Figures? = none
  if access.may_know_route(db, user, id, content.page) {
    route = shortest.route(content.page)
    figures = Figures { uses: habits.uses_in(route, skill), moves: route.size }
  }

  Suggestion { jump: skill.label, exercise_id: id, title: content.title, figures }
}

// The ids of the published exercises that use a skill most often. Ties go to the oldest.
fn best_for_training(db: State, skill: Skill, limit: Size) -> List<Text> {
  claim every id in result { times_trained(db, id, skill) > 0 }
  claim result.size <= limit
  claim every id: Text {
    if times_trained(db, id, skill) > 0 and result.size < limit { result.has(id) }
  }

  claim every i in 1..result.size { ranks_above(db, skill, result[i - 1], result[i]) }
  claim every named in result {
    every other: Text {
      if ranks_above(db, skill, other, named) { result.has(other) }
    }
  }

  var ids = List<Text>()
  for uses in reverse 1..max_items + 1 {
    invariant every id in ids { times_trained(db, id, skill) >= uses }
    invariant every id: Text {
      if times_trained(db, id, skill) >= uses and ids.size < limit { ids.has(id) }
    }

    ids.append(first_to_use(db, skill, uses, limit - ids.size))
  }

  ids
}

fn first_to_use(db: State, skill: Skill, uses: Int, limit: Int) -> List<Text> {
  require uses > 0 and limit >= 0
  claim result.size <= limit
  claim every id in result { times_trained(db, id, skill) == uses }
  claim every id: Text {
    if times_trained(db, id, skill) == uses and result.size < limit { result.has(id) }
  }

  claim every i in 1..result.size { result[i - 1] < result[i] }
  claim every named in result {
    every other: Text {
      if times_trained(db, other, skill) == uses and other < named { result.has(other) }
    }
  }

  db.exercises.all_with_key(it => it.by_training, (Int(skill), uses)).limit(limit).keys()
}

// ## What the claims mean

// It's 0 for a draft, and for an exercise that doesn't exist.
spec fn times_trained(db: State, id: Text, skill: Skill) -> Int {
  claim 0 <= result <= max_items

  saved = db.exercises.row(id) else return 0
  if saved.is_published { habits.times_used(shortest.route(saved.content.page), skill) } else { 0 }
}

// An id sorts after those that were made before it.
spec fn ranks_above(db: State, skill: Skill, one: Text, other: Text) -> Bool {
  (uses, other_uses) = (times_trained(db, one, skill), times_trained(db, other, skill))
  uses > other_uses or (uses == other_uses and one < other)
}

// It names a published exercise that trains the skill, with true figures for just those who may
// know them.
pub spec fn is_true(db: State, user: User, skill: Skill, named: Suggestion) -> Bool {
  saved = db.exercises.row(named.exercise_id) else return false
  route = shortest.route(saved.content.page)
  may_know = user.role >= Role.tutor.rank()
    or access.has_ended_on(db, user, named.exercise_id, saved.content.page)
  saved.is_published
    and named.jump == skill.label
    and named.title == saved.content.title
    and habits.times_used(route, skill) > 0
    and match named.figures {
      some(figures) =>
        may_know and figures.uses == habits.times_used(route, skill) and figures.moves == route.size
      none => not may_know
    }
}
