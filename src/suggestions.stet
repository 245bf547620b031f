// Which exercises train a jump, for a learner who neglects it.
import server/backend { User }
import ../share/shortest
import ./access
import ./habits { Skill }
import ./state { State }

const max_suggestions = 3

// How many of the shortest route's moves are the jump, and how many moves it has.
pub data Figures { uses: Int, moves: Int }

// `jump` is the skill's label. `figures` give the shortest route's length, so they're withheld from
// a learner who hasn't been shown that route.
pub data Suggestion { jump: Text, exercise_id: Text, title: Text, figures: Figures? }

pub fn for_skill(db: State, user: User, skill: Skill) -> List<Suggestion> {
  access.best_for_training(db, skill, max_suggestions).map(id => suggestion(db, user, skill, id))
}

fn suggestion(db: State, user: User, skill: Skill, id: Str) -> Suggestion {
  content = access.exercise_to_practice(db, user, id).content
  var figures: Figures? = none
  if access.may_know_route(db, user, id, content.page) {
    route = shortest.route(content.page)
    figures = Figures { uses: habits.uses_in(route, skill), moves: route.size }
  }

  Suggestion { jump: skill.label, exercise_id: id, title: content.title, figures }
}
