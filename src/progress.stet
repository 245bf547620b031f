// How a learner is getting on.
import server/backend { User }
import ./access
import ./attempt { Attempt }
import ./state { State }

// An attempt in a few figures. `fewest` is the shortest route's length, so it's withheld until the
// attempt has ended.
pub type Score = under_way | gave_up(moves: Int) | reached(moves: Int, fewest: Int)

// An exercise as a learner finds it. `best` is their best attempt that has ended.
pub data Offer { key id: Text, title: Text, instructions: Text, is_under_way: Bool, best: Score? }

export query my_exercises(user: User, db: State) -> List<Offer> {
  access.published_exercises(db, user).map(((id, exercise)) => {
    scores = access.attempts_at(db, user, user.id, id).map(((_, tried)) => score_of(tried))
    Offer {
      id,
      title: exercise.content.title,
      instructions: exercise.content.instructions,
      is_under_way: scores.has(:under_way),
      best: best_of(scores),
    }
  })
}

pub fn score_of(tried: Attempt) -> Score {
  claim (result is :under_way) == (tried.outcome is none)

  outcome = tried.outcome else return :under_way
  if outcome.is_reached {
    :reached(tried.route.size, outcome.fewest)
  } else {
    :gave_up(tried.route.size)
  }
}

// The page may have been edited between attempts, so the best is the one with the fewest extra
// moves. If none reached the target, it's the latest that ended.
pub fn best_of(scores: [Score]) -> Score? {
  scores.filter(score => score is not :under_way).reversed().min_by(score => {
    if score is :reached(moves, fewest) { moves - fewest } else { Int.max_value() }
  })
}
