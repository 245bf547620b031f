// How a learner is getting on.
import fields
import json { Json }
import server/backend { User }
import ../share/recent { recent_attempts }
import ./access
import ./attempt { Attempt, Outcome }
import ./counted
import ./habits { Skill, Total }
import ./state { State }
import ./suggestions { Suggestion }

// An attempt in a few figures. `fewest` is the shortest route's length, so it's withheld until the
// attempt has ended.
pub type Score = under_way | gave_up(moves: Int) | reached(moves: Int, fewest: Int)

// An exercise as a learner finds it. `best` is their best attempt that has ended.
pub data Offer { key id: Text, title: Text, instructions: Text, is_under_way: Bool, best: Score? }

pub type Standing = neglected | used | not_needed

// `skill` is the skill's label. It's sent as "jump", which is the name that open tabs expect.
pub data Habit { skill: Text, standing: Standing, taken: Int, missed: Int }

pub Habit is fields.Fields
pub Habit is Json { skill as "jump" }

pub data AttemptRow { number: Int, title: Text, started: Moment, score: Score }

pub AttemptRow is fields.Fields

// `suggestions` are for the neglected jumps, with the best for each first.
pub data Record { habits: List<Habit>, suggestions: List<Suggestion>, attempts: List<AttemptRow> }

export query my_record(user: User, db: State) -> Record { record_of(db, user, user.id) }

export query my_exercises(user: User, db: State) -> List<Offer> {
  access.published_exercises(db, user, (id, exercise) => {
    scores = access.attempts_at(db, user, user.id, id, (_, tried) => score_of(tried))
    Offer {
      id,
      title: exercise.content.title,
      instructions: exercise.content.instructions,
      is_under_way: scores.has(:under_way),
      best: best_of(scores),
    }
  })
}

pub fn record_of(db: State, user: User, learner_id: Str) -> Record {
  claim succeeds and every named in result.suggestions {
    any skill: Skill { suggestions.is_true(db, user, skill, named) }
  }

  attempts = access.attempts_by(db, user, learner_id, (number, tried) => {
    AttemptRow {
      number,
      title: tried.content.title,
      started: tried.started,
      score: score_of(tried),
    }
  })

  found = habits_of(db, user, learner_id)
  neglected = Skill.all.filter(skill => {
    found.any(habit => habit.skill == skill.label and habit.standing is :neglected)
  })

  Record {
    habits: found,
    suggestions: neglected.flat_map(skill => suggestions.for_skill(db, user, skill)),
    attempts,
  }
}

// An attempt that's under way is left out, since its misses would hint at the shortest route.
pub fn habits_of(db: State, user: User, learner_id: Str) -> List<Habit> {
  habits_from(counted.latest_outcomes(db, user, learner_id, recent_attempts))
}

fn habits_from(outcomes: [Outcome]) -> List<Habit> {
  spec tallies = outcomes.flat_map(outcome => outcome.tallies)
  claim result.size == Skill.all.size
  claim every i, skill in Skill.all {
    result[i].skill == skill.label
      and result[i].taken == habits.times_taken(tallies, skill)
      and result[i].missed == habits.times_missed(tallies, skill)
  }

  claim every habit in result {
    (habit.standing is :neglected) == (habit.missed > habit.taken)
  }

  habits.total(outcomes.flat_map(outcome => outcome.tallies)).map(total => Habit {
    skill: total.skill.label,
    standing: standing_of(total),
    taken: total.taken,
    missed: total.missed,
  })
}

fn standing_of(total: Total) -> Standing {
  if total.is_neglected() { return :neglected }
  if total.taken > 0 { :used } else { :not_needed }
}

pub fn score_of(tried: Attempt) -> Score {
  claim (result is :under_way) == (tried.outcome is none)
  claim match result {
    :under_way => true
    :gave_up(moves) => moves == tried.route.size and tried.outcome?.is_reached == false
    :reached(moves, fewest) => moves == tried.route.size
      and tried.outcome?.is_reached == true
      and tried.outcome?.fewest == fewest
  }

  outcome = tried.outcome else return :under_way
  if outcome.is_reached {
    :reached(tried.route.size, outcome.fewest)
  } else {
    :gave_up(tried.route.size)
  }
}

// The page may have been edited between attempts, so the best is the one with the fewest extra
// moves. If none reached the target, it's the latest that ended.
pub fn best_of(scores: [Score]) -> Score? {
  claim (result is none) == scores.all(score => score is :under_way)
  claim if result is some(best) { scores.has(best) and best is not :under_way }
  claim every score in scores {
    if score is :reached(moves, fewest) and moves - fewest < Int.max_value() {
      result is some(:reached(best_moves, best_fewest))
        and best_moves - best_fewest <= moves - fewest
    }
  }

  scores.filter(score => score is not :under_way).reversed().min_by(score => {
    if score is :reached(moves, fewest) { moves - fewest } else { Int.max_value() }
  })
}
