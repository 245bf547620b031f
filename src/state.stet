// What the server saves, and the rules that it follows. Rows are held in memory, and each change is
// synced to a log on disk before the reply is sent.
import server/members
import server/private_rows { Private }
import server/saved_state
import server/store
import ../share/moves { Move }
import ../share/pretend_page { PretendPage }
import ../share/shortest
import ./attempt { Attempt, max_daily_attempts }
import ./habits { Skill }
import ./roles { Role }
import ./sound

// A form shows the message that follows each `where`.
pub type UserName = Text
  where not it.is_blank() and it.char_count() <= 100, "Enter a name of up to 100 characters."

pub type Title = Text
  where not it.is_blank() and it.char_count() <= 80, "Enter a title of up to 80 characters."

pub type Instructions = Text where it.char_count() <= 500, "Keep this to 500 characters."

// All that a tutor writes for one exercise.
pub data Content { title: Title, instructions: Instructions, page: PretendPage }

pub data Exercise { author_id: Text, content: Content, is_published: Bool = false }

// A skill that a published exercise trains, and how often its shortest route uses it. With this, a
// report needn't search every page.
pub data ExerciseIndexes { by_training: store.Index<(Int, Int)> }

pub ExerciseIndexes is store.Indexes<Text, Exercise> {
  fn add_keys(edit self, _id: Text, exercise: Exercise) {
    spec suggested = shortest.route(exercise.content.page)
    claim every key: (Int, Int) {
      @by_training.has(key)
        == ((old @by_training).has(key)
          or (exercise.is_published and is_key_among(Skill.all, suggested, key)))
    }

    if not exercise.is_published { return }
    route = shortest.route(exercise.content.page)
    for done, skill in Skill.all {
      invariant every key: (Int, Int) {
        @by_training.has(key)
          == ((old @by_training).has(key) or is_key_among(Skill.all[..done], route, key))
      }

      uses = habits.uses_in(route, skill)
      if uses > 0 { @by_training.add((Int(skill), uses)) }
    }
  }
}

spec fn is_key_among(skills: [Skill], route: [Move], key: (Int, Int)) -> Bool {
  key.1 > 0 and any skill in skills {
    key.0 == Int(skill) and key.1 == habits.times_used(route, skill)
  }
}

// A learner's id, and which of their attempts it is, from 1.
pub type AttemptKey = (Text, Int)

pub data AttemptIndexes {
  by_exercise: store.Index<(Text, Text)>,   // an exercise's id and a learner's
  under_way: store.Index<(Text, Text)>,     // the same, until it ends
  for_habits: store.Index<(Text, Moment)>,  // a learner's id and when it ended, if it counts
}

pub AttemptIndexes is store.Indexes<AttemptKey, Private<Attempt>> {
  fn add_keys(edit self, key: AttemptKey, stored: Private<Attempt>) {
    // The rule that a learner has one attempt under way rests on this.
    spec saved = stored.read_for_index(old @under_way)
    claim if saved.outcome is none { @under_way.has((saved.exercise_id, stored.owner)) }

    tried = stored.read_for_index(@by_exercise)
    @by_exercise.add((tried.exercise_id, stored.owner))
    match tried.outcome {
      none => @under_way.add((tried.exercise_id, stored.owner))
      some(outcome) => if outcome.met_shortcut() {
        @for_habits.add((key.0, outcome.ended else tried.started))
      }
    }
  }
}

pub type State {
  // By user id. Show these to others, and not email addresses.
  pub names: store.Table<Text, UserName> = store.Table(),
  // by id
  pub exercises: store.Table<Text, Exercise, store.InMemory, ExerciseIndexes> = store.Table(),
  pub attempts: store.Table<AttemptKey, Private<Attempt>, store.InMemory, AttemptIndexes> =
    store.Table(),
}

pub State is store.Tables

pub const database = saved_state.Database<State>.new()

// Users sign in with an email address that they've shown is theirs. Their session is in a cookie.
pub const store_options: saved_state.Options = saved_state.Options {
  members: members.Options {
    token_transport: :cookie,
    names: :confirmed_emails,
    // So that an admin who leaves can be removed by another.
    top_role: Role.admin.rank(),
  },
}

pub State is saved_state.Stored {
  keeps_members = true
  keeps_jobs = true
  staff_role = Role.tutor.rank()  // The lowest rank for an export that takes `Staff`.

  // This runs after every change, whichever mutation, job or sign-up made it. If a rule is broken,
  // nothing is saved. state.tests breaks each on purpose.
  fn rules(before: State, after: State, edit tx: saved_state.Tx) {
    // A new table won't compile until it's listed here, as a reminder to give it rules.
    State { names: _, exercises: _, attempts: _ } = after

    name_rules(before, after, edit tx)
    exercise_rules(before, after, edit tx)
    attempt_rules(before, after, edit tx)
    new_attempt_rules(before, after, edit tx)
    ended_attempt_rules(before, after, edit tx)

    // No mutation can break what `invariants` tests.
    if not tx.skips_proof {
      proved require if before.is_valid() { after.is_valid() }
    }
  }

  // These are true of all the saved rows, and a new release tests them before it starts.
  fn invariants(before: State, after: State, edit checks: saved_state.Checks) {
    all_true = after.attempts.all_changes(before.attempts, (_, _, new_row) => {
      stored = new_row else return true
      ends_truly(stored)
    })

    checks.guard_rule("an attempt stops at its target, and its outcome is true", all_true)
  }
}

// ## The rules for each change

fn name_rules(before: State, after: State, edit tx: saved_state.Tx) {
  only_own_name =
    after.names.all_changes(before.names, (member_id, _, _) => member_id == tx.user_id)
  tx.guard_rule(
    "only a tutor can set someone else's name",
    only_own_name or tx.role >= Role.tutor.rank(),
  )
}

fn exercise_rules(before: State, after: State, edit tx: saved_state.Tx) {
  by_tutor =
    after.exercises.all_changes(before.exercises, (_, _, _) => tx.role >= Role.tutor.rank())
  kept_by_tutor = tx.keeps_rule("only a tutor writes exercises", by_tutor)
  proved require kept_by_tutor

  by_author = after.exercises.all_old_rows(before.exercises, exercise => {
    exercise.author_id == tx.user_id or tx.role >= Role.admin.rank()
  })
    and after.exercises.all_new_values(before.exercises, it => it.author_id, id => id == tx.user_id)

  kept_by_author = tx.keeps_rule("only its author or an admin changes an exercise", by_author)
  proved require kept_by_author

  is_clear = after.exercises.all_changes(before.exercises, (_, _, new_row) => {
    saved = new_row else return true
    not saved.is_published or sound.has_clear_target(saved.content.page)
  })

  kept_is_clear =
    tx.keeps_rule("a target isn't published beside one that sounds the same", is_clear)
  proved require kept_is_clear
}

fn attempt_rules(before: State, after: State, edit tx: saved_state.Tx) {
  by_learner = after.attempts.all_changes(before.attempts, (key, _, new_row) => {
    key.0 == tx.user_id and new_row?.owner == tx.user_id
  })

  kept_by_learner =
    tx.keeps_rule("only its learner changes an attempt, and nobody removes one", by_learner)
  proved require kept_by_learner

  reader = private_rows.read_as(tx.user_id)
  in_order = after.attempts.all_changes(before.attempts, (_, old_row, new_row) => {
    later = new_row?.read(reader) else return false
    if old_row is none { return is_fresh_start(before, later, tx.role) }
    old_row?.read(reader) is some(earlier) and goes_on_from(earlier, later, tx.now)
  })

  kept_in_order =
    tx.keeps_rule("an attempt starts afresh, and grows a move at a time until it ends", in_order)
  proved require kept_in_order
}

fn is_fresh_start(db: State, started: Attempt, role: Int) -> Bool {
  exercise = db.exercises.get(started.exercise_id) else return false
  (exercise.is_published or role >= Role.tutor.rank())
    and started.content == exercise.content
    and started.route.is_empty()
    and started.outcome is none
}

fn goes_on_from(earlier: Attempt, later: Attempt, now: Moment) -> Bool {
  earlier.outcome is none
    and later.exercise_id == earlier.exercise_id
    and later.content == earlier.content
    and later.started == earlier.started
    and earlier.route.size <= later.route.size <= earlier.route.size + 1
    and later.route[..earlier.route.size] == earlier.route
    and (later.outcome is none or later.outcome?.ended == now)
}

fn new_attempt_rules(before: State, after: State, edit tx: saved_state.Tx) {
  reader = private_rows.read_as(tx.user_id)
  one_at_a_time = after.attempts.all_changes(before.attempts, (_, old_row, new_row) => {
    if old_row is not none { return true }
    started = new_row?.read(reader) else return false
    before.attempts.count_by(it => it.under_way, (started.exercise_id, tx.user_id)) == 0
  })

  kept_one_at_a_time =
    tx.keeps_rule("a learner has one attempt under way at each exercise", one_at_a_time)
  proved require kept_one_at_a_time

  // Attempts are numbered in order, so it's enough to look at the one that's a day's limit back.
  is_paced = after.attempts.all_changes(before.attempts, (key, old_row, new_row) => {
    if old_row is not none { return true }
    key.1 == before.attempts.count_under(tx.user_id) + 1
      and new_row?.read(reader)?.started == some(tx.now)
      and match before.attempts.get((tx.user_id, key.1 - max_daily_attempts))?.read(reader) {
        some(earlier) => earlier.started + 24h <= tx.now
        none => true
      }
  })

  kept_is_paced = tx.keeps_rule("nobody starts more than a day's attempts in 24 hours", is_paced)
  proved require kept_is_paced
}

fn ended_attempt_rules(before: State, after: State, edit tx: saved_state.Tx) {
  reader = private_rows.read_as(tx.user_id)

  // This isn't an invariant, so that old tallies can stay if the idea of a shortcut changes.
  is_tallied = after.attempts.all_changes(before.attempts, (_, _, new_row) => {
    later = new_row?.read(reader) else return false
    outcome = later.outcome else return true
    outcome.tallies == habits.of_route(later.content.page, later.route)
  })

  kept_is_tallied = tx.keeps_rule("an attempt's tallies are those of its route", is_tallied)
  proved require kept_is_tallied
}

// ## What is true of every saved row

spec fn State.is_valid(self) -> Bool {
  every key: AttemptKey {
    if @attempts.row(key) is some(stored) { ends_truly(stored) }
  }
}

fn ends_truly(stored: Private<Attempt>) -> Bool {
  stored.read(private_rows.read_as(stored.owner)) is some(saved)
    and saved.has_true_outcome()
    and not saved.overran_target()
}

pub proof fn new_state_is_valid() { claim State {}.is_valid() }
