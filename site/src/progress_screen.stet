// A learner's habits and attempts.
import extra/data_table
import widgets/relative_time { RelativeTime }
import ../../share/recent { recent_attempts }
import ../../share/words
import ../../src/progress { AttemptRow, Habit, Record }
import ../../src/suggestions { Suggestion }
import ./attempt_screen { start_practicing }
import ./layout { Heading, Shell }
import ./paging { Paging }
import ./score_badge { ScoreBadge }

view ProgressScreen() at "/progress" in Shell {
  live record = await Server.progress.my_record()

  <hgroup>
    <Heading text="Your progress"/>
    <p>"Only you and the tutors can see this."</p>
  </hgroup>
  <RecordSections record={@record}/>
}

// The neglected jumps, with the most missed first.
pub fn neglected(habits: [Habit]) -> List<Habit> {
  habits.filter(habit => habit.standing is :neglected).sorted_by(habit => -habit.missed)
}

// `learner_id` is none if the record is the user's own.
pub view RecordSections(record: Record, learner_id: Text? = none) {
  live to_practice = neglected(record.habits).map(habit => habit.skill)

  <section>
    <h2>"Jumps"</h2>
    if not @to_practice.is_empty() {
      <p class="alert warning">"Worth practicing: {words.listed(@to_practice)}."</p>
      <ul class="suggestions">
        for skill in @to_practice {
          <SuggestionLine
            skill={skill}
            suggested={record.suggestions.filter(it => it.skill == skill)}
            is_own={learner_id is none}
          />
        }
      </ul>
    }
    <ShortcutNote/>
    <HabitTable habits={record.habits}/>
  </section>
  <section>
    <h2>"Attempts"</h2>
    <AttemptTable rows={record.attempts} learner_id={learner_id}/>
  </section>
}

view SuggestionLine(skill: Str, suggested: [Suggestion], is_own: Bool) {
  <li>
    "{skill}: "
    if suggested.is_empty() { "no exercise to suggest" }
    for index, exercise in suggested key exercise.exercise_id {
      if index > 0 {
        if index + 1 < suggested.size { ", " } else { " and " }
      }
      if is_own {
        <button class="link" on.click={await start_practicing(exercise.exercise_id)}>
          {exercise.title}
        </button>
      } else {
        <a href="/exercises/{exercise.exercise_id}">{exercise.title}</a>
      }
      " ({exercise.figures.uses} of {words.move_count(exercise.figures.moves)})"
    }
    "."
  </li>
}

pub view ShortcutNote() {
  <p class="muted">
    "A jump is a shortcut where it gets to the target sooner than Next item or Previous item would. It's neglected if more of its shortcuts were missed than taken, in the last {recent_attempts} attempts to end that took or missed at least one shortcut."
  </p>
}

view HabitTable(habits: List<Habit>) {
  live columns = [
    data_table.column("skill", "Jump"),
    data_table.column("standing", "Habit"),
    data_table.column("taken", "Shortcuts taken"),
    data_table.column("missed", "Shortcuts missed"),
  ]
  live table = data_table.table(habits, habit => habit.skill, @columns)

  <data_table.Table table={@table} label="Jumps" class="habits">
    view cell(habit, field) {
      match (field, habit.standing) {
        ("standing", :neglected) => <span class="badge warning">"Neglected"</span>
        ("standing", :used) => <span class="badge success">"In use"</span>
        ("standing", :not_needed) => <span class="muted">"Not needed yet"</span>
        else => "{@table.cell_text(habit, field)}"
      }
    }
  </data_table.Table>
  <Paging table={@table}/>
}

view AttemptTable(rows: List<AttemptRow>, learner_id: Text?) {
  live columns = [
    data_table.column("title", "Exercise", cell_class: "wrap"),
    data_table.column("result", "Result", has_data: false),
    data_table.column("started", "Started"),
  ]
  live table = data_table.table(rows, row => "{row.number}", @columns)

  <data_table.Table
    table={@table}
    label="Attempts"
    class="attempts"
    empty="There are no attempts yet."
  >
    view cell(row, field) {
      match field {
        "title" if learner_id is some(id) => <a href="/learners/{id}/attempts/{row.number}">
          {row.title}
        </a>
        "title" => <a href="/attempts/{row.number}">{row.title}</a>
        "result" => <ScoreBadge score={row.score}/>
        else => <RelativeTime at={row.started} is_past={true}/>
      }
    }
  </data_table.Table>
  <Paging table={@table}/>
}
