// What a tutor sees of all the learners, of one learner, and of one route.
import extra/data_table
import ../../share/words
import ../../src/progress { Habit }
import ../../src/reports
import ./comparison { Comparison, headline }
import ./heard { Trail }
import ./layout { Heading, Shell }
import ./paging { Paging }
import ./progress_screen { RecordSections, ShortcutNote, neglected }

view LearnersScreen() at "/learners" in Shell {
  live rows = await Server.reports.learners()
  live columns = [
    data_table.column("name", "Learner", cell_class: "wrap"),
    data_table.column("neglected", "Neglected jumps", cell_class: "wrap", has_data: false),
    data_table.column("attempts", "Attempts"),
  ]
  live table = data_table.table(@rows, row => row.id, @columns, default_sort: "name")

  task live { await Server.follow_changes() }

  <header><Heading text="Learners"/><a class="button" href="/people">"Invite a learner"</a></header>
  if @rows.is_empty() {
    <p>"There are no learners yet. " <a href="/people">"Invite learners under People"</a> "."</p>
  } else {
    <ShortcutNote/>
    <data_table.Table table={@table} label="Learners">
      view cell(row, field) {
        match field {
          "name" => <a href="/learners/{row.id}">{row.name}</a>
          "neglected" => <NeglectedJumps habits={row.habits}/>
          else => "{@table.cell_text(row, field)}"
        }
      }
    </data_table.Table>
    <Paging table={@table}/>
  }
}

view NeglectedJumps(habits: [Habit]) {
  if habits.all(habit => habit.standing is :not_needed) {
    <span class="muted">"Too early to tell"</span>
  } else if neglected(habits).is_empty() {
    <span class="badge success">"None"</span>
  } else {
    <ul class="neglected">
      for habit in neglected(habits) key habit.skill {
        <li>
          <span class="badge warning">{habit.skill}</span>
          " missed {habit.missed} of {habit.missed + habit.taken}"
        </li>
      }
    </ul>
  }
}

view LearnerScreen(id: Text) at "/learners/{id}" in Shell {
  live learner = await Server.reports.learner(id)

  task live { await Server.follow_changes() }

  <Heading text="{@learner.name}'s progress"/>
  <RecordSections record={@learner.record} learner_id={id}/>
}

// A tutor can leave this open during a lesson, and watch each move come in.
view RouteScreen(id: Text, number: Int) at "/learners/{id}/attempts/{number}" in Shell {
  live found = await Server.reports.route(id, number)
  live attempt = @found.attempt

  task live { await Server.follow_changes() }

  <header>
    <hgroup>
      <Heading text="{@found.name}: {@attempt.title}"/>
      <p role="status">
        if @attempt.review is some(review) {
          {headline(review)}
        } else {
          "Under way, with {words.move_count(@attempt.trail.size)} so far."
        }
      </p>
    </hgroup>
    <a class="button" href="/learners/{id}">"{@found.name}'s progress"</a>
  </header>
  <p>"The target is {@attempt.target.named()}. {words.jumps_offered(@attempt.jumps)}"</p>
  if @attempt.review is some(review) {
    <Comparison review={review} trail={@attempt.trail} trail_title="{@found.name}'s route"/>
  } else {
    <section><h2>"{@found.name}'s route"</h2><Trail trail={@attempt.trail}/></section>
  }
}
