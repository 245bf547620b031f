// The tutors' list of exercises.
import extra/data_table
import widgets/toasts
import ../../src/exercises
import ./layout { Heading, Shell }
import ./paging { Paging }

view ExercisesScreen() at "/exercises" in Shell {
  live rows = await Server.exercises.list()
  live columns = [
    data_table.column("title", "Exercise", cell_class: "wrap"),
    data_table.column("is_published", "Status"),
    data_table.column("author", "Author"),
    data_table.column("items", "Items"),
  ]
  live table = data_table.table(@rows, row => row.id, @columns)

  <header>
    <Heading text="Exercises"/><a class="button primary" href="/exercises/new">"New exercise"</a>
  </header>
  <data_table.Table table={@table} label="Exercises" empty="There are no exercises yet.">
    view cell(row, field) {
      match field {
        "title" => <a href="/exercises/{row.id}">{row.title}</a>
        "is_published" if row.is_published => <span class="badge success">"Published"</span>
        "is_published" => <span class="badge">"Draft"</span>
        else => "{@table.cell_text(row, field)}"
      }
    }
  </data_table.Table>
  <Paging table={@table}/>
  if @rows.is_empty() {
    <div class="row centered">
      <button
        on.click={
          await Server.exercises.add_samples()
          toasts.show("The samples have been published.")
          Window.focus("heading")
        }
      >
        "Publish six sample exercises"
      </button>
    </div>
  }
}
