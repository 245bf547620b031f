// How each learner has done at one exercise.
import extra/data_table
import ../../src/reports { ResultRow }
import ./paging { Paging }
import ./score_badge { ScoreBadge }

pub view ResultsTable(rows: List<ResultRow>) {
  live columns = [
    data_table.column("name", "Learner", cell_class: "wrap"),
    data_table.column("first_try", "First try", has_data: false),
    data_table.column("best_try", "Best", has_data: false),
    data_table.column("tries", "Tries"),
  ]
  live table = data_table.table(rows, row => row.learner_id, @columns, default_sort: "name")

  <data_table.Table table={@table} label="Results">
    view cell(row, field) {
      match field {
        "name" => <a
          href="/learners/{row.learner_id}/attempts/{row.first_number}"
          aria-label="{row.name}'s first try"
        >
          {row.name}
        </a>
        "first_try" => <ScoreBadge score={row.first}/>
        "best_try" => <ScoreBadge score={row.best else row.first}/>
        else => "{@table.cell_text(row, field)}"
      }
    }
  </data_table.Table>
  <Paging table={@table}/>
}
