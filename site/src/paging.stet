import fields
import extra/data_table

const usual_page_size = data_table.Query {}.page_size

// A short table gets no paging buttons, which would only be more for a screen reader to get past.
pub view Paging<T: fields.Fields + Owned + Copy>(table: data_table.table<T>) {
  if table.records.size > usual_page_size { <data_table.Footer table={table}/> }
}
