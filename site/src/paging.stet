import fields
import extra/data_table

// Goes below every table. One that fits on a page opens with no paging buttons, which would only be
// more for a screen reader to get past.
pub view Paging<T: fields.Fields + Owned + Copy>(table: data_table.table<T>) {
  // Choosing a size that fits every row mustn't take away the field that has the focus.
  var is_size_chosen = false

  if table.page_count > 1 or @is_size_chosen {
    <data_table.Footer table={table} on.change={@is_size_chosen = true}/>
  }
}
