// A table's buttons for paging, which a short one doesn't need.
import fields
import extra/data_table { Query }

pub view PageButtons<T: fields.Fields + Owned + Copy>(table: data_table.table<T>, label: Str) {
  if table.page_count > 1 or table.records.size > Query {}.page_size {
    <data_table.Footer table={table} label={label} style.margin-top="0.75rem"/>
  }
}
