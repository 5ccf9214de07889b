// The months that a grid has in view: their columns, and the ways of reaching others.
import browser
import icons { Icon }
import extra/data_table
import ../rules/lines
import ../rules/months { Month }
import ../show
import ../state
import ./grid_rows { field_of }

pub fn columns_from(first: Month) -> List<data_table.Column> {
  names = data_table.column("name", "", sortable: false, width: 150)
  [names] + List.filled_by(lines.width, column => month_column(column, first + column))
}

fn month_column(column: Size, month: Month) -> data_table.Column {
  data_table.column(
    field_of(column),
    "{show.short_month(month)} ’{(months.year(month) % 100).zero_pad(2)}",
    sortable: false,
    width: 84,
    numeric: true,
    cell_class: if month == state.now { "this-month" } else { none },
  )
}

// A phone only has room for a month or two. If this one isn't among the first, it's brought beside
// the names. The page itself stays where it is.
pub fn scroll_to_this_month() {
  box = document.query_selector(".month-grid") else return
  box.scroll_left = 0.0
  names = (box.query_selector("th") else return).get_bounding_client_rect()
  month = (box.query_selector("td.this-month") else return).get_bounding_client_rect()
  if month.right > box.get_bounding_client_rect().right {
    box.scroll_left = month.left - names.right
  }
}

// Takes the grids through the months.
pub view Pager() {
  <div class="pager">
    <button
      class="small"
      disabled={state.first_shown == state.saved.books.start}
      on.click={state.shift_months(-3)}
    >
      <Icon name={icons.chevron_left}/>"Earlier"
    </button>
    <button class="small" disabled={state.first_shown > state.now} on.click={state.shift_months(3)}>
      "Later"<Icon name={icons.chevron_right}/>
    </button>
  </div>
}
