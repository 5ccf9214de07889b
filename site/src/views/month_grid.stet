// A spreadsheet with a column for each month, which serves for both income and envelopes. These are
// our rules for it. What works around Stet's grid is in grid_workarounds.stet.
import fields
import extra/data_table
import extra/data_table/grid
import widgets/toasts
import ../rules/lines { Cell, Line, TypedCell }
import ../rules/months { Month }
import ../state
import ./dialogs
import ./grid_cells { CellAmount, LineName, MarkKey, editor_for }
import ./grid_months { columns_from, scroll_to_this_month }
import ./grid_rows { Figure, NoMinus, Row, Sign, WithMinus, amount_in, column_of, row_of }
import ./grid_workarounds { MendedGrid }
import ./payment_question

pub view MonthGrid(label: Str, shown: List<Line>, first: Month, is_signed: Bool = false) {
  // The two signs are different types, so one tag can't take either.
  if is_signed {
    <Spreadsheet sign={WithMinus {}} label={label} shown={shown} first={first}/>
  } else {
    <Spreadsheet sign={NoMinus {}} label={label} shown={shown} first={first}/>
  }
}

// `sign` is only there to give its type.
view Spreadsheet<S: Sign + Owned + Copy>(sign: S, label: Str, shown: List<Line>, first: Month) {
  var was_refused = false

  live columns = columns_from(first)
  live rows = shown.map(line => row_of<S>(line))
  live table = data_table.table(@rows, row => row.id, @columns, is_paged: false)
  live cursor = grid.cursor(
    @table,
    can_edit: (row, field) => cell_at(shown, row, field).can_edit,
    on.edit: save(value),
    on.open: open_editor(value),
  )

  task open_at_this_month {
    restart on state.now, state.saved.books.start

    await next_draw()
    scroll_to_this_month()
  }

  // An open cell goes by its column, so it's dropped when the months move, as it is when the grid
  // goes. A press on Earlier, Later or a tab has left the cell by then, which saves any amount.
  task drop_open_cell_with_its_months {
    restart on first

    if @cursor.editing is not none { @cursor.cancel() }
    on_exit(() => if @cursor.editing is some(dropped) {
      toasts.show("“{dropped.text}” wasn't kept.", kind: :warning)
    })

    await until false
  }

  fn save(edits: List<grid.Edit<Row<Figure<S>>>>) {
    outcome = state.save_cells(edits.flat_map(it => typed_cells_of(it, shown, first)))
    @was_refused = outcome is :refused
    if outcome is :raised(rise) { payment_question.ask_about(rise) }
  }

  // Enter on a name does what a click on it does.
  fn open_editor(row: Row<Figure<S>>) {
    line = line_of(shown, row) else return
    if @cursor.cell?.column == 0 and editor_for(line.subject) is some(editor) {
      dialogs.open(editor)
    }
  }

  // A finger has no key to start typing with, so one tap opens the cell.
  fn edit_by_touch(click: PointerEvent) {
    if click.touch { _ = @cursor.begin() }
  }

  <MarkKey shown={shown}/>
  <MendedGrid
    table={@table}
    cursor={@cursor}
    label={label}
    was_refused={@was_refused}
    class="month-grid pin-first"
    on.paste_several={payment_question.ask_nothing()}
  >
    view cell(row, field) {
      line = line_of(shown, row) else return
      if column_of(field) is some(column) {
        <CellAmount
          cell={line.cells[column]}
          is_forecast={first + column > state.now}
          on.click={edit_by_touch(event)}
        />
      } else {
        <LineName line={line}/>
      }
    }
  </MendedGrid>
}

fn line_of<F>(shown: [Line], row: Row<F>) -> read Line? {
  shown.first_where(line => line.subject.key() == row.id)
}

fn cell_at<F>(shown: [Line], row: Row<F>, field: Str) -> Cell {
  line = line_of(shown, row) else return Cell {}
  line.cells[column_of(field) else return Cell {}]
}

fn typed_cells_of<F: fields.Fields + Owned>(
  change: grid.Edit<Row<F>>,
  shown: [Line],
  first: Month,
) -> List<TypedCell> {
  line = line_of(shown, change.after) else return []
  change.fields.filter_map(field => TypedCell {
    subject: line.subject,
    month: first + (try column_of(field)),
    amount: amount_in(change.after, field),
  })
}
