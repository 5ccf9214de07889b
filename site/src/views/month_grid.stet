// A spreadsheet with a column for each month, which serves for both income and envelopes.
import fields
import extra/data_table
import extra/data_table/grid
import widgets/toasts
import ../rules/lines { Cell, Line, TypedCell }
import ../rules/money
import ../rules/months { Month }
import ../state
import ./dialogs
import ./grid_cells { CellAmount, LineName, MarkKey, editor_for }
import ./grid_months { columns_from, scroll_to_this_month }
import ./grid_rows { Figure, NoMinus, Row, Sign, WithMinus, amount_in, column_of, row_of }

pub view MonthGrid(label: Str, shown: List<Line>, first: Month, is_signed: Bool = false) {
  // These differ in a type, which can't be chosen any other way.
  if is_signed {
    <TypedGrid sign={WithMinus {}} label={label} shown={shown} first={first}/>
  } else {
    <TypedGrid sign={NoMinus {}} label={label} shown={shown} first={first}/>
  }
}

view TypedGrid<S: Sign + Owned + Copy>(sign: S, label: Str, shown: List<Line>, first: Month) {
  var was_refused = false

  live columns = columns_from(first)
  live table =
    data_table.table(shown.map(line => row_of<S>(line)), row => row.id, @columns, is_paged: false)
  live cursor = grid.cursor(
    @table,
    can_edit: (row, field) => cell_at(shown, row, field).can_edit,
    on.edit: save(value),
    on.open: open(value),
  )

  task open_at_this_month {
    restart on state.now, state.saved.books.start

    await next_draw()
    scroll_to_this_month()
  }

  // An open cell goes by its column, so it's dropped when the months move, as it is when the grid
  // goes. A press on Earlier, Later or a tab has left the cell by then, which saves any amount.
  task drop_open_cell_with_its_months {
    restart on first

    if @cursor.editing is not none { @cursor.cancel() }
    on_exit(() => if @cursor.editing is some(dropped) {
      toasts.show("“{dropped.text}” wasn't kept.", kind: :warning)
    })

    await until false
  }

  // The grid says this in a line that's wiped as soon as another cell opens, as one does at a tap.
  task repeat_what_was_not_kept {
    restart on @cursor.news

    if @cursor.news.ends_with("wasn't kept.") { toasts.show(@cursor.news, kind: :warning) }
  }

  fn open(row: Row<Figure<S>>) {
    line = line_of(shown, row) else return
    if @cursor.cell?.column == 0 and editor_for(line.subject) is some(editor) {
      dialogs.open(editor)
    }
  }

  // A finger has no key to start typing with, so one tap opens the cell.
  fn edit_by_touch(click: PointerEvent) {
    if click.touch { _ = @cursor.begin() }
  }

  // A tap's mousedown comes after its pointerup, so the grid begins a drag that it never ends. The
  // next touch would carry that on to another cell, which drops what has been typed.
  fn stop_dragging_if_open() {
    if @cursor.editing is not none { @cursor.end_drag() }
  }

  fn save(edits: List<grid.Edit<Row<Figure<S>>>>) {
    cells = edits.flat_map(it => typed_cells_of(it, shown, first))
    outcome = state.save_cells(cells)
    @was_refused = outcome is :refused
    if outcome is :raised(rise) { dialogs.open(:payment(rise)) }
  }

  // An open cell would run several together, so it's closed and the grid is given them.
  fn spread_if_several(given: TextEvent) {
    if not money.is_several_cells(given.text) { return }
    given.prevent_default()
    @cursor.cancel()
    @cursor.go_to(@cursor.cell else return)
    @cursor.paste(TextEvent { ..given, in_text_field: false })
    ask_nothing_of_several(given)
  }

  // The grid leaves out a pasted cell that's unchanged, so `save` can take several for one. This
  // hears the paste just after it.
  fn ask_nothing_of_several(paste: TextEvent) {
    block = @cursor.block else return
    fills_block = block.top < block.bottom or block.left < block.right
    if fills_block or money.is_several_cells(paste.text) { dialogs.close() }
  }

  <MarkKey shown={shown}/>
  <grid.Grid
    table={@table}
    cursor={@cursor}
    label={label}
    class="month-grid pin-first"
    class.refused={
      @was_refused and @cursor.editing?.problem is none and @cursor.news.starts_with("Changed")
    }
    on.pointerover={stop_dragging_if_open()}
    on.paste={
      if @cursor.editing is none { ask_nothing_of_several(event) } else { spread_if_several(event) }
    }
    // Text can also be dropped in a cell, or come from a phone keyboard's own clipboard.
    on.beforeinput={spread_if_several(event)}
  >
    view cell(row, field) {
      line = line_of(shown, row) else return
      if column_of(field) is some(column) {
        <CellAmount
          cell={line.cells[column]}
          is_forecast={first + column > state.now}
          on.click={edit_by_touch(event)}
        />
      } else {
        <LineName line={line}/>
      }
    }
  </grid.Grid>
}

fn line_of<F>(shown: [Line], row: Row<F>) -> read Line? {
  shown.first_where(line => line.subject.key() == row.id)
}

fn cell_at<F>(shown: [Line], row: Row<F>, field: Str) -> Cell {
  line = line_of(shown, row) else return Cell {}
  line.cells[column_of(field) else return Cell {}]
}

fn typed_cells_of<F: fields.Fields + Owned>(
  change: grid.Edit<Row<F>>,
  shown: [Line],
  first: Month,
) -> List<TypedCell> {
  line = line_of(shown, change.after) else return []
  change.fields.filter_map(field => TypedCell {
    subject: line.subject,
    month: first + (try column_of(field)),
    amount: amount_in(change.after, field),
  })
}
