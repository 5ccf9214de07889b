// extra/data_table's grid, with what we work around in it. None of this is a rule of the budget's,
// and each part can go once the grid no longer needs it.
import fields
import extra/data_table
import extra/data_table/grid
import widgets/toasts
import ../rules/money

// The grid has no event for these, and only tells of them in its line of news. So this is the one
// place that goes by its wording, and month_grid.tests and envelope_grid.tests fail if that
// changes.
type News = changed_cells | dropped_text | other

fn kind_of(news: Str) -> News {
  if news.starts_with("Changed") { return :changed_cells }
  if news.ends_with("wasn't kept.") { :dropped_text } else { :other }
}

// `was_refused` is true if the cursor's last edit wasn't saved. `on.paste_several` comes just after
// the edit that such a paste made, which leaves out any unchanged cell and so may have only one.
pub view MendedGrid<T: fields.Fields + Owned + Copy>(
  table: data_table.table<T>,
  cursor: grid.cursor<T>,
  label: Str,
  was_refused: Bool,
  cell: view(T, Text),
  on.paste_several,
  ...div,
) {
  // The grid says that it has changed the cells of a paste, even if the budget has refused them.
  live has_false_news =
    was_refused and cursor.editing?.problem is none and kind_of(cursor.news) is :changed_cells

  // Its news is wiped as soon as another cell opens, as one does at a tap.
  task repeat_what_was_not_kept {
    restart on cursor.news

    if kind_of(cursor.news) is :dropped_text { toasts.show(cursor.news, kind: :warning) }
  }

  // A tap's mousedown comes after its pointerup, so the grid begins a drag that it never ends. The
  // next touch would carry that on to another cell, which drops what has been typed.
  fn stop_dragging_if_open() {
    if cursor.editing is not none { cursor.end_drag() }
  }

  // An open cell would run several together, so it's closed and the grid is given them.
  fn spread_if_several(given: TextEvent) {
    if not money.is_several_cells(given.text) { return }
    given.prevent_default()
    cursor.cancel()
    cursor.go_to(cursor.cell else return)
    cursor.paste(TextEvent { ..given, in_text_field: false })
    report_if_several(given)
  }

  // One amount counts as several if it's pasted over a block.
  fn report_if_several(paste: TextEvent) {
    block = cursor.block else return
    fills_block = block.top < block.bottom or block.left < block.right
    if fills_block or money.is_several_cells(paste.text) { on.paste_several() }
  }

  <grid.Grid
    ...
    table={table}
    cursor={cursor}
    label={label}
    cell={cell}
    class="mended"
    class.false-news={@has_false_news}
    on.pointerover={stop_dragging_if_open()}
    on.paste={
      if cursor.editing is none { report_if_several(event) } else { spread_if_several(event) }
    }
    // Text can also be dropped in a cell, or come from a phone keyboard's own clipboard.
    on.beforeinput={spread_if_several(event)}
  />
}
