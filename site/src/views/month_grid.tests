// Unless she cancels it, what she gives in a cell is saved there, or she's told that it wasn't.
import test_tabs { BrowserTab, becomes_true, css, wait }
import ../rules/budget { Budget }
import ../rules/lines { Subject, TypedCell }
import ../rules/money { Cents }
import ../helpers {
  cards, cell, cell_field, clock_at, food, grid_lines, harbor, now, nth_cell, open_and_type,
  open_on_phone, open_with, several_cells, small_budget, steady_pay, store, stored, todays_figures,
}

with test_tabs

const heading = css(".sheet:has(.month-grid) h2")

fn open_spent_on_phone() -> BrowserTab {
  tab = open_on_phone(small_budget())
  for button in ["Envelopes", "Spent"] { tab.tap(button) }
  tab
}

fn tap_and_type(tab: BrowserTab, target: Str, text: Str) {
  tab.tap(target)
  tab.type(cell_field, text)
}

fn scroll_from(tab: BrowserTab, target: Str) {
  tab.finger_down(target, 20.0, 15.0)
  tab.finger_move(target, 20.0, -25.0)
  tab.finger_up()
}

test "on a phone, a column can be filled in by tapping each cell in turn" {
  tab = open_spent_on_phone()
  for (line, typed) in [("Rent", "1000"), ("Food", "120"), ("Treats", "40")] {
    tap_and_type(tab, cell(tab, line, "Mar"), typed)
  }

  tab.press("enter")
  expect tab.texts(cell(tab, "All spending", "Mar")) == ["1,160"]

  figures = "$769.75 $769.75 $300.00 $1,200.00 $4,600.00 $6,869.75"
  expect todays_figures(tab) == figures
  tab.reload()
  expect todays_figures(tab) == figures
}

test "what's expected is kept when she taps what's received" {
  tab = open_on_phone(small_budget())
  tap_and_type(tab, cell(tab, "Expected: Harbor", "Mar"), "800")
  tab.tap(cell(tab, "Received: Harbor", "Mar"))
  expect steady_pay(tab) == "$2,050.00"
}

test "an amount is kept when she taps a total" {
  tab = open_spent_on_phone()
  tap_and_type(tab, cell(tab, "Food", "Mar"), "120")
  tab.tap(cell(tab, "All spending", "Mar"))
  expect cards(tab).contains("Food $309.75")
}

test "an amount outlasts scrolling with a finger" {
  tab = open_spent_on_phone()
  tap_and_type(tab, cell(tab, "Food", "Mar"), "120")
  scroll_from(tab, cell(tab, "Treats", "Mar"))
  tab.tap(css("h1"))
  expect cards(tab).contains("Food $309.75")
}

test "an amount that's typed on a keyboard outlasts scrolling, after a tap that a question has interrupted" {
  tab = open_on_phone(small_budget())
  tap_and_type(tab, cell(tab, "Received: Harbor", "Mar"), "1200")
  for target in [cell(tab, "Expected: Harbor", "Mar"), "None of these"] { tab.tap(target) }
  tab.press_in(css("[role=grid]"), "5")
  scroll_from(tab, cell(tab, "Received: Harbor", "Mar"))
  tab.tap(heading)
  expect tab.texts(cell(tab, "Expected", "Mar")) == ["5"]
}

test "a tap that opens another cell says that a mistyped amount wasn't kept" {
  tab = open_on_phone(small_budget())
  tap_and_type(tab, cell(tab, "Received: Harbor", "Mar"), "5.000")
  tab.tap(cell(tab, "Received: Harbor", "Feb"))
  expect tab.screen().contains("“5.000” wasn't kept.") and tab.is_disabled("Undo")
}

// Each kind of line that can be typed in, with the tabs that lead to it.
table Sheet | screen: Str      | side: Str? | line: Str          | subject: Subject {
  received  | "Income and pay" | none       | "Received: Harbor" | :received(harbor)
  expected  | "Income and pay" | none       | "Expected: Harbor" | :expected(harbor)
  filled    | "Envelopes"      | "Filled"   | "Food"             | :wanted(food)
  spent     | "Envelopes"      | "Spent"    | "Food"             | :spent(food)
}

fn show_sheet(tab: BrowserTab, sheet: Sheet) {
  tab.click(sheet.screen)
  if sheet.side is some(side) { tab.click(side) }
}

// The small budget, with this amount in the sheet's cell for March and nothing else changed.
fn having_typed(sheet: Sheet, amount: Cents) -> Budget {
  var small = small_budget()
  lines.save_cell(edit small, TypedCell { subject: sheet.subject, month: now, amount })
  small
}

test "wherever a finger goes next, an amount is saved in its own cell and no other" {
  set_time_limit(120s)
  (sheet, is_scrolling) = (each(Sheet.all), each(false, true))
  tab = open_on_phone(small_budget())
  show_sheet(tab, sheet)

  // The amount goes down each time, so that she isn't asked about a payment.
  var amount = 399_00
  own = cell(tab, sheet.line, "Mar")
  for line in 0..=tab.count(css(".month-grid tbody tr[aria-rowindex]")) {
    for column in [0, 2] {
      amount -= 1_00
      next = nth_cell(line, column)
      tap_and_type(tab, own, money.write(amount))
      if is_scrolling { scroll_from(tab, next) } else { tab.tap(next) }
      if is_scrolling or next == own { tab.tap(heading) }
      expect stored(tab) == having_typed(sheet, amount)
      if tab.count(css("dialog")) > 0 { tab.press("escape") }
    }
  }
}

test "however she goes on to another cell, she's told that a mistyped amount wasn't kept" {
  set_time_limit(120s)
  way = each("tap", "click", "double click")
  tab = open_on_phone(small_budget())
  for line in 1..=4 {
    typed = "{line}.000"
    tap_and_type(tab, cell(tab, "Received: Harbor", "Mar"), typed)
    match way {
      "tap" => tab.tap(nth_cell(line, 1))
      "click" => tab.click(nth_cell(line, 1))
      else => tab.double_click(nth_cell(line, 1))
    }

    expect tab.screen().contains("“{typed}” wasn't kept.") and stored(tab) == small_budget()
    wait(10s)
  }
}

fn with_fern() -> Budget {
  var small = small_budget()
  small.add_client("Fern")
  small
}

test "a column that's pasted into an open cell goes down the grid, and one Undo takes it back" {
  tab = open_on_phone(with_fern())
  april = cell(tab, "Expected: Harbor", "Apr")
  if each(true, false) { tab.tap(april) } else { tab.double_click(april) }
  tab.paste(cell_field, "450\r\n900\r\n")
  expect tab.count(cell_field) == 0
  expect grid_lines(tab, 3)[4..] == ["Harbor ! 4,400 2,000 450", "Fern - - 900"]
  expect steady_pay(tab) == "$3,006.25"
  tab.press("ctrl+z")
  expect stored(tab) == with_fern() and tab.is_disabled("Undo")
}

test "a row that's pasted into an open cell goes across the grid" {
  tab = open_with(with_fern())
  tab.double_click(cell(tab, "Expected: Harbor", "Apr"))
  tab.paste(cell_field, "450\t900")
  expect grid_lines(tab, 4)[4..] == ["Harbor ! 4,400 2,000 450 900", "Fern - - - -"]
}

test "an amount with a line break after it is one amount" {
  tab = open_with(with_fern())
  tab.double_click(cell(tab, "Expected: Harbor", "Apr"))
  tab.paste(cell_field, "450\r\n")
  tab.press("enter")
  expect grid_lines(tab, 3)[4..] == ["Harbor ! 4,400 2,000 450", "Fern - - -"]
  expect steady_pay(tab) == "$2,668.75"
}

test "an amount with a space between its thousands is one amount, whether it's typed or pasted" {
  tab = open_with(small_budget())
  tab.double_click(cell(tab, "Expected: Harbor", "Apr"))
  if each(true, false) { tab.type(cell_field, "1 200") } else { tab.paste(cell_field, "1 200") }
  tab.press("enter")
  expect tab.texts(cell(tab, "Expected: Harbor", "Apr")) == ["1,200"]
    and steady_pay(tab) == "$2,950.00"
}

// What's saved, what the grid says, and whether anything is left open.
fn outcome(tab: BrowserTab) -> (Budget, List<Text>, Int) {
  (stored(tab), tab.texts(css(".month-grid + *")), tab.count(css("dialog, .month-grid input")))
}

test "any row, column or block does the same in an open cell as in a closed one" {
  set_time_limit(120s)
  sheet = each(Sheet.all)
  tab = open_with(with_fern())
  show_sheet(tab, sheet)
  target = cell(tab, sheet.line, "Feb")
  for text in several_cells {
    tab.click(target)
    tab.paste(css("[role=grid]"), text)
    when_closed = outcome(tab)
    if tab.is_enabled("Undo") { tab.click("Undo") }

    // The cell is opened at the far corner of a block, and she has begun to type.
    for key in ["right", "shift+left", "7"] { tab.press_in(css("[role=grid]"), key) }
    tab.paste(cell_field, text)
    expect outcome(tab) == when_closed
    if tab.is_enabled("Undo") { tab.click("Undo") }
  }
}

fn expect_dropped(tab: BrowserTab, typed: Str) {
  expect tab.count(cell_field) == 0 and tab.screen().contains("“{typed}” wasn't kept.")
  expect stored(tab) == small_budget() and tab.is_disabled("Undo")
}

test "Later closes a Received cell that was refused, and says that it wasn't kept" {
  tab = open_with(small_budget())
  open_and_type(tab, cell(tab, "Received: Harbor", "Mar"), "5.000")
  tab.press("enter")
  tab.click("Later")
  expect_dropped(tab, "5.000")
}

test "Later closes a Spent cell with half a sum" {
  tab = open_with(small_budget())
  show_sheet(tab, :spent)
  open_and_type(tab, cell(tab, "Food", "Mar"), "120 +")
  tab.click("Later")
  expect_dropped(tab, "120 +")
}

test "Earlier closes a mistyped Expected cell" {
  tab = open_with(small_budget())
  tab.click("Later")
  open_and_type(tab, cell(tab, "Expected: Harbor", "Apr"), "9.000")
  tab.click("Earlier")
  expect_dropped(tab, "9.000")
}

test "Later saves a good amount in the month that she opened" {
  tab = open_with(small_budget())
  open_and_type(tab, cell(tab, "Received: Harbor", "Mar"), "5000")
  for button in ["Later", "None of these"] { tab.click(button) }
  expect todays_figures(tab).ends_with(" $12,229.75") and steady_pay(tab) == "$3,625.00"
}

// The small budget, begun so long ago that the grids can go both ways. They open at December.
fn older_budget() -> Budget {
  var older = small_budget()
  older.books.start = now - 6
  older
}

test "whichever button moves or hides the grid, an amount is saved in its own cell, and a slip is dropped aloud" {
  set_time_limit(120s)
  sheet = each(Sheet.all)
  tab = open_on_phone(older_budget())
  away: List<Text> = if sheet.side is none { ["Envelopes"] } else { ["Income and pay", "Left"] }
  for button in away + ["Earlier", "Later"] {
    for typed in ["3.000", "300"] {
      store(tab, older_budget())
      tab.reload()
      show_sheet(tab, sheet)
      tap_and_type(tab, cell(tab, sheet.line, "Mar"), typed)
      tab.tap(button)

      var expected = older_budget()
      amount = money.read(typed)
      if amount is some(it) {
        lines.save_cell(edit expected, TypedCell { subject: sheet.subject, month: now, amount: it })
      }

      expect tab.count(cell_field) == 0 and stored(tab) == expected
      expect tab.screen().contains("“{typed}” wasn't kept.") == (amount is none)
    }
  }
}

test "if the months move or the line goes without her asking, she's told that the cell wasn't kept"
    with Clock = clock_at("2027-03-31T23:50:00Z") {
  set_time_limit(120s)
  (cause, typed) = (each("new month", "other budget", "client removed"), each("3.000", "300"))
  var saved = small_budget()
  tab = open_with(saved)
  if cause == "new month" { tab.click("Later") }
  open_and_type(
    tab,
    cell(tab, "Expected: Harbor", if cause == "new month" { "May" } else { "Mar" }),
    typed,
  )
  match cause {
    "new month" => expect becomes_true(11m, () => tab.texts(nth_cell(0, 1)) == ["May ’27"])
    "other budget" => saved = older_budget()
    else => saved.remove_client(harbor)
  }

  store(tab, saved)
  expect tab.count(cell_field) == 0 and tab.screen().contains("“{typed}” wasn't kept.")
  expect stored(tab) == saved
}
