// Unless she cancels it, what she gives in a cell is saved there, or she's told that it wasn't.
import test_tabs { BrowserTab, css }
import ../helpers { cards, cell, open_on_phone, small_budget, steady_pay, todays_figures }

with test_tabs

const field = css(".month-grid input")

fn open_spent_on_phone() -> BrowserTab {
  tab = open_on_phone(small_budget())
  for button in ["Envelopes", "Spent"] { tab.tap(button) }
  tab
}

fn tap_and_type(tab: BrowserTab, target: Str, text: Str) {
  tab.tap(target)
  tab.type(field, text)
}

fn scroll_from(tab: BrowserTab, target: Str) {
  tab.finger_down(target, 20.0, 15.0)
  tab.finger_move(target, 20.0, -25.0)
  tab.finger_up()
}

test "on a phone, a column can be filled in by tapping each cell in turn" {
  tab = open_spent_on_phone()
  for (line, typed) in [(3, "1000"), (4, "120"), (6, "40")] {
    tap_and_type(tab, cell(line, 2), typed)
  }

  tab.press("enter")
  expect tab.texts(cell(1, 2)) == ["1,160"]

  figures = "$769.75 $769.75 $300.00 $1,200.00 $4,600.00 $6,869.75"
  expect todays_figures(tab) == figures
  tab.reload()
  expect todays_figures(tab) == figures
}

test "what's expected is kept when she taps what's received" {
  tab = open_on_phone(small_budget())
  tap_and_type(tab, cell(4, 2), "800")
  tab.tap(cell(2, 2))
  expect steady_pay(tab) == "$2,050.00"
}

test "an amount is kept when she taps a total" {
  tab = open_spent_on_phone()
  tap_and_type(tab, cell(4, 2), "120")
  tab.tap(cell(1, 2))
  expect cards(tab).contains("Food $309.75")
}

test "an amount outlasts scrolling with a finger" {
  tab = open_spent_on_phone()
  tap_and_type(tab, cell(4, 2), "120")
  scroll_from(tab, cell(6, 2))
  tab.tap(css("h1"))
  expect cards(tab).contains("Food $309.75")
}

test "a tap that opens another cell says that a mistyped amount wasn't kept" {
  tab = open_on_phone(small_budget())
  tap_and_type(tab, cell(2, 2), "5.000")
  tab.tap(cell(2, 1))
  expect tab.screen().contains("“5.000” wasn't kept.") and tab.is_disabled("Undo")
}
