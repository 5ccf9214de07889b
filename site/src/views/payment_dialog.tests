// She types a payment under Received that was expected in another month.
import test_tabs { BrowserTab, css, in_row, open_tab }
import ../rules/budget { Budget }
import ../rules/money
import ../helpers {
  cell, cell_field, grid_lines, harbor, now, open_and_type, open_on_touch_screen, open_with,
  small_budget, steady_pay, store, stored, todays_figures, type_in_cell,
}

with test_tabs

const february = "February 2027, $400.00 outstanding"
const june = "June 2027, $12,000.00 outstanding"

fn offered(tab: BrowserTab) -> List<Text> { tab.texts(css("dialog button")) }

fn waiting(tab: BrowserTab) -> List<Text> { tab.texts(css(".awaited li strong")) }

fn expected(tab: BrowserTab) -> Text { grid_lines(tab, 5)[2] }

test "a payment that comes early is counted once, and one Undo takes back the amount and the choice" {
  tab = open_with(small_budget())
  type_in_cell(tab, "Received: Harbor", "Mar", "12,800")
  expect offered(tab) == [february, june, "None of these"]
  tab.click(june)
  expect expected(tab) == "Expected 4,400 14,000 - - -" and waiting(tab) == ["$400.00", "$1,200.00"]
  expect steady_pay(tab) == "$3,500.00" and tab.texts(css(".limit mark")) == ["July 2027"]
  expect todays_figures(tab).ends_with(" $20,029.75")

  tab.click("Undo")
  expect grid_lines(tab, 2)[0] == "Received 4,000 800"
  expect expected(tab) == "Expected 4,400 2,000 - - 12,000" and steady_pay(tab) == "$2,500.00"
  expect tab.is_disabled("Undo")
  tab.click("Redo")
  expect steady_pay(tab) == "$3,500.00" and offered(tab).is_empty()
}

test "a part of a payment leaves the rest expected" {
  tab = open_with(small_budget())
  type_in_cell(tab, "Received: Harbor", "Mar", "5,800")
  tab.click(june)
  expect expected(tab) == "Expected 4,400 7,000 - - 7,000" and steady_pay(tab) == "$3,500.00"
}

test "a late payment that she types in is no longer waited for" {
  tab = open_with(small_budget())
  type_in_cell(tab, "Received: Harbor", "Mar", "1,200")
  expect offered(tab) == [february, "None of these"]
  tab.click(february)
  expect waiting(tab) == ["$1,200.00"] and steady_pay(tab) == "$2,650.00"
  expect todays_figures(tab).ends_with(" $8,429.75")

  type_in_cell(tab, "Received: Harbor", "Mar", "2,400")
  expect offered(tab).is_empty() and waiting(tab).is_empty()
}

// All that Harbor has paid, and all that they still owe.
fn paid_and_owed(saved: Budget) -> Int {
  List
    .filled_by(14, at => now - 1 + at)
    .sum(month => saved.received(month, harbor) + saved.still_expected(month, harbor))
}

test "whichever payment comes, in whichever month, it's counted once and naming it leaves today alone" {
  set_time_limit(120s)
  (typed_in, due, name) = each(
    (now - 1, now, "March"),
    (now - 1, now + 3, "June"),
    (now, now - 1, "February"),
    (now, now + 3, "June"),
  )
  small = small_budget()
  paid = small.still_expected(due, harbor) + each(0, small.still_expected(typed_in, harbor))
  tab = open_with(small)
  typed = money.write(small.received(typed_in, harbor) + paid)
  type_in_cell(tab, "Received: Harbor", if typed_in == now { "Mar" } else { "Feb" }, typed)
  today = todays_figures(tab)
  if not offered(tab).is_empty() {
    tab.click(offered(tab).first_where(it => it.starts_with(name)) else name)
  }

  saved = stored(tab)
  expect saved.still_expected(due, harbor) == 0 and paid_and_owed(saved) == paid_and_owed(small)
  expect todays_figures(tab) == today
}

test "pasting several Received cells doesn't ask which payment it was, even if only one changes" {
  (first, text) = each(("Feb", "4100\t12800"), ("Feb", "4000\t12800"), ("Mar", "12800\t50"))
  tab = open_with(small_budget())
  tab.click(cell(tab, "Received: Harbor", first))
  tab.paste(css("[role=grid]"), text)
  expect offered(tab).is_empty() and tab.texts(cell(tab, "Received: Harbor", "Mar")) == ["12,800"]
}

test "pasting one amount over several Received cells doesn't ask which payment it was" {
  tab = open_with(small_budget())
  tab.click(cell(tab, "Received: Harbor", "Feb"))
  tab.press("shift+right")
  tab.paste(css("[role=grid]"), "4000")
  expect offered(tab).is_empty() and grid_lines(tab, 2)[0] == "Received 4,000 4,000"
  expect tab.is_focused(css("[role=grid]"))
}

test "pasting one Received cell asks which payment it was" {
  tab = open_with(small_budget())
  tab.click(cell(tab, "Received: Harbor", "Mar"))
  tab.paste(css("[role=grid]"), "12800\r\n")
  expect offered(tab) == [february, june, "None of these"]
}

test "pasting one amount into an open cell asks which payment it was, once she presses Enter" {
  tab = open_with(small_budget())
  tab.double_click(cell(tab, "Received: Harbor", "Mar"))
  tab.press("ctrl+a")
  tab.paste(cell_field, "12800\r\n")
  tab.press("enter")
  expect offered(tab) == [february, june, "None of these"]
}

test "the amount is kept and Expected is left alone, if she chooses none or dismisses the question" {
  way = each("click", "escape", "enter", "reload")
  tab = open_with(small_budget())
  type_in_cell(tab, "Received: Harbor", "Mar", "5,800")
  match way {
    "click" => tab.click("None of these")
    "reload" => tab.reload()
    else => tab.press(way)
  }

  expect offered(tab).is_empty() and expected(tab) == "Expected 4,400 2,000 - - 12,000"
  expect steady_pay(tab) == "$3,925.00" and tab.texts(css(".limit mark")) == ["May 2027"]
}

test "lowering or clearing what was received asks nothing, and nor does raising what's expected" {
  tab = open_with(small_budget())
  for (line, month, typed) in [
    ("Received: Harbor", "Mar", "700"),
    ("Received: Harbor", "Feb", ""),
    ("Expected: Harbor", "Mar", "9000"),
  ] {
    type_in_cell(tab, line, month, typed)
    expect offered(tab).is_empty()
  }
}

test "on a touch screen, tapping another cell keeps the amount and asks which payment it was" {
  tab = open_on_touch_screen(saved: small_budget())
  tab.tap(cell(tab, "Received: Harbor", "Mar"))
  tab.type(cell_field, "1200")
  tab.tap(cell(tab, "Received: Harbor", "Feb"))
  tab.tap(february)
  expect waiting(tab) == ["$1,200.00"]
}

test "a payment that another tab has put off meanwhile is offered in its new month" {
  tab = open_with(small_budget())
  type_in_cell(tab, "Received: Harbor", "Mar", "2,400")
  other = open_tab("/")
  other.click(in_row("$400.00 from Harbor", "Expect in April"))
  expect offered(tab) == ["April 2027, $400.00 outstanding", june, "None of these"]
}

test "no payment is moved if another tab has changed the amount meanwhile" {
  tab = open_with(small_budget())
  type_in_cell(tab, "Received: Harbor", "Mar", "12,800")
  store(tab, small_budget(), is_heard: false)
  tab.click(june)
  expect tab.is_visible("That amount has been changed in another tab, so no payment was moved.")
  tab.reload()
  expect expected(tab) == "Expected 4,400 2,000 - - 12,000"
}

test "the rise is counted from what's saved, even if this tab hasn't heard of it yet" {
  tab = open_with(small_budget())
  var newer = small_budget()
  newer.set_received(now, harbor, 1100_00)
  store(tab, newer, is_heard: false)
  type_in_cell(tab, "Received: Harbor", "Mar", "1,200")
  tab.click(february)
  expect waiting(tab) == ["$300.00", "$900.00"]
}

test "she's asked which payment it was if she leaves the cell by Tab, or by that payment's own button" {
  is_by_key = each(true, false)
  tab = open_with(small_budget())
  open_and_type(tab, cell(tab, "Received: Harbor", "Mar"), "1200")
  if is_by_key { tab.press("tab") } else { tab.click(in_row("$400.00 from Harbor", "It arrived")) }
  tab.click(february)
  expect waiting(tab) == ["$1,200.00"] and todays_figures(tab).ends_with(" $8,429.75")
}
