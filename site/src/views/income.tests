import test_tabs { css, in_row, open_tab }
import ../helpers {
  cell, cell_field, grid_lines, harbor, name_button, now, nth_cell, open_on_touch_screen, open_with,
  small_budget, steady_pay, todays_figures, type_in_cell,
}

with test_tabs

test "the grid shows what's received and expected, and marks what's late" {
  tab = open_with(small_budget())
  expect grid_lines(tab, 5) == [
    "Received 4,000 800 - - -",
    "Harbor 4,000 800 - - -",
    "Expected 4,400 2,000 - - 12,000",
    "Harbor ! 4,400 2,000 - - 12,000",
  ]
  expect tab.texts(css(".key span")) == ["! Late, in full or in part"]
}

test "expected income raises the steady pay, and changes nothing today" {
  tab = open_with(small_budget())
  before = todays_figures(tab)
  type_in_cell(tab, "Expected: Harbor", "Mar", "$2,400")
  type_in_cell(tab, "Expected: Harbor", "Apr", "1000 + 200")
  expect steady_pay(tab) == "$3,100.00"
  expect todays_figures(tab) == before
}

test "income that arrives goes to tax and the reserve, and isn't counted twice" {
  tab = open_with(small_budget())
  type_in_cell(tab, "Received: Harbor", "Mar", "2000")
  tab.reload()
  expect todays_figures(tab) == "$1,929.75 $1,929.75 $300.00 $1,500.00 $5,500.00 $9,229.75"
  expect steady_pay(tab) == "$2,500.00"
  expect tab.texts(css("td [data-mark=arrived]")) == ["✓ 2,000"]
}

test "nothing can be received in a month that hasn't begun" {
  tab = open_with(small_budget())
  tab.double_click(cell(tab, "Received: Harbor", "Apr"))
  expect tab.count(cell_field) == 0
  tab.paste(css("[role=grid]"), "900")
  expect grid_lines(tab, 3)[1] == "Harbor 4,000 800 -"
}

test "text that isn't an amount is refused with a reason, and Escape leaves the cell as it was" {
  tab = open_with(small_budget())
  type_in_cell(tab, "Received: Harbor", "Mar", "-50")
  expect tab.is_visible("Mar ’27: must be an amount, such as 1200 or 80 + 15.50")
  tab.press("escape")
  expect grid_lines(tab, 2)[1] == "Harbor 4,000 800"
}

test "a row can be pasted from a spreadsheet, and Delete clears a cell" {
  tab = open_with(small_budget())
  tab.click(cell(tab, "Expected: Harbor", "Apr"))
  tab.paste(css("[role=grid]"), "1,500.50\t700")
  tab.click(cell(tab, "Expected: Harbor", "Jun"))
  tab.press("delete")
  expect grid_lines(tab, 5)[3] == "Harbor ! 4,400 2,000 1,500.50 700 -"
}

test "cells that are copied can be pasted again, blanks included" {
  tab = open_with(small_budget())
  tab.click(cell(tab, "Expected: Harbor", "Feb"))
  for key in ["shift+right", "shift+right", "ctrl+c"] { tab.press(key) }
  expect tab.copied() == "4400\t2000\t\r\n"
  tab.click(cell(tab, "Expected: Harbor", "Apr"))
  tab.paste(css("[role=grid]"), tab.copied() else "")
  expect grid_lines(tab, 5)[3] == "Harbor ! 4,400 2,000 4,400 2,000 -"
}

test "typing goes to the month that's shown after moving to later ones" {
  tab = open_with(small_budget())
  expect tab.is_disabled("Earlier")
  tab.click("Later")
  expect tab.is_disabled("Later") and tab.texts(nth_cell(0, 12)) == ["Mar ’28"]
  type_in_cell(tab, "Expected: Harbor", "Apr", "75")
  tab.click("Earlier")
  expect grid_lines(tab, 3)[3] == "Harbor ! 4,400 2,000 75"
}

test "a late payment is counted once it arrives, and a double click doesn't take the next too" {
  tab = open_with(small_budget())
  expect tab.texts(css(".awaited li span:first-child"))
    == ["$400.00 from Harbor", "$1,200.00 from Harbor"]
  tab.double_click(in_row("$400.00 from Harbor", "It arrived"))
  expect tab.texts(css(".awaited li span:first-child")) == ["$1,200.00 from Harbor"]
  expect todays_figures(tab) == "$1,929.75 $1,929.75 $300.00 $1,300.00 $4,900.00 $8,429.75"
  expect steady_pay(tab) == "$2,650.00"
}

test "a payment that's put off is counted on again, but can't be spent" {
  tab = open_with(small_budget())
  before = todays_figures(tab)
  tab.click(in_row("$400.00 from Harbor", "Expect in April"))
  expect grid_lines(tab, 3)[3] == "Harbor ✓ 4,000 2,000 400"
  expect steady_pay(tab) == "$2,650.00" and todays_figures(tab) == before
}

test "a payment that's months late arrives in this month, or is put off to the next" {
  var older = small_budget()
  older.books.start = now - 3
  older.set_expected(now - 3, harbor, 70_00)
  tab = open_with(older)
  tab.click(in_row("$70.00 from Harbor", "Expect in April"))
  expect grid_lines(tab, 5)[3] == "Harbor - - ! 4,400 2,000 70"
  tab.click("Undo")
  tab.click(in_row("$70.00 from Harbor", "It arrived"))
  expect grid_lines(tab, 4)[1] == "Harbor - - 4,000 870"
}

test "a new client needs a name, and gets lines of their own" {
  tab = open_with(small_budget())
  tab.click("Add a client")
  tab.type("Name", "  ")
  expect tab.is_disabled("Save")
  tab.type("Name", " Finch ")
  tab.click("Save")
  type_in_cell(tab, "Received: Finch", "Mar", "50")
  expect grid_lines(tab, 2)[..3] == ["Received 4,000 850", "Harbor 4,000 800", "Finch - 50"]
}

test "a client can be renamed, and removing them keeps what they paid" {
  tab = open_with(small_budget())
  before = todays_figures(tab)
  tab.click(name_button(tab, "Received: Harbor"))
  tab.type("Name", "Haven")
  tab.click("Save")
  tab.click(name_button(tab, "Received: Haven"))
  tab.click("Remove")
  expect grid_lines(tab, 2) == ["Received 4,000 800", "Haven 4,000 800", "Expected - -"]
  expect todays_figures(tab) == before and steady_pay(tab) == "$1,025.00"
}

test "saving a client's form untouched keeps the name that another tab gave them meanwhile" {
  tab = open_with(small_budget())
  tab.click(name_button(tab, "Received: Harbor"))

  other = open_tab("/")
  other.click(name_button(other, "Received: Harbor"))
  other.type("Name", "Haven")
  other.click("Save")
  tab.click("Save")
  expect grid_lines(tab, 1)[1] == "Haven 4,000"
}

test "on a touch screen, one tap opens a cell" {
  tab = open_on_touch_screen()
  january = cell(tab, "Received: Harbor Books", "Jan")
  tab.tap(january)
  tab.type(cell_field, "75")
  tab.press("enter")
  expect tab.texts(january) == ["75"]
}
