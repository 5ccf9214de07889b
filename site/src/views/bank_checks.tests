import test_tabs { BrowserTab, css, open_tab, wait }
import ../helpers {
  cards, clock_at, food, grid_lines, having_entered, now, open_envelopes, record, small_budget,
  steady_pay, todays_figures, type_in_cell,
}
import ../rules/bank

with test_tabs

fn check(tab: BrowserTab, button: Str, balance: Str) {
  tab.click(button)
  tab.type("Bank balance", balance)
  tab.click("Save")
}

// What's said of each finished month, from the latest back.
fn differences(tab: BrowserTab) -> List<Text> {
  tab.texts(css(".checks td :is(strong, .status, .muted)"))
}

test "missing money is taken last, and a forgotten receipt then explains it" {
  tab = open_envelopes(small_budget())
  expect differences(tab) == ["Not checked"]
  check(tab, "Check February 2027", "7,149.75")
  expect differences(tab) == ["Unexplained: $80.00 missing"]
  expect cards(tab).ends_with("Spending money $350.00")
  expect todays_figures(tab).ends_with(" $4,570.00 $7,949.75")
  tab.click("Spent")
  expect grid_lines(tab, 1)[0] == "All spending 1,770.25"
  tab.click("Left")
  expect grid_lines(tab, 1)[0] == "All your money 7,149.75"
  tab.click("Income and pay")
  expect steady_pay(tab) == "$2,485.00"

  tab.click("Envelopes")
  record(tab, "Food", "80", date: "2027-02-12")
  expect differences(tab) == ["Agrees"] and cards(tab).contains("Food $400.00")
  expect todays_figures(tab).ends_with(" $4,599.75 $7,949.75")
}

test "extra money goes to the reserve untaxed, until she records the income that it was" {
  tab = open_envelopes(small_budget())
  check(tab, "Check February 2027", "7,629.75")
  expect differences(tab) == ["Unexplained: $400.00 extra"]
  expect tab.has_text(
    css(".checks"),
    "Look for income that you haven't recorded, since that is taxed.",
  )
  expect todays_figures(tab) == "$1,929.75 $1,929.75 $300.00 $1,200.00 $5,000.00 $8,429.75"

  tab.click("Income and pay")
  type_in_cell(tab, "Received: Harbor", "Feb", "4,400")
  tab.click("Envelopes")
  expect differences(tab) == ["Agrees"]
  expect todays_figures(tab).ends_with(" $1,300.00 $4,900.00 $8,429.75")
}

test "a balance may be below zero, is saved, and is one Undo" {
  tab = open_envelopes(small_budget())
  check(tab, "Check February 2027", "-100")
  expect todays_figures(tab).ends_with(" $700.00")
  expect tab.texts(css(".alerts li"))[0]
    == "$650.00 of your tax and protected money isn't there, of which $500.00 is tax."
  check(tab, "Change February 2027", "0")
  expect todays_figures(tab).ends_with(" $800.00")
  tab.click("Undo")
  tab.reload()
  for button in ["Envelopes", "Change February 2027"] { tab.click(button) }
  expect tab.value("Bank balance") == "-100"
    and tab.is_visible("By your entries, you had $7,229.75.")
  tab.type("Bank balance", "lots")
  expect tab.is_disabled("Save")
}

test "a blank balance can't be saved at first, and later clears the one that she gave" {
  tab = open_envelopes(small_budget())
  tab.click("Check February 2027")
  expect tab.value("Bank balance") == "" and tab.is_disabled("Save")
  tab.type("Bank balance", "7,149.75")
  tab.click("Save")
  expect todays_figures(tab).ends_with(" $7,949.75")
  check(tab, "Change February 2027", "")
  expect differences(tab) == ["Not checked"] and todays_figures(tab).ends_with(" $8,029.75")
}

test "each balance stands whatever else she changes, and a month can't have one until it's over"
    with Clock = clock_at("2027-03-31T23:00:00Z") {
  set_time_limit(120s)
  tab = open_envelopes(small_budget())
  check(tab, "Check February 2027", "7,149.75")
  expect tab.texts(css(".checks tbody button")) == ["Change"]
  wait(61m)
  check(tab, "Check March 2027", "7,900")
  expect differences(tab) == ["Unexplained: $49.75 missing", "Unexplained: $80.00 missing"]
  expect todays_figures(tab).ends_with(" $7,900.00")

  tab.click("Settings")
  tab.type("Starting reserve", "4,000")
  tab.click("Save")
  expect differences(tab) == ["Unexplained: $49.75 missing", "Unexplained: $920.00 extra"]
  expect todays_figures(tab).ends_with(" $7,900.00")

  for button in ["Change February 2027", "Clear"] { tab.click(button) }
  expect differences(tab) == ["Unexplained: $870.25 extra", "Not checked"]
  expect todays_figures(tab).ends_with(" $7,900.00")
}

test "a balance that leaves a later month short doesn't raid an envelope that has since been sealed" {
  // January's leftover spending money just covers February's Food, until the bank takes it.
  var older = small_budget()
  older.books.start = now - 2
  older.books.edit_month(now - 1).unitemized = Map.of_pairs([(food, 1500_00)])
  tab = open_envelopes(older)
  tab.click("Protect Treats")
  expect cards(tab).contains("Treats $300.00")
  check(tab, "Check January 2027", "4,700")
  expect differences(tab) == ["Not checked", "Unexplained: $300.00 missing"]
  expect cards(tab).contains("Treats $300.00")
}

test "saving a balance that she hasn't edited keeps another tab's" {
  tab = open_envelopes(small_budget())
  check(tab, "Check February 2027", "7,149.75")
  tab.click("Change February 2027")
  other = open_tab("/")
  other.click("Envelopes")
  check(other, "Change February 2027", "7,229.75")
  tab.click("Save")
  expect differences(tab) == ["Agrees"]
}

test "she's told that an entry leaves her total alone, but not if it's moving from an unchecked month" {
  var checked = having_entered([(food, 5_00, "Jam")])
  bank.set_balance(edit checked.books, now, now - 1, 7149_75)
  tab = open_envelopes(checked)
  for (button, notes) in [("Spend from Food", 1), ("Edit Jam, Food, $5.00, Mar 1", 0)] {
    tab.click(button)
    expect tab.count(css("dialog p.muted")) == 0
    tab.type("Date", "2027-02-12")
    expect tab.count(css("dialog p.muted")) == notes
    tab.click("Cancel")
  }
}
