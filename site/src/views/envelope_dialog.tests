import test_tabs { BrowserTab, css, open_tab, wait }
import ../helpers {
  cards, clock_at, food, grid_lines, having_spent, open_envelopes, record, small_budget,
  todays_figures,
}

with test_tabs

test "a new yearly bill starts saving at once, out of spending money" {
  tab = open_envelopes(small_budget())
  tab.click("Add an envelope")
  tab.type("Name", "Laptop")
  tab.click("A yearly bill")
  tab.type("The whole bill", "1,000")
  tab.type("Due in", "August")
  tab.click("Save")
  expect cards(tab).ends_with("Treats $100.00 Laptop $166.67 Spending money $233.33")
}

test "a half-filled form can't be saved, and is forgotten on Cancel" {
  tab = open_envelopes(small_budget())
  tab.click("Add an envelope")
  tab.type("Name", "Laptop")
  expect tab.is_disabled("Save")
  tab.type("Each month", "some")
  expect tab.is_disabled("Save") and tab.is_visible("Type an amount, such as 1200 or 80 + 15.50.")
  tab.click("Cancel")
  tab.click("Add an envelope")
  expect tab.value("Name") == "" and tab.count(css(".envelope")) == 6
}

test "a new monthly amount begins this month, and keeps last month's leftover" {
  tab = open_envelopes(small_budget())
  tab.click("Edit Food")
  expect tab.value("Each month") == "400"
  tab.type("Each month", "450")
  tab.click("Save")
  expect cards(tab)
    .ends_with("Food $479.75 Insurance $300.00 Treats $100.00 Spending money $350.00")
}

test "saving a bill without touching it changes nothing" {
  tab = open_envelopes(small_budget())
  before = tab.screen()
  tab.click("Edit Insurance")
  tab.click("Save")
  expect tab.screen() == before
}

test "a removed envelope's savings go back to the reserve" {
  tab = open_envelopes(small_budget())
  tab.click("Edit Insurance")
  tab.click("Remove")
  expect todays_figures(tab) == "$2,079.75 $2,079.75 $0.00 $1,200.00 $4,750.00 $8,029.75"
}

test "the form says where a removed envelope's money goes" {
  tab = open_envelopes(small_budget())
  tab.click("Edit Food")
  expect tab.texts(css("dialog .muted")) == [
    "Changes begin this month. If you remove it, what it began the month with goes back to the reserve, and its share of this month's pay goes to the envelopes below it.",
  ]

  // Food began March with 29.75, and got 400.
  tab.click("Remove")
  expect tab.texts(css(".reserve dd")) == ["$4,629.75"]
    and cards(tab).ends_with("Spending money $800.00")
}

test "an envelope that has spending this month isn't removed" {
  tab = open_envelopes(having_spent(food, 5_00))
  tab.click("Edit Food")
  tab.click("Remove")
  expect tab.is_visible(
    "It has entries this month. Delete or move those first, or remove it next month."
  )
  tab.click("Cancel")
  expect cards(tab).contains("Food $424.75")
}

test "an envelope can be protected from its form" {
  tab = open_envelopes(having_spent(food, 5000_00))
  tab.click("Edit Treats")
  tab.click("Protect it from other envelopes' overspending")
  tab.click("Save")
  expect cards(tab).ends_with("Treats $100.00 Spending money $0.00")
}

test "an envelope can be protected from the start" {
  tab = open_envelopes(having_spent(food, 5000_00))
  tab.click("Add an envelope")
  tab.type("Name", "Vet")
  tab.type("Each month", "40")
  tab.click("Protect it from other envelopes' overspending")
  tab.click("Save")
  expect cards(tab).ends_with("Treats $0.00 Vet $40.00 Spending money $0.00")
}

test "renaming an envelope keeps the seal and the amount that another tab gave it meanwhile" {
  tab = open_envelopes(having_spent(food, 5000_00))
  tab.click("Edit Treats")
  tab.type("Name", "Sweets")

  other = open_tab("/")
  for button in ["Envelopes", "Protect Treats", "Edit Treats"] { other.click(button) }
  other.type("Each month", "120")
  other.click("Save")
  tab.click("Save")
  expect cards(tab).ends_with("Sweets $120.00 Spending money $0.00")
}

test "moving a bill's month keeps the amount that another tab gave it meanwhile" {
  tab = open_envelopes(small_budget())
  tab.click("Edit Insurance")
  tab.type("Due in", "June")

  other = open_tab("/")
  for button in ["Envelopes", "Edit Insurance"] { other.click(button) }
  other.type("The whole bill", "900")
  other.click("Save")
  tab.click("Save")
  expect tab.texts(css(".purpose"))[3] == "$900.00 due in June"
}

fn change_month(tab: BrowserTab, month: Str) {
  tab.click("Edit Insurance")
  tab.type("Due in", month)
  tab.click("Save")
}

test "a bill that's paid stays paid when its month is corrected" {
  tab = open_envelopes(small_budget())
  record(tab, "Insurance", "600", date: "2027-02-10")
  change_month(tab, "April")
  expect grid_lines(tab, 4)[4] == "Insurance 150 - - 50"
  expect cards(tab).ends_with("Spending money $500.00")
  expect todays_figures(tab).starts_with("$2,029.75 ")
  tab.click("Spent")
  expect grid_lines(tab, 3)[4] == "Insurance ▲ 600 - -"
}

test "a paid bill stays paid if its new month is five after the payment, but not six" {
  tab = open_envelopes(small_budget())
  record(tab, "Insurance", "600", date: "2027-02-10")
  change_month(tab, "July")
  expect grid_lines(tab, 7)[4] == "Insurance 150 - - - - - 50"
  change_month(tab, "August")
  expect grid_lines(tab, 7)[4] == "Insurance 150 100 100 100 100 100 100"
  expect todays_figures(tab).starts_with("$1,929.75 ")
}

test "a payment that was too early for a bill counts once the bill is brought forward"
    with Clock = clock_at("2027-03-31T23:58:00Z") {
  tab = open_envelopes(small_budget())
  change_month(tab, "December")
  record(tab, "Insurance", "600", date: "2027-03-01")
  wait(3m)
  expect grid_lines(tab, 3)[4] == "Insurance 150 45 66.67"
  change_month(tab, "May")
  expect grid_lines(tab, 5)[4] == "Insurance 150 45 - - 50"
  expect todays_figures(tab).starts_with("$3,629.75 ")
}
