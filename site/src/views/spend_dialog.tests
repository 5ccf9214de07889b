import test_tabs { css, open_tab }
import ../rules/envelopes { Envelope }
import ../rules/planning
import ../helpers {
  cards, food, grid_lines, having_spent, now, open_envelopes, record, small_budget, todays_figures,
  type_in_cell,
}

with test_tabs

test "overspending is shown before it's recorded, and adds to what was spent already" {
  tab = open_envelopes(having_spent(food, 29_75))
  tab.click("Spend from Food")
  tab.type("Amount", "1000")
  expect tab.texts(css(".effects li")) == [
    "Food $400.00 → $0.00",
    "Treats $100.00 → $0.00",
    "Spending money $400.00 → $0.00",
    "Reserve $4,600.00 → $4,500.00",
  ]
  tab.click("Record it")
  expect todays_figures(tab) == "$1,000.00 $1,000.00 $300.00 $1,200.00 $4,500.00 $7,000.00"
}

test "tax can be paid from its envelope, which leaves what's available alone" {
  tab = open_envelopes(small_budget())
  tab.click("Spend from Tax")
  tab.type("Amount", "1000")
  tab.press("enter")
  expect todays_figures(tab) == "$1,929.75 $1,929.75 $300.00 $200.00 $4,600.00 $7,029.75"
}

test "nothing is recorded without an amount, or after Escape" {
  tab = open_envelopes(small_budget())
  before = cards(tab)
  tab.click("Spend from Food")
  tab.type("Amount", "0")
  expect tab.is_disabled("Record it")
  tab.type("Amount", "20")
  tab.press("escape")
  expect cards(tab) == before and tab.count(css("dialog")) == 0
}

test "nothing is recorded if another tab has removed the envelope meanwhile" {
  tab = open_envelopes(small_budget())
  tab.click("Spend from Treats")
  tab.type("Amount", "20")

  other = open_tab("/")
  for button in ["Envelopes", "Edit Treats", "Remove"] { other.click(button) }
  tab.click("Record it")
  expect tab.is_visible("That envelope has been removed, so nothing was recorded.")
  expect todays_figures(other).ends_with(" $8,029.75")
}

test "a receipt from last month is previewed against today's balances, and keeps the seals" {
  tab = open_envelopes(small_budget())
  tab.click("Spent")
  type_in_cell(tab, "Treats", "Feb", "")
  for button in ["Protect Treats", "Spend from Food"] { tab.click(button) }
  expect tab.value("Date") == "2027-03-01"
  tab.type("Amount", "329.75")
  for (date, why) in [
    ("2027-01-31", "That date is before your budget began, in February 2027."),
    ("2027-03-02", "That date is after today."),
    ("", "Choose a date."),
  ] {
    tab.type("Date", date)
    expect tab.is_visible(why) and tab.is_disabled("Record it")
  }

  tab.type("Date", "2027-02-20")
  expect tab.texts(css(".effects li")) == [
    "Food $429.75 → $400.00",
    "Spending money $400.00 → $350.00",
    "Reserve $4,600.00 → $4,350.00",
  ]
  tab.click("Record it")
  expect cards(tab)
    .ends_with("Food $400.00 Insurance $300.00 Treats $200.00 Spending money $350.00")
  expect todays_figures(tab).ends_with(" $4,350.00 $7,800.00")
}

test "a date is refused in a month that didn't have the envelope" {
  var small = small_budget()
  planning.add_envelope(edit small, now, Envelope { id: 0, name: "Vet", goal: :monthly(0) })
  tab = open_envelopes(small)
  tab.click("Spend from Vet")
  tab.type("Amount", "5")
  tab.type("Date", "2027-02-28")
  expect tab.is_visible("That envelope isn't in your budget for February 2027.")
    and tab.is_disabled("Record it")
}

test "a refund isn't taxed, keeps its envelope from being removed, and first undoes overspending" {
  tab = open_envelopes(small_budget())
  tab.click("Spent")
  record(tab, "Treats", "-60")
  expect grid_lines(tab, 3)[5] == "Treats 100 -60 100" and cards(tab).contains("Treats $160.00")
  expect tab.texts(css(".news"))[4] == "Got $60.00 back"
  expect todays_figures(tab).ends_with(" $1,200.00 $4,600.00 $8,089.75")
  for button in ["Edit Treats", "Remove"] { tab.click(button) }
  expect tab.is_visible(
    "It has entries this month. Delete or move those first, or remove it next month."
  )
  tab.click("Cancel")

  record(tab, "Food", "600")
  expect cards(tab).ends_with("Spending money $229.75")
  record(tab, "Food", "-150")
  expect cards(tab).ends_with("Food $0.00 Insurance $300.00 Treats $160.00 Spending money $379.75")

  // The forecast spends March's own 100 from Treats, and leaves the refund there.
  tab.click("Left")
  expect grid_lines(tab, 3)[6] == "Treats - 160 60"
}

test "a refund to a bill lowers what it asks for, unless it takes back an early payment" {
  tab = open_envelopes(small_budget())
  record(tab, "Insurance", "-100")
  expect cards(tab).contains("Insurance $400.00")
  expect grid_lines(tab, 4)[4] == "Insurance 150 150 100 100"

  tab.click("Undo")
  record(tab, "Insurance", "150", date: "2027-02-10")
  record(tab, "Insurance", "-150")
  expect cards(tab).contains("Insurance $300.00")
  expect grid_lines(tab, 4)[4] == "Insurance 150 150 150 150"
}
