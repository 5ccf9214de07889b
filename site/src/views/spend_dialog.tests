import test_tabs { css, open_tab }
import ../helpers { cards, food, having_spent, open_envelopes, small_budget, todays_figures }

with test_tabs

test "overspending is shown before it's recorded, and adds to what was spent already" {
  tab = open_envelopes(having_spent(food, 29_75))
  tab.click("Spend from Food")
  tab.type("Amount", "1000")
  expect tab.texts(css(".effects li")) == [
    "Food $400.00 → $0.00",
    "Treats $100.00 → $0.00",
    "Spending money $400.00 → $0.00",
    "Reserve $4,600.00 → $4,500.00",
  ]
  tab.click("Record it")
  expect todays_figures(tab) == "$1,000.00 $1,000.00 $300.00 $1,200.00 $4,500.00 $7,000.00"
}

test "tax can be paid from its envelope, which leaves what's available alone" {
  tab = open_envelopes(small_budget())
  tab.click("Spend from Tax")
  tab.type("Amount", "1000")
  tab.press("enter")
  expect todays_figures(tab) == "$1,929.75 $1,929.75 $300.00 $200.00 $4,600.00 $7,029.75"
}

test "nothing is recorded without an amount, or after Escape" {
  tab = open_envelopes(small_budget())
  before = cards(tab)
  tab.click("Spend from Food")
  tab.type("Amount", "0")
  expect tab.is_disabled("Record it")
  tab.type("Amount", "20")
  tab.press("escape")
  expect cards(tab) == before and tab.count(css("dialog")) == 0
}

test "nothing is recorded if another tab has removed the envelope meanwhile" {
  tab = open_envelopes(small_budget())
  tab.click("Spend from Treats")
  tab.type("Amount", "20")

  other = open_tab("/")
  for button in ["Envelopes", "Edit Treats", "Remove"] { other.click(button) }
  tab.click("Record it")
  expect tab.is_visible("That envelope has been removed, so nothing was recorded.")
  expect todays_figures(other).ends_with(" $8,029.75")
}
