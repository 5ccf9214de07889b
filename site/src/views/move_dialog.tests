import test_tabs { css, open_tab }
import ../helpers {
  cards, food, grid_lines, having_spent, move_money, open_envelopes, propose_move, record,
  small_budget, steady_pay, store, todays_figures, type_in_cell,
}

with test_tabs

test "a move does what its preview showed, and isn't pay or spending" {
  tab = open_envelopes(small_budget())
  (figures, filled) = (todays_figures(tab), grid_lines(tab, 2))
  tab.click("Spent")
  spent = grid_lines(tab, 2)

  propose_move(tab, "60", "Treats", "Food")
  expect tab.texts(css(".effects li")) == ["Food $429.75 → $489.75", "Treats $100.00 → $40.00"]
  expect tab.texts(css("dialog .pair small")) == ["Holds $100.00", "Holds $429.75"]
  tab.click("Move it")
  expect cards(tab).ends_with("Food $489.75 Insurance $300.00 Treats $40.00 Spending money $400.00")
  expect todays_figures(tab) == figures and grid_lines(tab, 2) == spent
  tab.click("Filled")
  expect grid_lines(tab, 2) == filled
  tab.click("Income and pay")
  expect steady_pay(tab) == "$2,500.00"
  tab.click("Undo")
  tab.click("Envelopes")
  expect cards(tab).contains("Treats $100.00") and tab.is_disabled("Undo")
}

test "a move that can't be made is refused with its reason, and changes nothing" {
  set_time_limit(120s)
  tab = open_envelopes(small_budget())
  before = cards(tab)
  for (amount, from, to, why) in [
    ("0", "Treats", "Food", "The amount has to be more than zero."),
    ("5", "Food", "Food", "Choose two different places."),
    ("5", "Reserve", "Reserve", "Choose two different places."),
    ("100.01", "Treats", "Food", "That's more than Treats holds today, which is $100.00."),
    (
      "4,600.01",
      "Reserve",
      "Food",
      "That's more than the reserve holds today, which is $4,600.00.",
    ),
    ("5", "Tax", "Food", "Money can't be moved out of Tax, which is only for paying tax."),
    ("-5", "Treats", "Food", "Type an amount, such as 1200 or 80 + 15.50."),
  ] {
    propose_move(tab, amount, from, to)
    expect tab.texts(css("dialog .alert, dialog .field-error")) == [why]
      and tab.is_disabled("Move it")
    tab.press_in("Amount", "enter")
    tab.click("Cancel")
  }

  expect cards(tab) == before and tab.is_disabled("Undo")
}

test "a leftover that's given back to the reserve raises the steady pay" {
  tab = open_envelopes(small_budget())
  move_money(tab, "200", "Spending money", "Reserve")
  expect todays_figures(tab) == "$1,729.75 $1,729.75 $300.00 $1,200.00 $4,800.00 $8,029.75"
  tab.click("Income and pay")
  expect steady_pay(tab) == "$2,600.00" and tab.texts(css(".limit mark")) == ["May 2027"]
}

test "a bill that's met from the reserve asks for nothing from next month" {
  tab = open_envelopes(small_budget())
  move_money(tab, "300", "Reserve", "Insurance")
  expect cards(tab).contains("Insurance $600.00")
    and grid_lines(tab, 4)[4] == "Insurance 150 150 - -"
  expect todays_figures(tab) == "$1,929.75 $1,929.75 $600.00 $1,200.00 $4,300.00 $8,029.75"
  tab.click("Income and pay")
  expect steady_pay(tab) == "$2,350.00"
}

test "the forecast expects the same spending, as far as each envelope's money goes" {
  tab = open_envelopes(small_budget())
  move_money(tab, "60", "Treats", "Food")
  tab.click("Left")
  expect grid_lines(tab, 3)[4] == "Food 29.75 489.75 89.75"
    and grid_lines(tab, 3)[6] == "Treats - 40 -"
}

test "a move into an overspent envelope gives back what that had taken" {
  tab = open_envelopes(small_budget())
  record(tab, "Food", "500")
  expect cards(tab).ends_with("Spending money $329.75")
  propose_move(tab, "50", "Treats", "Food")
  expect tab.texts(css(".effects li"))
    == ["Food $0.00 → $0.00", "Treats $100.00 → $50.00", "Spending money $329.75 → $379.75"]
  tab.click("Move it")
  expect cards(tab).ends_with("Food $0.00 Insurance $300.00 Treats $50.00 Spending money $379.75")
  move_money(tab, "50", "Treats", "Food")
  expect cards(tab).ends_with("Food $29.75 Insurance $300.00 Treats $0.00 Spending money $400.00")
}

test "a protected envelope only pays for overspending once she has unsealed it" {
  tab = open_envelopes(having_spent(food, 500_00))
  propose_move(tab, "50", "Rent", "Food")
  expect tab.is_disabled("Move it")
    and tab.is_visible(
      "Rent is protected, and this would use it to cover overspending. Click its seal first if you want that."
    )
  for button in ["Cancel", "Protect Rent"] { tab.click(button) }
  move_money(tab, "50", "Rent", "Food")
  tab.click("Protect Rent")
  expect cards(tab).contains("Rent $950.00") and cards(tab).ends_with("Spending money $379.75")
}

test "a move stands when a correction leaves its envelope with less, which is then overspent" {
  tab = open_envelopes(small_budget())
  move_money(tab, "429.75", "Food", "Treats")
  record(tab, "Food", "29.75", date: "2027-02-20")
  expect cards(tab).ends_with("Food $0.00 Insurance $300.00 Treats $529.75 Spending money $370.25")
  expect todays_figures(tab).ends_with(" $8,000.00")
}

test "a move stands when a correction leaves the reserve with less, which goes below zero" {
  tab = open_envelopes(small_budget())
  move_money(tab, "4,600", "Reserve", "Food")
  tab.click("Income and pay")
  type_in_cell(tab, "Received: Harbor", "Mar", "")
  expect todays_figures(tab) == "$5,929.75 $6,529.75 $300.00 $1,000.00 -$600.00 $7,229.75"
  tab.click("Envelopes")
  expect cards(tab).contains("Food $5,029.75")
}

test "the preview follows another tab, which may even remove the envelope" {
  tab = open_envelopes(small_budget())
  propose_move(tab, "60", "Treats", "Food")
  other = open_tab("/")
  other.click("Envelopes")
  move_money(other, "10", "Reserve", "Food")
  expect tab.texts(css(".effects li")) == ["Food $439.75 → $499.75", "Treats $100.00 → $40.00"]
  for button in ["Edit Treats", "Remove"] { other.click(button) }
  expect tab.is_disabled("Move it")
    and tab.is_visible("That envelope has been removed, so nothing was recorded.")
}

test "nothing is moved on a preview that's out of date, and she's shown the new one" {
  tab = open_envelopes(small_budget())
  propose_move(tab, "60", "Treats", "Food")
  store(tab, having_spent(food, 500_00), is_heard: false)
  tab.click("Move it")
  expect tab.is_visible(
    "Your balances have just changed, so nothing was moved. Look at the preview again."
  )
  expect tab.texts(css(".effects li"))
    == ["Food $0.00 → $0.00", "Treats $100.00 → $40.00", "Spending money $329.75 → $389.75"]
  tab.click("Move it")
  expect cards(tab).ends_with("Treats $40.00 Spending money $389.75")
}

test "a move into Tax says that it can't be moved back, and lowers the steady pay" {
  tab = open_envelopes(small_budget())
  propose_move(tab, "80", "Reserve", "Tax")
  expect tab.texts(css(".effects li"))
    == ["Tax $1,200.00 → $1,280.00", "Reserve $4,600.00 → $4,520.00"]
  expect tab.is_visible(
    "Money can't be moved back out of Tax, but you can delete this move until the month ends."
  )
  for button in ["Move it", "Income and pay"] { tab.click(button) }
  expect steady_pay(tab) == "$2,460.00"
  expect tab.texts(css(".what-ifs dd")) == ["$1,640.00", "$1,005.00"]
}

test "a move's preview warns of protected money that isn't there, and still allows the move" {
  tab = open_envelopes(small_budget())
  record(tab, "Food", "5,929.75")
  propose_move(tab, "100", "Rent", "Insurance")
  expect tab.texts(css(".effects li"))
    == ["Rent $1,000.00 → $900.00", "Insurance $300.00 → $400.00"]
  expect tab.texts(css("dialog .alert"))
    == ["$400.00 of your tax and protected money isn't there. None of it is tax."]
  expect tab.is_enabled("Move it")
}
