import test_tabs { css, wait }
import ../helpers {
  cards, food, grid_lines, having_spent, now, open_envelopes, record, small_budget, todays_figures,
}

with test_tabs

test "each envelope shows what it holds, with last month's leftovers" {
  tab = open_envelopes(small_budget())
  expect cards(tab)
    == "Tax $1,200.00 Rent $1,000.00 Food $429.75 Insurance $300.00 Treats $100.00 Spending money $400.00"
  expect tab.texts(css(".purpose")) == [
    "25% of all income",
    "$1,000.00 a month",
    "$400.00 a month",
    "$600.00 due in May",
    "$100.00 a month",
    "What's left of your pay",
  ]
  expect tab.texts(css(".ranked .flap")) == ["1", "2", "3", "4"]
  expect tab.texts(css(".news"))[2] == "$29.75 rolled forward"
  expect tab.attribute(css("[aria-label=Insurance] .level span"), "style") == "width: 50%;"
}

test "overspending empties the last envelopes, and skips a protected one" {
  tab = open_envelopes(having_spent(food, 1029_75))
  expect cards(tab)
    == "Tax $1,200.00 Rent $1,000.00 Food $0.00 Insurance $300.00 Treats $0.00 Spending money $0.00"
  expect tab.texts(css(".alarming"))
    == ["Overspent by $600.00", "Gave $100.00 to others", "Gave $400.00 to others"]
  expect todays_figures(tab) == "$1,000.00 $1,000.00 $300.00 $1,200.00 $4,500.00 $7,000.00"
}

test "breaking a seal lets an envelope be raided, and sealing one gives its money back" {
  tab = open_envelopes(having_spent(food, 1029_75))
  tab.click("Protect Insurance")
  tab.click("Protect Treats")
  expect cards(tab)
    == "Tax $1,200.00 Rent $1,000.00 Food $0.00 Insurance $100.00 Treats $100.00 Spending money $0.00"
}

test "an envelope that's dragged above an overspent one is spared" {
  tab = open_envelopes(having_spent(food, 1029_75))
  tab.drag(css("[aria-label=Treats] h3"), css("[aria-label=Rent] h3"))
  wait(1s)
  expect cards(tab)
    == "Tax $1,200.00 Treats $100.00 Rent $1,000.00 Food $0.00 Insurance $300.00 Spending money $0.00"
  expect todays_figures(tab) == "$1,100.00 $1,100.00 $300.00 $1,200.00 $4,400.00 $7,000.00"
}

test "an envelope says what was spent from it, or how much it went without" {
  var lean = having_spent(food, 25_00)
  lean.books.edit_month(now).pay = 1580_00
  expect open_envelopes(lean).texts(css(".news"))[1..5]
    == ["Nothing spent yet", "Spent $25.00", "$150.00 rolled forward", "Got $70.00 too little"]
}

test "sealing or dragging an envelope doesn't undo last month's raid on it" {
  var raided = small_budget()
  raided.books.edit_month(now - 1).unitemized = Map.of_pairs([(food, 1000_00)])
  tab = open_envelopes(raided)
  tab.click("Left")
  february = grid_lines(tab, 1).sorted()
  expect february.has("Treats ▼ 0")

  tab.click("Protect Treats")
  expect grid_lines(tab, 1).sorted() == february
  tab.click("Undo")
  tab.drag(css("[aria-label=Treats] h3"), css("[aria-label=Rent] h3"))
  wait(1s)
  expect tab.texts(css(".ranked h3"))[0] == "Treats" and grid_lines(tab, 1).sorted() == february
}

test "a bill that's partly paid fills toward what's still to pay" {
  tab = open_envelopes(small_budget())
  record(tab, "Insurance", "100", date: "2027-02-10")
  expect cards(tab).contains("Insurance $200.00")
  expect tab.attribute(css("[aria-label=Insurance] .level span"), "style") == "width: 40%;"
  expect grid_lines(tab, 5)[4] == "Insurance 150 150 150 150 50"
}
