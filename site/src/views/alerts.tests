import test_tabs { BrowserTab, css }
import ../rules/envelopes { Envelope }
import ../rules/planning
import ../helpers {
  cards, food, having_spent, now, open_envelopes, open_with, small_budget, steady_pay,
  todays_figures, treats, type_in_cell,
}

with test_tabs

test "a sound budget has no warnings" {
  expect open_with(small_budget()).count(css(".alerts li")) == 0
}

test "spending more than there is overdraws the reserve, and leaves tax and protected money" {
  tab = open_envelopes(having_spent(food, 5929_75))
  expect todays_figures(tab) == "$600.00 $1,000.00 $300.00 $1,200.00 -$400.00 $2,100.00"
  expect tab.texts(css(".alerts li")) == [
    "$400.00 of your tax and protected money isn't there. None of it is tax.",
    "Your reserve is overdrawn by $400.00. From next month, income repays that before you're paid.",
    "At the pay that you've planned, the reserve runs out in April 2027.",
    "Insurance will be $300.00 short when it's due in May 2027.",
  ]
  expect tab.texts(css(".raids li")) == [
    "Food took $400.00 from Spending money",
    "Food took $100.00 from Treats",
    "Food took $5,000.00 from the reserve",
  ]
}

test "the warning doesn't promise that income will repay the reserve before this month's pay" {
  // Rent gets 600 of its 1,000, and the 100 that's spent on food overdraws the reserve.
  var thin = having_spent(food, 129_75)
  thin.books.opening_reserve = 0
  thin.books.edit_month(now - 1).unitemized[envelopes.spare.id] = 1350_00
  tab = open_with(thin)
  type_in_cell(tab, "Received: Harbor", "Mar", "1200")
  expect tab.texts(css(".alerts li"))[..3] == [
    "$100.00 of your tax and protected money isn't there. None of it is tax.",
    "Your reserve is overdrawn by $100.00. From next month, income repays that before you're paid.",
    "This month's pay is $1,100.00 short. It's topped up as income arrives.",
  ]
}

test "expected income doesn't make up a pay that the reserve can't give today" {
  var thin = small_budget()
  thin.books.opening_reserve = 0
  tab = open_with(thin)
  expect tab.texts(css(".alerts li"))[0]
    == "This month's pay is $400.00 short. It's topped up as income arrives."
  expect todays_figures(tab) == "$1,529.75 $1,529.75 $300.00 $1,200.00 $0.00 $3,029.75"
}

test "a pay that can't fill the envelopes is pointed out" {
  var low = small_budget()
  low.books.edit_month(now).pay = 1600_00
  expect open_with(low).texts(css(".alerts li"))
    == ["Your envelopes ask for $50.00 more than this month's pay, so the last ones go without."]
}

test "a pay that just fills the envelopes brings no warning" {
  var exact = small_budget()
  exact.books.edit_month(now).pay = 1650_00
  expect open_with(exact).count(css(".alerts li")) == 0
}

test "a cushion that can't be kept gives no pay, and says why" {
  var careful = small_budget()
  careful.cushion = 6000_00
  tab = open_with(careful)
  expect steady_pay(tab) == "$0.00"
  expect tab.texts(css(".limit")) == [
    "April 2027 limits it. Even with no pay, your reserve would be below your $6,000.00 cushion then.",
  ]
}

test "she's told when a job falls through, and the pay that she chose is no longer safe" {
  tab = open_with(small_budget())
  tab.click("Draw this from April")
  expect tab.count(css(".alerts li")) == 0
  type_in_cell(tab, "Expected: Harbor", "Mar", "1900")
  expect tab.texts(css(".alerts li"))
    == ["At the pay that you've planned, the reserve is below its cushion in May 2027."]
}

test "a bill that's due this month is flagged if it hasn't been saved for" {
  var sudden = small_budget()
  shown = sudden.books.rules.envelopes[2]
  planning.update_envelope(edit sudden.books, now, shown, Envelope {
    ..shown,
    goal: :yearly(900_00, 3),
  })

  expect open_with(sudden).texts(css(".alerts li")).last()
    == "Insurance will be $150.00 short when it's due in March 2027."
}

fn missing_money(tab: BrowserTab, place: Str) -> List<Text> {
  tab.texts(css(place)).filter(it => it.contains("isn't there"))
}

test "she's told how much tax and protected money isn't there, before she spends it and after" {
  (name, amount, warning): (Text, Text, Text?) = each(
    (
      "Food",
      "7,929.75",
      "$2,400.00 of your tax and protected money isn't there, of which $1,100.00 is tax.",
    ),
    ("Treats", "6,000", "$470.25 of your tax and protected money isn't there. None of it is tax."),
    ("Treats", "5,400", none),
  )
  told: List<Text> = if warning is some(text) { [text] } else { [] }
  tab = open_envelopes(small_budget())
  tab.click("Spend from {name}")
  tab.type("Amount", amount)
  expect missing_money(tab, "dialog p") == told and missing_money(tab, ".alerts li").is_empty()

  tab.click("Record it")
  for screen in ["Envelopes", "Income and pay"] {
    tab.click(screen)
    expect missing_money(tab, ".alerts li") == told
    expect tab.texts(css(".alerts li")).any(it => it.starts_with("Your reserve is overdrawn by"))
  }
}

test "while tax is short, today's figure and its card both say so, and keep their amounts" {
  tab = open_envelopes(having_spent(food, 7929_75))
  expect todays_figures(tab) == "$0.00 $1,000.00 $300.00 $1,200.00 -$2,400.00 $100.00"
  expect cards(tab).starts_with("Tax $1,200.00 Rent $1,000.00 Food $0.00 Insurance $300.00")
  expect tab.texts(css(".today .part.tax dt")) == ["Tax, of which $1,100.00 isn't there"]
  expect missing_money(tab, ".news") == ["$1,100.00 isn't there"]
  expect tab.texts(css(".envelope.tax .alarming")) == ["$1,100.00 isn't there"]
}

test "while only protected money is short, today's tax figure and the cards say nothing of it" {
  tab = open_envelopes(having_spent(treats, 6000_00))
  expect tab.texts(css(".today .part.tax dt")) == ["Tax"] and missing_money(tab, ".news").is_empty()
}
