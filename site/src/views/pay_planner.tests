import test_tabs { BrowserTab, css, role, wait }
import ../rules/money
import ../helpers {
  harbor, now, open_envelopes, open_with, small_budget, steady_pay, todays_figures, type_in_cell,
}

with test_tabs

fn column(tab: BrowserTab, number: Int) -> Text {
  tab.attribute(css(".plot li:nth-child({number})"), "aria-label") else ""
}

fn verdict(tab: BrowserTab) -> Text { tab.texts(css(".verdict span")).join("") }

test "the chart has each month's income, pay and reserve" {
  tab = open_with(small_budget())
  expect List.filled_by(tab.count(css(".plot li")), at => column(tab, at + 1)) == [
    "February 2027: $4,000.00 received, $2,000.00 pay, $6,000.00 in reserve",
    "March 2027: $800.00 received, $1,200.00 expected, $2,000.00 pay, $5,500.00 in reserve",
    "April 2027: no income, $2,500.00 pay, $3,000.00 in reserve",
    "May 2027: no income, $2,500.00 pay, $500.00 in reserve",
    "June 2027: $12,000.00 expected, $2,500.00 pay, $7,000.00 in reserve",
    "July 2027: no income, $2,500.00 pay, $4,500.00 in reserve",
  ]
  expect tab.texts(css(".limiting .month")) == ["May"]
  expect tab.texts(css(".now .month")) == ["Mar"]
}

test "the keys reach each month's figures in the chart, which is one stop for Tab" {
  tab = open_with(small_budget())
  tab.press_in("Pay to try", "shift+tab")
  wait(1s)
  expect tab.texts(role(:tooltip)) == [column(tab, 2)]
  for (key, number) in [("right", 3), ("end", 6), ("home", 1)] {
    tab.press(key)
    wait(1s)
    expect tab.texts(role(:tooltip)) == [column(tab, number)]
  }

  tab.press("left")
  expect tab.is_focused(css(".plot li:first-child"))
  tab.press("tab")
  expect tab.is_focused("Pay to try")
}

// Where something is drawn, as hundreds of dollars on an axis that goes up to $12,000.
fn hundreds(y: Str) -> Int {
  (120.0 - 1.2 * (y.to_float() else 0.0)).round().to_int() else 0
}

fn plotted(tab: BrowserTab, line: Str) -> List<Int> {
  points = tab.attribute(css(line), "points") else ""
  points.split(' ').list().map(point => hundreds(point.cut(',').1 else ""))
}

fn tops(tab: BrowserTab, selectors: [Str]) -> List<Int> {
  selectors.map(selector => {
    style = tab.attribute(css(selector), "style") else ""
    hundreds((style.cut_text("top:").1 else "").cut('%').0.trim())
  })
}

test "the chart draws its lines and bars at each month's amounts" {
  tab = open_with(small_budget())
  expect tab.texts(css(".grid-line")) == ["$0", "$2K", "$4K", "$6K", "$8K", "$10K", "$12K"]
  expect plotted(tab, ".reserve-line") == [60, 55, 30, 5, 70, 45]
  expect plotted(tab, ".pay-line") == [20, 20, 20, 20, 25, 25, 25, 25, 25, 25, 25, 25]
  expect tops(tab, [".now .received", ".now .expected", ".now .dot"]) == [8, 20, 55]
  expect hundreds(tab.attribute(css("line.cushion"), "y1") else "") == 5
}

test "trying a pay shows what it does to the reserve" {
  tab = open_with(small_budget())
  expect verdict(tab) == "At this pay, the reserve never falls below $500.00."
  tab.type("Pay to try", "251000")
  expect verdict(tab) == "At this pay, the reserve dips into its cushion in May 2027."
  tab.type("Pay to try", "300000")
  expect verdict(tab) == "At this pay, the reserve runs out in May 2027."
  expect column(tab, 4) == "May 2027: no income, $3,000.00 pay, -$500.00 in reserve"
  tab.click("Back to highest")
  expect tab.is_visible("Try a pay of $2,500.00")
}

test "taking the steady pay is saved, and changes nothing today" {
  tab = open_with(small_budget())
  before = todays_figures(tab)
  tab.click("Draw this from April")
  tab.reload()
  expect tab.is_disabled("This is your pay")
  expect tab.is_visible("Your pay is $2,000.00 this month, and $2,500.00 in April.")
  expect todays_figures(tab) == before and steady_pay(tab) == "$2,500.00"
}

test "taking one pay and then another still changes nothing today" {
  tab = open_with(small_budget())
  before = todays_figures(tab)
  tab.click("Draw this from April")
  tab.type("Pay to try", "220000")
  tab.click("Draw this from April")
  expect tab.is_visible("Your pay is $2,000.00 this month, and $2,200.00 in April.")
  expect todays_figures(tab) == before
}

test "a reserve that ends a month at exactly zero hasn't run out" {
  tab = open_with(small_budget())
  tab.type("Pay to try", "275000")
  expect verdict(tab) == "At this pay, the reserve dips into its cushion in May 2027."
}

test "the steady pay can be taken while any coming month has another" {
  var uneven = small_budget()
  uneven.books.edit_month(now + 1).pay = 2500_00
  expect not open_with(uneven).is_disabled("Draw this from April")
}

test "a steady pay above the largest amount is shown, and the largest can be taken" {
  var rich = small_budget()
  rich.books.rules.tax_rate = 0
  for month in now..=now + 4 { rich.set_expected(month, harbor, money.max_amount) }
  tab = open_with(rich)
  expect steady_pay(tab) == "$125,001,124.98"
  tab.click("Draw this from April")
  expect tab.is_visible("Your pay is $2,000.00 this month, and $99,999,999.99 in April.")
}

test "the chart has the pay that was really drawn in a month that came up short" {
  var thin = small_budget()
  thin.books.edit_month(now - 1).pay = 9000_00
  expect column(open_with(thin), 1)
    == "February 2027: $4,000.00 received, $8,000.00 pay, $0.00 in reserve"
}

test "a month's expected bar stands on its received one, in proportion" {
  tab = open_with(small_budget())
  (lower, upper) =
    (tab.bounding_box(css(".now .received")), tab.bounding_box(css(".now .expected")))
  expect (upper.y + upper.height - lower.y).abs() < 0.5
  expect (upper.height - 1.5 * lower.height).abs() < 0.5
}

test "the chart goes back three months, however old the budget is" {
  var older = small_budget()
  older.books.start -= 10
  expect open_with(older).texts(css(".plot .month"))[..4] == ["Dec", "Jan", "Feb", "Mar"]
}

fn warnings_on_both_screens(tab: BrowserTab) -> List<Text> {
  tab.click("Envelopes")
  found = tab.texts(css(".alerts li"))
  tab.click("Income and pay")
  expect tab.texts(css(".alerts li")) == found
  found
}

test "a steady pay that can't fill her envelopes says so, and she's warned once she has drawn it" {
  tab = open_with(small_budget())
  tab.click("Settings")
  tab.type("Cushion", "2,300")
  tab.click("Save")
  note = "In April 2027, your envelopes ask for $50.00 more than this pay."
  expect steady_pay(tab) == "$1,600.00"
  expect tab.texts(css(".answer .gap")) == [note] and tab.texts(css(".verdict .gap")) == [note]

  tab.type("Pay to try", "165000")
  expect tab.count(css(".gap")) == 0
  tab.type("Pay to try", "164000")
  expect tab.texts(css(".gap"))
    == ["In April 2027, your envelopes ask for $10.00 more than this pay."]

  for button in ["Back to highest", "Draw this from April"] { tab.click(button) }
  expect steady_pay(tab) == "$1,600.00"
  expect warnings_on_both_screens(tab)
    == ["In April 2027, your envelopes ask for $50.00 more than your planned pay of $1,600.00."]
}

test "a later month that asks for more than her planned pay is named, though the steady pay covers it" {
  tab = open_envelopes(small_budget())
  type_in_cell(tab, "Food", "Jun", "900")
  expect warnings_on_both_screens(tab)
    == ["In June 2027, your envelopes ask for $50.00 more than your planned pay of $2,000.00."]
  expect steady_pay(tab) == "$2,500.00" and tab.count(css(".gap")) == 0
}
