import test_tabs { css, open_tab }
import ../helpers {
  cards, grid_lines, now, open_with, small_budget, steady_pay, todays_figures, type_in_cell,
}

with test_tabs

test "she can leave the sample and start her own budget" {
  tab = open_tab("/")
  tab.click("Start your own")
  tab.type("Starting reserve", "9,000")
  tab.type("Starting tax money", "500")
  tab.type("Monthly pay", "1800")
  tab.type("Tax rate", "20")
  tab.type("Look ahead", "6 months")
  tab.type("Currency", "Pounds")
  tab.click("Start")
  expect not tab.is_visible("Start your own")
  expect todays_figures(tab) == "£1,800.00 £1,800.00 £0.00 £500.00 £7,200.00 £9,500.00"

  expect tab.count(css(".prompt")) == 1
  type_in_cell(tab, "Expected: My first client", "May", "3000")
  expect tab.count(css(".prompt")) == 0
  expect steady_pay(tab) == "£1,600.00"
  expect tab.texts(css(".limit")) == [
    "September 2027 limits it. A cent more, and your reserve would fall below zero then. That's where your plan ends, so nothing is kept for later months.",
  ]
}

test "a budget with nothing in it shows zeros" {
  tab = open_tab("/")
  tab.click("Start your own")
  tab.click("Start")
  expect steady_pay(tab) == "$0.00"
  tab.click("Envelopes")
  expect cards(tab) == "Tax $0.00 Rent $0.00 Food $0.00 Spending money $0.00"
  expect tab.attribute("Protect Rent", "aria-pressed") == "true"
}

test "a budget that begins after the clock's month opens in its first, and a new one by the clock" {
  var early = small_budget()
  early.books.start = now + 2
  tab = open_with(early)
  expect tab.texts(css(".span")) == ["June 2027 to September 2027, after tax"]
  for button in ["More", "Start a new budget…", "Start"] { tab.click(button) }
  expect tab.texts(css(".span")) == ["April 2027 to July 2027, after tax"]
}

test "the starting money, the months to look ahead and the currency can be changed later" {
  tab = open_with(small_budget())
  tab.click("Settings")
  tab.type("Starting reserve", "5,100")
  tab.type("Starting tax money", "30")
  tab.type("Look ahead", "1 month")
  tab.type("Currency", "Pounds")
  tab.click("Save")
  expect todays_figures(tab) == "£1,929.75 £1,929.75 £300.00 £1,230.00 £4,700.00 £8,159.75"
  expect steady_pay(tab) == "£5,100.00"
}

test "a new tax rate and pay begin this month" {
  tab = open_with(small_budget())
  tab.click("Settings")
  tab.type("Tax rate", "50")
  tab.type("Monthly pay", "1900")
  tab.click("Save")
  tab.click("Envelopes")
  expect grid_lines(tab, 3)[..2] == ["Tax 1,000 400 -", "Pay 2,000 1,900 1,900"]
}

test "changing the cushion doesn't bring next month's pay forward" {
  tab = open_with(small_budget())
  before = todays_figures(tab)
  tab.click("Draw this from April")
  tab.click("Settings")
  tab.type("Cushion", "")
  tab.click("Save")
  expect steady_pay(tab) == "$2,750.00" and todays_figures(tab) == before
}

test "changing the tax rate doesn't bring next month's pay forward" {
  tab = open_with(small_budget())
  tab.click("Draw this from April")
  tab.click("Settings")
  tab.type("Tax rate", "50")
  tab.click("Save")
  tab.click("Envelopes")
  expect grid_lines(tab, 3)[..2] == ["Tax 1,000 400 -", "Pay 2,000 2,000 2,500"]
}

test "Settings has this month's pay, and can start next month's at once" {
  tab = open_with(small_budget())
  tab.click("Draw this from April")
  tab.click("Settings")
  expect tab.value("Monthly pay") == "2000"
  tab.type("Monthly pay", "2500")
  tab.click("Save")
  expect tab.is_visible("Your pay is $2,500.00 at the moment.")
}

test "a tax rate that makes no sense can't be saved" {
  tab = open_with(small_budget())
  tab.click("Settings")
  for rate in ["", "101", "-1", "27.5"] {
    tab.type("Tax rate", rate)
    expect tab.is_disabled("Save") and tab.is_visible("Type a whole number from 0 to 100.")
  }
}

test "saving settings keeps a pay that another tab took meanwhile, and leaves today alone" {
  tab = open_with(small_budget())
  before = todays_figures(tab)
  tab.click("Draw this from April")
  tab.click("Settings")
  tab.type("Cushion", "100")

  other = open_tab("/")
  other.type("Pay to try", "220000")
  other.click("Draw this from April")
  tab.click("Save")
  expect todays_figures(tab) == before and steady_pay(tab) == "$2,700.00"
  expect tab.is_visible("Your pay is $2,000.00 this month, and $2,200.00 in April.")
}
