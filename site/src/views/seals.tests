// She seals Treats in March, and then corrects February.
import test_tabs { BrowserTab }
import ../helpers { cards, open_envelopes, small_budget, todays_figures, type_in_cell }

with test_tabs

// Lines of the "Spent" grid.
const food_line = 4
const treats_line = 6

fn open_with_no_treats_bought() -> BrowserTab {
  tab = open_envelopes(small_budget())
  tab.click("Spent")
  type_in_cell(tab, treats_line, 1, "0")
  tab
}

test "a receipt that's typed in last month doesn't raid a sealed envelope, and nor does unsealing" {
  tab = open_with_no_treats_bought()
  tab.click("Protect Treats")
  type_in_cell(tab, food_line, 1, "700")
  spared = "Tax $1,200.00 Rent $1,000.00 Food $400.00 Insurance $300.00 Treats $200.00 Spending money $350.00"
  expect cards(tab) == spared and todays_figures(tab).ends_with(" $4,350.00 $7,800.00")

  tab.click("Protect Treats")
  tab.reload()
  tab.click("Envelopes")
  expect tab.attribute("Protect Treats", "aria-pressed") == "false"
  expect cards(tab) == spared and todays_figures(tab).ends_with(" $4,350.00 $7,800.00")
}

test "a sealed envelope gives no more than it gave just before, and may give less" {
  tab = open_with_no_treats_bought()
  type_in_cell(tab, food_line, 1, "510")
  tab.click("Protect Treats")
  expect cards(tab).contains("Treats $140.00")
  for (typed, treats, reserve) in [
    ("700", "$140.00", "$4,410.00"),
    ("400", "$200.00", "$4,600.00"),
    ("700", "$200.00", "$4,350.00"),
  ] {
    type_in_cell(tab, food_line, 1, typed)
    expect cards(tab).contains("Treats {treats}")
    expect todays_figures(tab).contains(" $1,200.00 {reserve} ")
  }
}
