// She seals Treats in March, and then corrects February.
import test_tabs { BrowserTab }
import ../helpers {
  cards, food, grid_lines, harbor, now, open_envelopes, open_with_json, restore_backup,
  small_budget, todays_figures, type_in_cell,
}

with test_tabs

fn open_with_no_treats_bought() -> BrowserTab {
  tab = open_envelopes(small_budget())
  tab.click("Spent")
  type_in_cell(tab, "Treats", "Feb", "0")
  tab
}

test "a receipt that's typed in last month doesn't raid a sealed envelope, and nor does unsealing" {
  tab = open_with_no_treats_bought()
  tab.click("Protect Treats")
  type_in_cell(tab, "Food", "Feb", "700")
  spared = "Tax $1,200.00 Rent $1,000.00 Food $400.00 Insurance $300.00 Treats $200.00 Spending money $350.00"
  expect cards(tab) == spared and todays_figures(tab).ends_with(" $4,350.00 $7,800.00")

  tab.click("Protect Treats")
  tab.reload()
  tab.click("Envelopes")
  expect tab.attribute("Protect Treats", "aria-pressed") == "false"
  expect cards(tab) == spared and todays_figures(tab).ends_with(" $4,350.00 $7,800.00")
}

test "a sealed envelope gives no more than it gave just before, and may give less" {
  tab = open_with_no_treats_bought()
  type_in_cell(tab, "Food", "Feb", "510")
  tab.click("Protect Treats")
  expect cards(tab).contains("Treats $140.00")
  for (typed, treats, reserve) in [
    ("700", "$140.00", "$4,410.00"),
    ("400", "$200.00", "$4,600.00"),
    ("700", "$200.00", "$4,350.00"),
  ] {
    type_in_cell(tab, "Food", "Feb", typed)
    expect cards(tab).contains("Treats {treats}")
    expect todays_figures(tab).contains(" $1,200.00 {reserve} ")
  }
}

test "an envelope that's unsealed covers new overspending, but never what it was spared" {
  tab = open_with_no_treats_bought()
  tab.click("Protect Treats")
  type_in_cell(tab, "Food", "Feb", "700")
  tab.click("Protect Treats")
  type_in_cell(tab, "Rent", "Feb", "990")
  expect cards(tab).contains("Treats $200.00")
  type_in_cell(tab, "Food", "Feb", "730")
  expect cards(tab).contains("Treats $170.00")
  expect todays_figures(tab).ends_with(" $4,350.00 $7,780.00")
}

test "a lower starting reserve doesn't raid a sealed envelope" {
  // February's 50 of spending money just covers Food, until the pay comes up short by that much.
  var thin = small_budget()
  thin.books.edit_month(now - 1).unitemized = Map.of_pairs([(food, 450_00)])
  thin.books.edit_month(now - 1).pay = 1700_00
  thin.set_received(now - 1, harbor, 0)
  tab = open_envelopes(thin)
  for button in ["Protect Treats", "Settings"] { tab.click(button) }
  tab.type("Starting reserve", "1650")
  tab.click("Save")
  tab.click("Left")
  expect grid_lines(tab, 1)[1] == "Reserve ▲ -50" and grid_lines(tab, 1)[6] == "Treats 100"
}

// The first release saved this, with no limits. Treats gave 100 in February, and is sealed from
// March.
const raided_before_sealing = `{"books":{"start":24325,"opening_reserve":500000,"opening_tax":0,`
  + `"rules":{"pay":200000,"tax_rate":25,"envelopes":[`
  + `{"id":3,"name":"Rent","goal":{"monthly":100000},"is_protected":true},`
  + `{"id":4,"name":"Food","goal":{"monthly":40000},"is_protected":false},`
  + `{"id":5,"name":"Insurance","goal":{"yearly":[60000,5]},"is_protected":true},`
  + `{"id":6,"name":"Treats","goal":{"monthly":10000},"is_protected":true}]},`
  + `"entries":[[24325,{"received":[[2,400000]],"spent":[[3,100000],[4,70000],[6,0],[1,30000]],`
  + `"wanted":[],"rules":{"pay":200000,"tax_rate":25,"envelopes":[`
  + `{"id":3,"name":"Rent","goal":{"monthly":100000},"is_protected":true},`
  + `{"id":4,"name":"Food","goal":{"monthly":40000},"is_protected":false},`
  + `{"id":5,"name":"Insurance","goal":{"yearly":[60000,5]},"is_protected":true},`
  + `{"id":6,"name":"Treats","goal":{"monthly":10000},"is_protected":false}]}}],`
  + `[24326,{"received":[[2,80000]],"spent":[],"wanted":[]}]]},`
  + `"clients":[{"id":2,"name":"Harbor","is_former":false}],`
  + `"expected":[[[24325,2],440000],[[24326,2],200000],[[24329,2],1200000]],`
  + `"cushion":50000,"horizon":4,"currency":"usd","next_id":7,"is_sample":false}`

test "a budget that was saved with a raid on a sealed envelope opens with the same figures" {
  tab = open_with_json(raided_before_sealing)
  expect todays_figures(tab) == "$1,850.00 $1,850.00 $300.00 $1,200.00 $4,450.00 $7,800.00"
}

test "a backup keeps its raid on a sealed envelope, even over a budget in which that gave nothing" {
  tab = open_with_no_treats_bought()
  tab.click("Protect Treats")
  restore_backup(tab, raided_before_sealing.bytes)
  expect todays_figures(tab) == "$1,850.00 $1,850.00 $300.00 $1,200.00 $4,450.00 $7,800.00"
}
