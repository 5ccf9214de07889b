import test_tabs { css, open_blank_tab }
import ../helpers {
  cards, entry_lines, food, grid_lines, having_entered, open_envelopes, record, small_budget,
  todays_figures, treats, type_in_cell,
}

with test_tabs

// The small budget, as it was saved before there were entries.
const saved_with_totals = `{"books":{"start":24325,"opening_reserve":500000,"opening_tax":0,`
  + `"rules":{"pay":200000,"tax_rate":25,"envelopes":[`
  + `{"id":3,"name":"Rent","goal":{"monthly":100000},"is_protected":true},`
  + `{"id":4,"name":"Food","goal":{"monthly":40000},"is_protected":false},`
  + `{"id":5,"name":"Insurance","goal":{"yearly":[60000,5]},"is_protected":true},`
  + `{"id":6,"name":"Treats","goal":{"monthly":10000},"is_protected":false}]},`
  + `"entries":[[24325,{"received":[[2,400000]],"spent":[[3,100000],[4,37025],[6,10000],[1,30000]],`
  + `"wanted":[],"limits":[]}],[24326,{"received":[[2,80000]],"spent":[[4,0]],"wanted":[],"limits":[]}]]},`
  + `"clients":[{"id":2,"name":"Harbor","is_former":false}],`
  + `"expected":[[[24325,2],440000],[[24326,2],200000],[[24329,2],1200000]],`
  + `"cushion":50000,"horizon":4,"currency":"usd","next_id":7,"is_sample":false}`

test "a budget that was saved with totals opens with the same figures, and lists them as not itemized" {
  tab = open_blank_tab()
  tab.store(:local, "budget", saved_with_totals)
  tab.visit("/")
  tab.click("Envelopes")
  expect todays_figures(tab) == "$1,929.75 $1,929.75 $300.00 $1,200.00 $4,600.00 $8,029.75"
  expect entry_lines(tab) == ["Total $0.00"] and tab.is_visible("There are no entries here.")
  tab.type("Month to list", "February 2027")
  expect entry_lines(tab) == [
    "Not itemized Spending money $300.00",
    "Not itemized Rent $1,000.00",
    "Not itemized Food $370.25",
    "Not itemized Treats $100.00",
    "Total $1,770.25",
  ]
}

test "typing in a Spent cell sets one entry, which is listed last and can be deleted there" {
  tab = open_envelopes(small_budget())
  record(tab, "Food", "42.10", note: "Market")
  record(tab, "Food", "18", note: " Bakery ")
  itemized: List<Text> = ["Bakery Mar 1 Food $18.00", "Market Mar 1 Food $42.10"]
  tab.click("Spent")
  for typed in ["70", "100", "50"] { type_in_cell(tab, 4, 2, typed) }
  expect entry_lines(tab) == itemized + ["Not itemized Food $39.90", "Total $100.00"]
  type_in_cell(tab, 4, 2, "")
  expect entry_lines(tab) == itemized + ["Total $60.10"]

  for button in ["Undo", "Delete Not itemized, Food, $39.90"] { tab.click(button) }
  expect entry_lines(tab) == itemized + ["Total $60.10"]
    and grid_lines(tab, 2)[3] == "Food 370.25 60.10"
}

test "one envelope's entries can be listed by themselves" {
  tab = open_envelopes(having_entered([
    (treats, 9_00, ""),
    (food, 18_00, "Bakery"),
    (treats, -60_00, "Boots"),
  ]))
  tab.type("Envelope to list", "Treats")
  expect entry_lines(tab)
    == ["Refund Boots Mar 1 Treats -$60.00", "Purchase Mar 1 Treats $9.00", "Total -$51.00"]
  tab.click("Delete Boots, Treats, -$60.00, Mar 1")
  expect cards(tab).contains("Treats $91.00")
  tab.type("Envelope to list", "All envelopes")
  expect entry_lines(tab).last() == "Total $27.00"
}

test "a long list has pages, and its total is for them all" {
  tab = open_envelopes(having_entered(List.filled(30, (food, 1_00, "Tea"))))
  expect entry_lines(tab).size == 26 and entry_lines(tab).last() == "Total $30.00"
  tab.click("Next page")
  expect entry_lines(tab).size == 6
}
