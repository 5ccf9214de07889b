import test_tabs { css, open_tab }
import ../helpers {
  cards, entry_lines, food, grid_lines, having_entered, open_envelopes, open_with_json, record,
  small_budget, todays_figures, treats, type_in_cell,
}

with test_tabs

// The small budget, as it was saved before there were entries.
const saved_with_totals = `{"books":{"start":24325,"opening_reserve":500000,"opening_tax":0,`
  + `"rules":{"pay":200000,"tax_rate":25,"envelopes":[`
  + `{"id":3,"name":"Rent","goal":{"monthly":100000},"is_protected":true},`
  + `{"id":4,"name":"Food","goal":{"monthly":40000},"is_protected":false},`
  + `{"id":5,"name":"Insurance","goal":{"yearly":[60000,5]},"is_protected":true},`
  + `{"id":6,"name":"Treats","goal":{"monthly":10000},"is_protected":false}]},`
  + `"entries":[[24325,{"received":[[2,400000]],"spent":[[3,100000],[4,37025],[6,10000],[1,30000]],`
  + `"wanted":[],"limits":[]}],[24326,{"received":[[2,80000]],"spent":[[4,0]],"wanted":[],"limits":[]}]]},`
  + `"clients":[{"id":2,"name":"Harbor","is_former":false}],`
  + `"expected":[[[24325,2],440000],[[24326,2],200000],[[24329,2],1200000]],`
  + `"cushion":50000,"horizon":4,"currency":"usd","next_id":7,"is_sample":false}`

test "a budget that was saved with totals opens with the same figures, and lists them as not itemized" {
  tab = open_with_json(saved_with_totals)
  tab.click("Envelopes")
  expect todays_figures(tab) == "$1,929.75 $1,929.75 $300.00 $1,200.00 $4,600.00 $8,029.75"
  expect entry_lines(tab) == ["Total $0.00"] and tab.is_visible("There are no entries here.")
  tab.type("Month to list", "February 2027")
  expect entry_lines(tab) == [
    "Not itemized Spending money $300.00",
    "Not itemized Rent $1,000.00",
    "Not itemized Food $370.25",
    "Not itemized Treats $100.00",
    "Total $1,770.25",
  ]
}

test "typing in a Spent cell sets one entry, which is listed last and can be deleted there" {
  tab = open_envelopes(small_budget())
  record(tab, "Food", "42.10", note: "Market")
  record(tab, "Food", "18", note: " Bakery ")
  itemized: List<Text> = ["Bakery Mar 1 Food $18.00", "Market Mar 1 Food $42.10"]
  tab.click("Spent")
  for typed in ["70", "100", "50"] { type_in_cell(tab, "Food", "Mar", typed) }
  expect entry_lines(tab) == itemized + ["Not itemized Food $39.90", "Total $100.00"]
  type_in_cell(tab, "Food", "Mar", "")
  expect entry_lines(tab) == itemized + ["Total $60.10"]

  for button in ["Undo", "Delete Not itemized, Food, $39.90"] { tab.click(button) }
  expect entry_lines(tab) == itemized + ["Total $60.10"]
    and grid_lines(tab, 2)[3] == "Food 370.25 60.10"
}

test "one envelope's entries can be listed by themselves" {
  tab = open_envelopes(having_entered([
    (treats, 9_00, ""),
    (food, 18_00, "Bakery"),
    (treats, -60_00, "Boots"),
  ]))
  tab.type("Envelope to list", "Treats")
  expect entry_lines(tab)
    == ["Refund Boots Mar 1 Treats -$60.00", "Purchase Mar 1 Treats $9.00", "Total -$51.00"]
  tab.click("Delete Boots, Treats, -$60.00, Mar 1")
  expect cards(tab).contains("Treats $91.00")
  tab.type("Envelope to list", "All envelopes")
  expect entry_lines(tab).last() == "Total $27.00"
}

test "a long list has pages, and its total is for them all" {
  tab = open_envelopes(having_entered(List.filled(30, (food, 1_00, "Tea"))))
  expect entry_lines(tab).size == 26 and entry_lines(tab).last() == "Total $30.00"
  tab.click("Next page")
  expect entry_lines(tab).size == 6
}

test "an entry can be moved to another envelope, and one that's deleted comes back with Undo" {
  tab = open_envelopes(small_budget())
  record(tab, "Food", "42.10", note: "Market")
  record(tab, "Food", "18", note: "Bakery")
  expect cards(tab).contains("Food $369.65")

  tab.click("Edit Market, Food, $42.10, Mar 1")
  tab.type("Envelope", "Treats")
  expect tab.texts(css(".effects li")) == ["Food $369.65 → $411.75", "Treats $100.00 → $57.90"]
  for button in ["Save", "Delete Bakery, Food, $18.00, Mar 1"] { tab.click(button) }
  expect entry_lines(tab) == ["Market Mar 1 Treats $42.10", "Total $42.10"]
  tab.click("Undo")
  tab.reload()
  tab.click("Envelopes")
  expect entry_lines(tab)
    == ["Bakery Mar 1 Food $18.00", "Market Mar 1 Treats $42.10", "Total $60.10"]
  expect cards(tab).contains("Food $411.75 Insurance $300.00 Treats $57.90")
}

test "a change of date, amount and note is one Undo, and is warned of as a purchase is" {
  tab = open_envelopes(having_entered([(food, -5_00, "Jars")]))
  tab.click("Edit Jars, Food, -$5.00, Mar 1")
  tab.click("Save")
  expect tab.is_disabled("Undo")

  for button in ["Edit Jars, Food, -$5.00, Mar 1", "Purchase"] { tab.click(button) }
  tab.type("Amount", "7,929.75")
  expect tab.is_visible(
    "$2,400.00 of your tax and protected money isn't there, of which $1,100.00 is tax."
  )
  tab.type("Date", "2027-03-02")
  expect tab.is_visible("That date is after today.") and tab.is_disabled("Save")
  for (field, text) in [("Amount", "9"), ("Date", "2027-02-27"), ("Note", "Jam")] {
    tab.type(field, text)
  }

  tab.click("Save")
  expect entry_lines(tab) == ["Total $0.00"]
  tab.type("Month to list", "February 2027")
  expect entry_lines(tab)[0] == "Jam Feb 27 Food $9.00"
  tab.click("Undo")
  expect cards(tab).contains("Food $434.75") and tab.is_disabled("Undo")
}

test "what isn't itemized can join another envelope's, or be given a date and a note" {
  tab = open_envelopes(small_budget())
  tab.type("Month to list", "February 2027")
  tab.click("Edit Not itemized, Treats, $100.00")
  tab.type("Amount", "20")
  tab.type("Envelope", "Food")
  for button in ["Save", "Edit Not itemized, Rent, $1,000.00"] { tab.click(button) }
  tab.type("Note", "Landlord")
  expect tab.is_visible("A note or a refund needs a date.") and tab.is_disabled("Save")
  tab.type("Date", "2027-02-01")
  tab.click("Save")
  expect entry_lines(tab) == [
    "Landlord Feb 1 Rent $1,000.00",
    "Not itemized Spending money $300.00",
    "Not itemized Food $390.25",
    "Total $1,690.25",
  ]
}

test "a change keeps what another tab has changed of the entry, and doesn't bring back a deleted one" {
  tab = open_envelopes(having_entered([(food, 5_00, "Jam")]))
  other = open_tab("/")
  tab.click("Edit Jam, Food, $5.00, Mar 1")
  tab.type("Amount", "6")
  for button in ["Envelopes", "Edit Jam, Food, $5.00, Mar 1"] { other.click(button) }
  other.type("Date", "2027-02-27")
  other.click("Save")
  tab.click("Save")
  for it in [tab, other] { it.type("Month to list", "February 2027") }
  expect entry_lines(other)[0] == "Jam Feb 27 Food $6.00"

  tab.click("Edit Jam, Food, $6.00, Feb 27")
  tab.type("Amount", "7")
  other.click("Delete Jam, Food, $6.00, Feb 27")
  tab.click("Save")
  expect tab.is_visible("That entry has been deleted in another tab.")
  expect entry_lines(other).last() == "Total $1,770.25"
}
