import test_tabs { css }
import ../rules/planning
import ../helpers {
  cards, cell, cell_field, food, grid_lines, having_entered, having_spent, name_button, now,
  open_envelopes, small_budget, steady_pay, treats, type_in_cell,
}

with test_tabs

test "the pay is shared out, and the bill is saved for again once it's paid" {
  expect grid_lines(open_envelopes(small_budget()), 5) == [
    "Tax 1,000 200 - - 3,000",
    "Pay 2,000 2,000 2,000 2,000 2,000",
    "Rent 1,000 1,000 1,000 1,000 1,000",
    "Food 400 400 400 400 400",
    "Insurance 150 150 150 150 50",
    "Treats 100 100 100 100 100",
    "Spending money 350 350 350 350 450",
  ]
}

test "spending is real up to this month, and a forecast after it" {
  tab = open_envelopes(small_budget())
  tab.click("Spent")
  expect grid_lines(tab, 4) == [
    "All spending 1,770.25 - 1,850 2,450",
    "Tax - - - -",
    "Rent 1,000 - 1,000 1,000",
    "Food 370.25 - 400 400",
    "Insurance - - - 600",
    "Treats 100 - 100 100",
    "Spending money 300 - 350 350",
  ]
  tab.double_click(cell(tab, "Food", "Apr"))
  expect tab.count(css("input")) == 0
}

test "what's left adds up to her money in every month" {
  tab = open_envelopes(small_budget())
  tab.click("Left")
  expect grid_lines(tab, 4) == [
    "All your money 7,229.75 8,029.75 5,529.75 3,079.75",
    "Reserve 6,000 4,600 3,500 1,500",
    "Tax 1,000 1,200 1,500 1,500",
    "Rent - 1,000 - -",
    "Food 29.75 429.75 29.75 29.75",
    "Insurance 150 300 450 -",
    "Treats - 100 - -",
    "Spending money 50 400 50 50",
  ]
}

test "a forgotten receipt from last month is covered then, and rolls forward" {
  tab = open_envelopes(small_budget())
  tab.click("Spent")
  type_in_cell(tab, "Food", "Feb", "370.25 + 49.75")
  expect tab.texts(css("td [data-mark=over]")) == ["▲ 420"]
  expect cards(tab)
    .ends_with("Food $400.00 Insurance $300.00 Treats $100.00 Spending money $380.00")
  tab.click("Left")
  expect tab.texts(css("td [data-mark=raided]")) == ["▼ 30"]
}

test "a month can be skipped for a bill, which the later ones make up, and Delete undoes that" {
  tab = open_envelopes(small_budget())
  type_in_cell(tab, "Insurance", "Mar", "0")
  expect grid_lines(tab, 4)[4] == "Insurance 150 • 0 225 225"
  tab.click(cell(tab, "Insurance", "Mar"))
  tab.press("delete")
  expect grid_lines(tab, 4)[4] == "Insurance 150 150 150 150"
}

test "a lower pay for one month leaves the last envelopes short, and raises the steady pay" {
  tab = open_envelopes(small_budget())
  type_in_cell(tab, "Pay", "Mar", "1500")
  expect grid_lines(tab, 3)[1] == "Pay 2,000 1,500 2,000"
  expect tab.texts(css(".this-month [data-mark=short]")) == ["! 100", "! 0"]

  // With no more income after June, the reserve only has 1,000 left for November.
  expect tab.texts(cell(tab, "Pay", "Nov")) == ["! 1,000"]
  tab.click("Income and pay")
  expect steady_pay(tab) == "$2,750.00"
}

test "a new pay fills the months to come, even one that she had typed over" {
  tab = open_envelopes(small_budget())
  type_in_cell(tab, "Pay", "May", "900")
  tab.click("Income and pay")
  tab.click("Draw this from April")
  tab.click("Envelopes")
  expect grid_lines(tab, 4)[1] == "Pay 2,000 2,000 2,500 2,500"
}

test "a removed envelope keeps its past" {
  tab = open_envelopes(having_spent(food, 1))
  tab.click(name_button(tab, "Treats"))
  tab.click("Remove")
  expect grid_lines(tab, 3)[5..] == ["Spending money 350 450 450", "Treats 100 - -"]
}

test "the forecast marks a bill that won't be met" {
  tab = open_envelopes(small_budget())
  type_in_cell(tab, "Insurance", "May", "20")
  tab.click("Spent")
  expect grid_lines(tab, 4)[4] == "Insurance - - - ! 470"
}

test "a cell that came up short opens with what was asked for, so Enter doesn't lower it" {
  var thin = small_budget()
  thin.books.opening_reserve = 0
  tab = open_envelopes(thin)
  expect grid_lines(tab, 2)[1] == "Pay 2,000 ! 1,600" and grid_lines(tab, 2)[5] == "Treats 100 ! 50"
  for (line, asked) in [("Pay", "2000"), ("Treats", "100")] {
    tab.double_click(cell(tab, line, "Mar"))
    expect tab.value(cell_field) == asked
    tab.press("escape")
  }
}

test "an overdrawn reserve is marked, and comes off the total" {
  tab = open_envelopes(having_spent(food, 5929_75))
  tab.click("Left")
  expect grid_lines(tab, 2)[..2] == ["All your money 7,229.75 2,100", "Reserve 6,000 ▲ -400"]
}

test "an envelope that was removed months ago still counts in the months that it had" {
  var older = small_budget()
  older.books.start = now - 3
  older.books.edit_month(now - 1).unitemized[treats] = 0
  planning.remove_envelope(edit older.books, now - 2, treats)
  tab = open_envelopes(older)
  tab.click("Left")
  expect grid_lines(tab, 1)[0] == "All your money 5,000"
    and grid_lines(tab, 2).last() == "Treats 100 -"
}

test "an overdrawn reserve is copied with its sign" {
  tab = open_envelopes(having_spent(food, 5929_80))
  tab.click("Left")
  tab.click(cell(tab, "Reserve", "Mar"))
  tab.press("ctrl+c")
  expect (tab.copied() else "").replace("\"", "").trim() == "-400.05"
}

test "a Spent cell takes no less than its other entries, and clearing it leaves those" {
  tab = open_envelopes(having_entered([(food, 42_10, "Market"), (food, 18_00, "Bakery")]))
  tab.click("Spent")
  type_in_cell(tab, "Food", "Mar", "100")
  expect grid_lines(tab, 2)[3] == "Food 370.25 100"
  for typed in ["50", "0"] {
    type_in_cell(tab, "Food", "Mar", typed)
    expect grid_lines(tab, 2)[3] == "Food 370.25 100"
  }

  expect tab.texts(css(".toast")).any(
    it => it.starts_with(
      "The itemized entries for Food in March 2027 come to $60.10, so it can't be less. Nothing was changed."
    )
  )
  tab.click(cell(tab, "Food", "Mar"))
  tab.press("delete")
  expect grid_lines(tab, 2)[3] == "Food 370.25 60.10"
}

test "one cell that's too low refuses the whole paste" {
  tab = open_envelopes(having_entered([(food, 60_10, "")]))
  tab.click("Spent")
  before = grid_lines(tab, 2)
  tab.click(cell(tab, "Rent", "Feb"))
  tab.paste(css("[role=grid]"), "900\t5\n300\t60.09")
  expect grid_lines(tab, 2) == before and tab.is_disabled("Undo")
  expect not tab.is_visible("Changed 4 cells")
  tab.paste(css("[role=grid]"), "900\t5\n300\t60.10")
  expect grid_lines(tab, 2)[2..4] == ["Rent 900 5", "Food 300 60.10"]
  expect tab.is_visible("Changed 3 cells")
}

test "a cell with a refund can be typed below zero, and cleared when it comes to nothing" {
  tab = open_envelopes(having_entered([(treats, -60_00, "")]))
  tab.click("Spent")
  for (typed, shown) in [("-20", "-20"), ("-60.01", "-20"), ("0", "-")] {
    type_in_cell(tab, "Treats", "Mar", typed)
    expect grid_lines(tab, 2)[5] == "Treats 100 {shown}"
  }

  tab.click(cell(tab, "Treats", "Mar"))
  tab.press("delete")
  expect grid_lines(tab, 2)[5] == "Treats 100 -60"
}

test "clearing a cell whose entries are all itemized leaves nothing to undo" {
  tab = open_envelopes(having_entered([(food, 60_10, "")]))
  tab.click("Spent")
  tab.click(cell(tab, "Food", "Mar"))
  tab.press("delete")
  expect grid_lines(tab, 2)[3] == "Food 370.25 60.10" and tab.is_disabled("Undo")
}

test "Enter on an envelope's name opens its form, and on Tax's it opens nothing" {
  tab = open_envelopes(small_budget())
  tab.click(cell(tab, "Tax", "Feb"))
  for key in ["left", "enter"] { tab.press(key) }
  expect tab.count(css("dialog")) == 0
  for key in ["down", "down", "down", "enter"] { tab.press(key) }
  expect tab.texts(css("dialog h2")) == ["Edit envelope"] and tab.value("Name") == "Food"
}
