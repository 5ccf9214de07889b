import test_tabs { BrowserTab, css, open_blank_tab, open_tab, wait }
import ./rules/books { ItemizedEntry }
import ./rules/ledger { Move }
import ./helpers {
  cards, entry_lines, food, harbor, move_money, now, nth_cell, open_envelopes, open_on_touch_screen,
  open_with, record, small_budget, small_phone, steady_pay, store, todays_figures, type_in_cell,
}

with test_tabs

test "a first visit shows the sample" {
  tab = open_tab("/")
  expect steady_pay(tab) == "$3,756.07"
  tab.click("Envelopes")
  expect entry_lines(tab).size == 7 and entry_lines(tab).last() == "Total $1,997.36"
  expect tab.texts(css(".checks strong")) == ["Unexplained: $23.40 missing"]
}

test "the example in README.md gives the figures that it says" {
  tab = open_tab("/")
  tab.click("Start your own")
  for (field, text) in [
    ("Starting reserve", "6000"),
    ("Monthly pay", "2000"),
    ("Tax rate", "25"),
    ("Cushion", "500"),
    ("Look ahead", "6 months"),
  ] {
    tab.type(field, text)
  }

  tab.click("Start")
  today = "$2,000.00 $2,000.00 $0.00 $0.00 $4,000.00 $6,000.00"
  expect todays_figures(tab) == today and steady_pay(tab) == "$583.33"

  type_in_cell(tab, "Expected: My first client", "Jun", "12000")
  expect steady_pay(tab) == "$1,750.00" and tab.texts(css(".limit mark")) == ["May 2027"]
  expect todays_figures(tab) == today
  expect tab.texts(css(".alerts li"))
    == ["At the pay that you've planned, the reserve is below its cushion in May 2027."]

  tab.click("Draw this from April")
  expect tab.is_visible("Your pay is $2,000.00 this month, and $1,750.00 in April.")
  expect tab.count(css(".alerts li")) == 0
}

test "today's money adds up, and leaves out what's only expected" {
  // She began with 5,000, has received 4,800 and has spent 1,770.25.
  expect todays_figures(open_with(small_budget()))
    == "$1,929.75 $1,929.75 $300.00 $1,200.00 $4,600.00 $8,029.75"
}

test "the steady pay is shown with the month that limits it" {
  // The reserve should end this month with 5,500, of which 5,000 has to last two months.
  tab = open_with(small_budget())
  expect steady_pay(tab) == "$2,500.00"
  expect tab.texts(css(".span")) == ["April 2027 to July 2027, after tax"]
  expect tab.texts(css(".limit mark")) == ["May 2027"]
  expect tab.texts(css(".what-ifs dd")) == ["$1,666.66", "$1,025.00"]
}

test "a change can be undone and redone, by button or by key" {
  tab = open_with(small_budget())
  expect tab.is_disabled("Undo")
  type_in_cell(tab, "Expected: Harbor", "Apr", "400")
  type_in_cell(tab, "Expected: Harbor", "May", "800")
  tab.press("ctrl+z")
  expect steady_pay(tab) == "$2,650.00"
  tab.click("Undo")
  expect steady_pay(tab) == "$2,500.00" and tab.is_disabled("Undo")
  tab.press("ctrl+shift+z")
  tab.reload()
  expect steady_pay(tab) == "$2,650.00"
}

test "Ctrl+Y brings back a change that Ctrl+Z has undone" {
  tab = open_with(small_budget())
  type_in_cell(tab, "Expected: Harbor", "Apr", "400")
  expect steady_pay(tab) == "$2,650.00"
  tab.press("ctrl+z")
  expect steady_pay(tab) == "$2,500.00"
  tab.press("ctrl+y")
  expect steady_pay(tab) == "$2,650.00"
}

test "two tabs keep each other's changes, and neither can undo the other's" {
  first = open_with(small_budget())
  second = open_tab("/")
  type_in_cell(first, "Expected: Harbor", "Apr", "400")
  type_in_cell(second, "Expected: Harbor", "May", "800")
  expect steady_pay(first) == "$2,950.00" and steady_pay(second) == "$2,950.00"
  expect first.is_disabled("Undo") and not second.is_disabled("Undo")
}

test "undo doesn't erase a change that this tab hasn't heard of yet" {
  tab = open_with(small_budget())
  type_in_cell(tab, "Expected: Harbor", "Apr", "400")
  var newer = small_budget()
  newer.cushion = 0
  store(tab, newer, is_heard: false)
  tab.click("Undo")
  expect steady_pay(tab) == "$2,750.00"
}

test "a page that's left open rolls into the new month, by her own clock" {
  // In Honolulu, the test begins an hour before the end of February.
  var february = small_budget()
  february.set_received(now, harbor, 0)
  tab = open_with(february, zone: "Pacific/Honolulu")
  expect todays_figures(tab) == "$79.75 $79.75 $150.00 $1,000.00 $6,000.00 $7,229.75"
  expect steady_pay(tab) == "$2,433.33"

  // March's pay is drawn, and February's last 400 becomes late and is no longer counted on.
  wait(61m)
  expect todays_figures(tab) == "$1,929.75 $1,929.75 $300.00 $1,000.00 $4,000.00 $7,229.75"
  expect steady_pay(tab) == "$2,500.00"
}

test "both screens fit a phone, where the grids scroll and keep their figures whole" {
  tab = open_tab("/")
  tab.resize(360, 740)
  for screen in ["Income and pay", "Envelopes"] {
    tab.click(screen)
    expect not tab.overflows_horizontally(css("html"))
    expect tab.bounding_box(nth_cell(1, 1)).width >= 80.0
  }
}

fn shows_this_month(tab: BrowserTab) -> Bool {
  (box, names) = (tab.bounding_box(css(".month-grid")), tab.bounding_box(nth_cell(1, 0)))
  month = tab.bounding_boxes(css("td.this-month"))[0]
  names.x + names.width - 1.0 <= month.x and month.x + month.width <= box.x + box.width
}

test "on a phone, each grid opens with this month in view, and so does a new budget's" {
  set_time_limit(120s)
  tab = open_blank_tab()
  tab.resize(each(320, 390), 740)
  tab.visit("/")
  expect shows_this_month(tab) and tab.bounding_box(css(".sample")).y == 0.0
  for button in ["Envelopes", "Spent", "Left", "Start your own"] {
    tab.click(button)
    expect shows_this_month(tab)
  }

  tab.click("Start")
  expect shows_this_month(tab)
}

test "an entry and a balance can be given on a phone, and the grid stays where she has scrolled it" {
  set_time_limit(120s)
  tab = open_on_touch_screen(size: small_phone)
  tab.tap("Envelopes")
  tab.scroll_by(css(".month-grid"), 200.0, 0.0)
  left = tab.bounding_box(nth_cell(1, 1)).x
  record(tab, "Groceries", "-12,345.67", note: "w".repeat(80))
  expect entry_lines(tab).last() == "Total -$10,348.31"
    and tab.bounding_box(nth_cell(1, 1)).x == left

  tab.tap("Check January 2027")
  tab.type("Bank balance", "-1")
  tab.tap("Save")
  expect tab.count(css(".checks strong")) == 2
  for box in ["html", ".entry-table", ".check-table"] {
    expect not tab.overflows_horizontally(css(box))
  }

  tab.resize(1024, 768)
  expect not tab.overflows_horizontally(css(".entry-table"))
}

test "whatever has a tooltip can take the focus" {
  tab = open_tab("/")
  for screen in ["Income and pay", "Envelopes"] {
    tab.click(screen)

    // The two fixed envelopes have the same words in a sentence beside them.
    tips = "[data-tip]:not(.fixed-rank .seal)"
    expect tab.count(css(tips)) > 3 and tab.count(css("{tips}:not(button, [tabindex])")) == 0
  }
}

test "random clicking and typing never breaks the page" {
  set_time_limit(120s)
  tab = open_tab("/")
  tab.run_random_steps(120)
}

test "ten years of books still add up, and can be typed in" {
  set_time_limit(120s)
  var decade = small_budget()
  decade.books.start = now - 120
  for month in now - 120..now - 1 {
    decade.set_received(month, harbor, 4000_00)
    decade.books.edit_month(month).unitemized[food] = 500_00
  }

  tab = open_with(decade)
  type_in_cell(tab, "Received: Harbor", "Mar", "900")
  expect tab.texts(css(".all dd")) == ["$424,629.75"]
}

test "ten years of 100 entries a month can be added to, and are still there after a reload" {
  set_time_limit(120s)
  var decade = small_budget()
  decade.books.start = now - 120
  for month in now - 120..=now {
    for count in 0..100 {
      entry = ItemizedEntry {
        id: decade.new_id(),
        envelope: food,
        day: 1,
        amount: 3_00,
        note: "The market on the corner, {count}",
      }

      decade.books.edit_month(month).itemized.push(entry)
    }
  }

  tab = open_envelopes(decade)
  record(tab, "Food", "12", date: "2017-03-31")
  tab.reload()
  tab.click("Envelopes")
  tab.type("Month to list", "March 2017")
  expect entry_lines(tab)[0] == "Purchase Mar 31 Food $12.00"
    and entry_lines(tab).last() == "Total $312.00"

  // That's 8,029.75, less 121 months of 300, less the 12.
  expect tab.texts(css(".all dd")) == ["-$28,282.25"]
}

test "ten years of 30 moves a month can be added to" {
  set_time_limit(120s)
  var decade = small_budget()
  decade.books.start = now - 120
  for month in now - 120..=now {
    if month < now - 1 { decade.set_received(month, harbor, 4000_00) }
    for _ in 0..30 {
      move = Move { id: decade.new_id(), from: food, to: none, amount: 1_00 }
      decade.books.edit_month(month).moves.push(move)
    }
  }

  tab = open_envelopes(decade)
  move_money(tab, "12", "Rent", "Food")

  // That's 429.75, and 119 more months of 400, less 121 of 30, and the 12.
  expect cards(tab).contains("Food $44,411.75") and tab.count(css(".moves li")) == 31
}

test "the bar shows each part of her money in proportion" {
  parts = open_with(small_budget()).bounding_boxes(css(".today .bar span"))
  whole = parts.sum(part => part.width)
  expect parts.map(part => (100.0 * part.width / whole).round()) == [24.0, 4.0, 15.0, 57.0]
}
