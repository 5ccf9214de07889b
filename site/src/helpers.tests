// What the page tests share.
import clock { FakeClock }
import json
import test_tabs { BrowserTab, css, open_blank_tab }
import time
import ./rules/backup
import ./rules/books { Books, ItemizedEntry, Rules }
import ./rules/budget { Budget }
import ./rules/envelopes { Envelope }
import ./rules/money { Cents, Signed }
import ./rules/months

// A test's clock starts on the first of March 2027.
pub const now = months.of(2027, 3)

pub const harbor = 2
pub const rent = 3
pub const food = 4
pub const insurance = 5
pub const treats = 6

// A budget that's small enough to work out by hand. It began last month, and looks four months
// ahead. With 25% tax and a pay of $2,000, it goes like this:
//
//                   Feb     Mar   Apr   May      Jun   Jul
//     Received    4,000     800
//     Expected    4,400   2,000               12,000
//     Reserve     6,000   4,600
pub fn small_budget() -> Budget {
  ranked: List<Envelope> = [
    Envelope { id: rent, name: "Rent", goal: :monthly(1000_00), is_protected: true },
    Envelope { id: food, name: "Food", goal: :monthly(400_00) },
    Envelope { id: insurance, name: "Insurance", goal: :yearly(600_00, 5), is_protected: true },
    Envelope { id: treats, name: "Treats", goal: :monthly(100_00) },
  ]
  rules = Rules { pay: 2000_00, tax_rate: 25, envelopes: ranked }
  books = Books { start: now - 1, opening_reserve: 5000_00, rules }
  var small = Budget { books, cushion: 500_00, horizon: 4 }
  small.add_client("Harbor")
  small.next_id = treats + 1
  small.set_received(now - 1, harbor, 4000_00)
  small.set_received(now, harbor, 800_00)
  small.set_expected(now - 1, harbor, 4400_00)
  small.set_expected(now, harbor, 2000_00)
  small.set_expected(now + 3, harbor, 12000_00)
  small.books.edit_month(now - 1).unitemized =
    Map.of_pairs([(rent, 1000_00), (food, 370_25), (treats, 100_00), (envelopes.spare.id, 300_00)])
  small
}

pub fn clock_at(moment: Str) -> FakeClock {
  FakeClock { ms: (time.parse(moment) else panic("it's a date and a time")).ms() }
}

// Saves a budget from outside the page, as another tab does. It may not have heard of that yet.
pub fn store(tab: BrowserTab, saved: Budget, is_heard: Bool = true) {
  tab.store(:local, "budget", json.encode(saved), is_heard: is_heard)
}

pub fn stored(tab: BrowserTab) -> Budget {
  backup.read(tab.stored(:local, "budget") else "") else panic("it was saved")
}

pub fn open_with(saved: Budget, zone: Str = "UTC") -> BrowserTab {
  open_with_json(json.encode(saved), zone: zone)
}

// For a budget that an earlier build has saved.
pub fn open_with_json(saved: Str, zone: Str = "UTC") -> BrowserTab {
  tab = open_blank_tab()
  tab.set_time_zone(zone)
  tab.store(:local, "budget", saved)
  tab.visit("/")
  tab
}

// With no budget it shows the sample, and with no size it's as large as any other tab.
pub fn open_on_touch_screen(saved: Budget? = none, size: (Int, Int)? = none) -> BrowserTab {
  tab = open_blank_tab()
  tab.add_touch_screen()
  if size is some((width, height)) { tab.resize(width, height) }
  if saved is some(budget) { store(tab, budget) }
  tab.visit("/")
  tab
}

pub const small_phone = (320, 640)

pub fn open_on_phone(saved: Budget) -> BrowserTab {
  open_on_touch_screen(saved: saved, size: (390, 800))
}

pub fn download_backup(tab: BrowserTab) -> List<u8> {
  for button in ["More", "Backup…", "Download a copy"] { tab.click(button) }
  tab.downloads()[0].body
}

pub fn restore_backup(tab: BrowserTab, contents: [u8]) {
  for button in ["More", "Backup…"] { tab.click(button) }
  tab.add_file("backup.json", "application/json", contents)
  tab.type(css("input[type=file]"), "backup.json")
}

// What's available, and then everyday envelopes, yearly bills, tax, the reserve and their total.
pub fn todays_figures(tab: BrowserTab) -> Text { tab.texts(css(".today dd")).join(" ") }

pub fn steady_pay(tab: BrowserTab) -> Text { tab.texts(css(".figure strong")).join(" ") }

pub const cell_field = css(".month-grid input")

// A cell of the grid that's showing, found by what she reads beside it and above it, as in "Food"
// and "Mar". A client has two lines, which are "Received: Harbor" and "Expected: Harbor".
pub fn cell(tab: BrowserTab, line: Str, month: Str) -> Text {
  column = tab.texts(css(".month-grid th:not(:first-child)"))
      .find_where(it => it.starts_with(month))
    else panic("the grid doesn't show {month}")
  nth_cell(line_number(tab, line), column + 1)
}

fn line_number(tab: BrowserTab, line: Str) -> Int {
  names = tab.texts(css(".month-grid tbody tr[aria-rowindex] > :first-child"))
  var number = 0
  for name in line.split_text(": ") {
    number += 1 + (names[number..].find_where(it => it == name) else panic("no line is {line}"))
  }

  number
}

// For a test that goes by position. The headings are line 0, and the names are column 0.
pub fn nth_cell(line: Int, column: Int) -> Text {
  css(".month-grid tr[aria-rowindex=\"{line + 1}\"] > :nth-child({column + 1})")
}

// Leaves the cell open.
pub fn open_and_type(tab: BrowserTab, target: Str, text: Str) {
  tab.double_click(target)
  tab.type(cell_field, text)
}

pub fn type_in_cell(tab: BrowserTab, line: Str, month: Str, text: Str) {
  open_and_type(tab, cell(tab, line, month), text)
  tab.press("enter")
}

// A line's name, which opens the form for its client or its envelope.
pub fn name_button(tab: BrowserTab, line: Str) -> Text {
  css(".month-grid tr[aria-rowindex=\"{line_number(tab, line) + 1}\"] .name")
}

// Each line of the grid as its name and its first few months, with a dash for an empty cell.
pub fn grid_lines(tab: BrowserTab, month_count: Int) -> List<Text> {
  List.filled_by(tab.count(css(".month-grid tbody tr[aria-rowindex]")), line => {
    texts = List.filled_by(month_count + 1, month => tab.texts(nth_cell(line + 1, month)).join(""))
    texts.map(text => if text.is_empty() { "-" } else { text }).join(" ")
  })
}

pub fn open_envelopes(saved: Budget) -> BrowserTab {
  tab = open_with(saved)
  tab.click("Envelopes")
  tab
}

// Each envelope's name and what it holds, in the order that they're shown.
pub fn cards(tab: BrowserTab) -> Text { tab.texts(css(".envelope h3, .envelope .holds")).join(" ") }

// The small budget, with this much spent from one envelope in March.
pub fn having_spent(id: Int, amount: Cents) -> Budget {
  var small = small_budget()
  small.books.edit_month(now).unitemized[id] = amount
  small
}

// The small budget, with these entries for the first of March. Each has its envelope and its note.
pub fn having_entered(entries: [(Int, Signed, Text)]) -> Budget {
  var small = small_budget()
  for (envelope, amount, note) in entries {
    id = small.new_id()
    small.books.edit_month(now).itemized.push(ItemizedEntry { id, envelope, day: 1, amount, note })
  }

  small
}

// Records an entry with Spend. It's a refund if the amount has a minus sign.
pub fn record(tab: BrowserTab, envelope: Str, amount: Str, note: Str = "", date: Str? = none) {
  tab.click("Spend from {envelope}")
  if amount.starts_with("-") { tab.click("Refund") }
  tab.type("Amount", amount.replace("-", ""))
  if not note.is_empty() { tab.type("Note", note) }
  if date is some(day) { tab.type("Date", day) }
  tab.click("Record it")
}

// Opens Move money and fills it in, which leaves its preview showing.
pub fn propose_move(tab: BrowserTab, amount: Str, from: Str, to: Str) {
  tab.click("Move money")
  for (field, text) in [("Amount", amount), ("From", from), ("To", to)] { tab.type(field, text) }
}

pub fn move_money(tab: BrowserTab, amount: Str, from: Str, to: Str) {
  propose_move(tab, amount, from, to)
  tab.click("Move it")
}

// Each entry that's listed, and then their total.
pub fn entry_lines(tab: BrowserTab) -> List<Text> {
  tab.texts(css(".entries tbody tr:has(button)")) + tab.texts(css(".entries .total"))
}

// What a spreadsheet may put on the clipboard for more than one cell. Some have a blank, a word or
// more rows than a grid does.
pub const several_cells: List<Text> = [
  "450\r\n900\r\n",
  "450\n900",
  "450\r900",
  "450\t900",
  "450\t900\r\n",
  "5000\t2\n3\t4\n",
  "450\t",
  "\t900",
  "450\r\n\r\n",
  "\n900",
  "450\nlots",
  "80 +\n15",
  "100\n".repeat(9),
]
