// She types a payment under Received that was expected in another month.
import test_tabs { BrowserTab, css }
import ../rules/backup
import ../rules/budget { Budget }
import ../rules/money
import ../helpers {
  grid_lines, harbor, now, open_with, small_budget, steady_pay, todays_figures, type_in_cell,
}

with test_tabs

const received = 2
const february = "February 2027, $400.00 outstanding"
const june = "June 2027, $12,000.00 outstanding"

fn offered(tab: BrowserTab) -> List<Text> { tab.texts(css("dialog button")) }

fn waiting(tab: BrowserTab) -> List<Text> { tab.texts(css(".awaited li strong")) }

fn expected(tab: BrowserTab) -> Text { grid_lines(tab, 5)[2] }

test "a payment that comes early is counted once, and one Undo takes back the amount and the choice" {
  tab = open_with(small_budget())
  type_in_cell(tab, received, 2, "12,800")
  expect offered(tab) == [february, june, "None of these"]
  tab.click(june)
  expect expected(tab) == "Expected 4,400 14,000 - - -" and waiting(tab) == ["$400.00", "$1,200.00"]
  expect steady_pay(tab) == "$3,500.00" and tab.texts(css(".limit mark")) == ["July 2027"]
  expect todays_figures(tab).ends_with(" $20,029.75")

  tab.click("Undo")
  expect grid_lines(tab, 2)[0] == "Received 4,000 800"
  expect expected(tab) == "Expected 4,400 2,000 - - 12,000" and steady_pay(tab) == "$2,500.00"
  expect tab.is_disabled("Undo")
  tab.click("Redo")
  expect steady_pay(tab) == "$3,500.00" and offered(tab).is_empty()
}

test "a part of a payment leaves the rest expected" {
  tab = open_with(small_budget())
  type_in_cell(tab, received, 2, "5,800")
  tab.click(june)
  expect expected(tab) == "Expected 4,400 7,000 - - 7,000" and steady_pay(tab) == "$3,500.00"
}

test "a late payment that she types in is no longer waited for" {
  tab = open_with(small_budget())
  type_in_cell(tab, received, 2, "1,200")
  expect offered(tab) == [february, "None of these"]
  tab.click(february)
  expect waiting(tab) == ["$1,200.00"] and steady_pay(tab) == "$2,650.00"
  expect todays_figures(tab).ends_with(" $8,429.75")

  type_in_cell(tab, received, 2, "2,400")
  expect offered(tab).is_empty() and waiting(tab).is_empty()
}

// All that Harbor has paid, and all that they still owe.
fn paid_and_owed(saved: Budget) -> Int {
  List
    .filled_by(14, at => now - 1 + at)
    .sum(month => saved.received(month, harbor) + saved.still_expected(month, harbor))
}

test "whichever payment comes, in whichever month, it's counted once and naming it leaves today alone" {
  set_time_limit(120s)
  (typed_in, due, name) = each(
    (now - 1, now, "March"),
    (now - 1, now + 3, "June"),
    (now, now - 1, "February"),
    (now, now + 3, "June"),
  )
  small = small_budget()
  paid = small.still_expected(due, harbor) + each(0, small.still_expected(typed_in, harbor))
  tab = open_with(small)
  type_in_cell(
    tab,
    received,
    typed_in - now + 2,
    money.write(small.received(typed_in, harbor) + paid),
  )
  today = todays_figures(tab)
  if not offered(tab).is_empty() {
    tab.click(offered(tab).first_where(it => it.starts_with(name)) else name)
  }

  saved = backup.read(tab.stored(:local, "budget") else "") else panic("it was saved")
  expect saved.still_expected(due, harbor) == 0 and paid_and_owed(saved) == paid_and_owed(small)
  expect todays_figures(tab) == today
}
