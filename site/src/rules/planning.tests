import ./accounts
import ./lines { TypedCell }
import ./today

const january = months.of(2027, 1)
const now = january + 1
const food = Envelope { id: 2, name: "Food", goal: :monthly(300) }

fn paid_500() -> Budget {
  rules = Rules { pay: 500, tax_rate: 10, envelopes: [food] }
  Budget { books: Books { start: january, opening_reserve: 9000, rules }, next_id: food.id + 1 }
}

// The pay in each month from January to April.
fn pays(budget: Budget) -> List<Int> {
  List.filled_by(4, at => Int(accounts.sheet(budget.books, january + at).pay))
}

fn type_pay(edit budget: Budget, month: Month, amount: Cents?) {
  lines.save_cell(edit budget, TypedCell { subject: :pay, month, amount })
}

test "taking a second pay from next month doesn't bring the first one forward" {
  var one = paid_500()
  for pay in [800, 900] { set_future_pay(edit one.books, now, pay) }
  expect pays(one) == [500, 500, 900, 900]
}

test "taking a pay from next month keeps one that was typed for this month, and no later one" {
  var one = paid_500()
  for month in january..=now + 1 { type_pay(edit one, month, 450) }
  set_future_pay(edit one.books, now, 800)
  expect pays(one) == [450, 450, 800, 800]
}

test "clearing this month's pay goes back to its usual one, and not to next month's" {
  var one = paid_500()
  type_pay(edit one, now, 450)
  set_future_pay(edit one.books, now, 800)
  type_pay(edit one, now, none)
  expect pays(one) == [500, 500, 800, 800]
}

test "a change to an envelope begins this month, and doesn't bring next month's pay forward" {
  var one = paid_500()
  set_future_pay(edit one.books, now, 800)
  update_envelope(edit one.books, now, food, Envelope { ..food, goal: :monthly(100) })
  expect pays(one) == [500, 500, 800, 800]
  expect accounts.holdings(one.books, now + 1).pots[1].balance == 300 + 100 + 100
}

test "taking a pay leaves today alone after the clock has gone back" {
  var one = paid_500()
  update_envelope(edit one.books, now + 1, food, Envelope { ..food, goal: :yearly(600, 6) })
  before = today.of(one.books, now)
  set_future_pay(edit one.books, now, 800)
  expect today.of(one.books, now) == before
}

test "a change to an envelope moves no pay after the clock has gone back" {
  var one = paid_500()
  set_future_pay(edit one.books, now + 1, 800)
  update_envelope(edit one.books, now, food, Envelope { ..food, is_protected: true })
  expect pays(one) == [500, 500, 500, 800]
}
