import ./books { Books, Rules }
import ./envelopes { Envelope }
import ./planning

const january = months.of(2027, 1)
const now = january + 1
const harbor = 2

// The reserve has 1,400 today. 800 is late, 400 more should come this month and 4,000 in May.
fn waiting() -> Budget {
  rules = Rules { pay: 300, tax_rate: 25, envelopes: [] }
  books = Books { start: january, opening_reserve: 2000, rules }
  var one = Budget { books, horizon: 4, cushion: 100 }
  one.add_client("Harbor")
  for (ahead, amount) in [(0, 800), (1, 400), (4, 4000)] {
    one.set_expected(january + ahead, harbor, amount)
  }

  one
}

test "the steady pay counts on what's expected after tax, but not on what's late" {
  seen = of(waiting(), now)
  expect seen.today.reserve == 1400 and seen.month_end.closing.reserve == 1700
  expect seen.steady.pay == 800 and seen.limiting_month() == months.of(2027, 4)
  expect seen.reserves(800) == [900, 100, 2300, 1500]
}

test "late payment and no payment each give a lower pay" {
  seen = of(waiting(), now)
  expect seen.pay_if_late(100) == 533
  expect seen.pay_if_nothing_comes(100) == 325
}

test "late payment never gives a higher pay, even if this month's pay hangs on it" {
  var one = Budget { ..waiting(), cushion: 0 }
  one.books.opening_reserve = 0
  seen = of(one, now)
  expect seen.steady.pay == 0 and seen.pay_if_late(0) == 0
}

test "each month has its own statement" {
  seen = of(waiting(), now)
  for month in january..=now + 12 { expect seen.statement(month)?.sheet.month == month }
  expect seen.statement(january - 1) is none and seen.statement(now + 13) is none
}

test "no expected income changes today" (hopes: List<(u8, Cents)>) {
  var one = waiting()
  for (ahead, amount) in hopes { one.set_expected(january + ahead % 14, harbor, amount) }
  expect of(one, now).today == of(waiting(), now).today
}

test "a tried pay is judged by what a bill would ask for at that pay, and only up to the horizon" {
  var one = waiting()
  one.books.rules.envelopes = [Envelope { id: 3, name: "Insurance", goal: :yearly(1200, 12) }]
  one.books.edit_month(now + 5).wanted[3] = 5000

  // At a pay of nothing the bill falls further behind each month, but at 100 it keeps up.
  planning.set_future_pay(edit one.books, now, 0)
  seen = of(one, now)
  expect seen.coming[1].closing.pots[1].wanted > 100 and seen.gap_at(100) is none
  expect seen.gap_at(99) == Gap { month: now + 1, pay: 99, missing: 1 }
  expect of(Budget { ..one, horizon: 5 }, now).gap_at(100)?.month == now + 5
}
