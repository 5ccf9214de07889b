import ./books { Rules }

const january = months.of(2027, 1)
const february = january + 1
const harbor = 2

// Harbor has paid 400 of January's 1,000, and should pay 700 more in February.
fn part_paid() -> Budget {
  rules = Rules { pay: 0, tax_rate: 0, envelopes: [] }
  var one = Budget { books: Books { start: january, opening_reserve: 0, rules } }
  one.add_client("Harbor")
  one.set_expected(january, harbor, 1000)
  one.set_received(january, harbor, 400)
  one.set_expected(february, harbor, 700)
  one
}

fn waiting(one: Budget) -> List<(Int, Int)> {
  one.awaited(february).map(it => (it.month - january, Int(it.amount)))
}

test "only the part that hasn't come is awaited" {
  expect waiting(part_paid()) == [(0, 600), (1, 700)]
}

test "a payment is still awaited a year later" {
  expect part_paid().awaited(february + 12).map(it => Int(it.amount)) == [600, 700]
}

test "a late payment arrives once, and isn't taken for this month's" {
  var one = part_paid()
  for _ in 0..2 { one.receive(harbor, january, february) }
  expect one.received(january, harbor) == 400 and one.received(february, harbor) == 600
  expect waiting(one) == [(1, 700)]
}

test "a postponed payment isn't hidden by money that came unexpectedly" {
  var one = part_paid()
  one.set_received(february, harbor, 5000)
  one.postpone(harbor, january, february)
  expect waiting(one) == [(1, 600)]
}

test "a total that's too large is refused, and nothing changes" {
  var one = part_paid()
  one.set_expected(february, harbor, money.max_amount)
  before = one
  expect one.receive(harbor, january, february) fails :too_large
  expect one == before
}

test "a client who's removed owes nothing, and what they paid stays" {
  var one = part_paid()
  one.remove_client(harbor)
  expect waiting(one).is_empty() and one.received(january, harbor) == 400
}

test "a budget reads back from JSON" {
  expect json.try_decode<Budget>(json.encode(part_paid())) == part_paid()
}
