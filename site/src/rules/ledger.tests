const january = months.of(2027, 1)
const rent = Envelope { id: 2, name: "Rent", goal: :monthly(900), is_protected: true }
const food = Envelope { id: 3, name: "Food", goal: :monthly(300) }

fn holding(reserve: Int) -> Holdings {
  Holdings { reserve, pots: [] }.arranged([envelopes.tax, rent, food, envelopes.spare])
}

fn sheet(income: Int, pay: Cents, spent: List<(Int, Int)> = []) -> Sheet {
  Sheet { month: january, income, tax_rate: 25, pay, spent: Map.of_pairs(spent) }
}

// The reserve, and then each pot.
fn figures(holdings: Holdings) -> List<Int> {
  [holdings.reserve] + holdings.pots.map(pot => pot.balance)
}

test "tax comes off the top, and pay fills the envelopes" {
  expect figures(settle(holding(100), sheet(4000, 1500)).closing) == [1600, 1000, 900, 300, 300]
}

test "a reserve that can't give the whole pay fills the important envelopes first" {
  statement = settle(holding(250), sheet(1000, 1500))
  expect statement.pay == 1000
  expect figures(statement.closing) == [0, 250, 900, 100, 0]
}

test "a typed amount takes the place of the usual one" {
  typed = Sheet { ..sheet(0, 1500), wanted: Map.of_pairs([(food.id, 450)]) }
  expect figures(settle(holding(1500), typed).closing) == [0, 0, 900, 450, 150]
}

test "a tax bill that's more than was put by overdraws the reserve, and leaves the rent" {
  statement = settle(holding(1200), sheet(400, 1500, spent: [(envelopes.tax.id, 1000)]))
  expect figures(statement.closing) == [-300, 0, 900, 0, 0]

  next = settle(statement.closing.rolled_forward(), sheet(800, 1500))
  expect next.pay == 300
  expect figures(next.closing) == [0, 200, 1200, 0, 0]
}

test "balances follow their envelopes, and a removed one's goes to the reserve" {
  closing = settle(holding(2000), sheet(0, 1600)).closing
  books = Envelope { id: 4, name: "Books", goal: :monthly(10) }
  next = closing.rolled_forward().arranged([envelopes.tax, books, food, envelopes.spare])
  expect figures(next) == [1300, 0, 0, 300, 400]
}

test "spending from a removed envelope comes out of spending money" {
  statement = settle(holding(1500), sheet(0, 1500, spent: [(99, 120)]))
  expect figures(statement.closing) == [0, 0, 900, 300, 180]
}

test "a refund goes to its envelope untaxed, which can then cover a more important one" {
  statement = settle(holding(1200), sheet(0, 1200, spent: [(food.id, -50), (rent.id, 1230)]))
  expect figures(statement.closing) == [0, 0, 0, 20, 0]
}

test "what the bank lacks comes from spending money once that has covered overspending, then the reserve" {
  overspent = sheet(0, 1500, spent: [(rent.id, 1000)])
  for (bank, expected) in [
    (950, [500, 0, 0, 300, 150]),
    (-10, [-310, 0, 0, 300, 0]),
    (1040, [540, 0, 0, 300, 200]),
  ] {
    statement = settle(holding(2000), Sheet { ..overspent, bank })
    expect figures(statement.closing) == expected and statement.unexplained == bank - 1000
  }
}

fn moving(from: Place, to: Place, amount: Cents, month: Sheet) -> Sheet {
  Sheet { ..month, moves: [Move { id: 9, from, to, amount }] }
}

test "a move counts after the pay is shared out, so it neither tops that up nor cuts it short" {
  given_back = settle(holding(1000), moving(rent.id, none, 400, sheet(0, 1500)))
  expect given_back.pay == 1000 and figures(given_back.closing) == [400, 0, 500, 100, 0]

  overdrawn = settle(holding(1500), moving(none, food.id, 400, sheet(0, 1500)))
  expect overdrawn.pay == 1500 and figures(overdrawn.closing) == [-400, 0, 900, 700, 300]
}

test "a move counts before overspending is covered, and can itself overspend its source" {
  overspent = sheet(0, 1500, spent: [(rent.id, 1000)])
  expect figures(settle(holding(1500), moving(food.id, rent.id, 70, overspent)).closing)
    == [0, 0, 0, 230, 270]
  expect figures(settle(holding(1500), moving(food.id, rent.id, 350, sheet(0, 1500))).closing)
    == [0, 0, 1250, 0, 250]
}
