import ./envelopes { Envelope }
import ./money { Cents }
import ./months

const january = months.of(2027, 1)
const food = Envelope { id: 2, name: "Food", goal: :monthly(300) }
const insurance = Envelope { id: 3, name: "Insurance", goal: :yearly(600, 3) }

// February, March and April, with no income.
fn spring(pay: Cents) -> List<Statement> {
  ranked = [envelopes.tax, food, insurance, envelopes.spare]
  sheets = List.filled_by(3, at => Sheet { month: january + 1 + at, income: 0, tax_rate: 0, pay })
  run(Holdings { reserve: 5000, pots: [] }.arranged(ranked), sheets)
}

test "everyday money is spent, and a bill is saved for and paid" {
  expect spring(700).map(it => it.closing.pots.map(pot => pot.balance))
    == [[0, 0, 300, 0], [0, 0, 0, 0], [0, 0, 50, 0]]
}

test "a bill that the pay can't save for is left short, and the reserve isn't touched" {
  march = spring(500)[1]
  expect march.closing.pots[2].still_to_spend(january + 2) == 200
  expect march.closing.reserve == 4000
}
