import ./books { Rules }
import ./envelopes { Envelope }

const january = months.of(2027, 1)
const rent = Envelope { id: 2, name: "Rent", goal: :monthly(900), is_protected: true }
const insurance = Envelope { id: 3, name: "Insurance", goal: :yearly(600, 3), is_protected: true }

fn one_month() -> Books {
  rules = Rules { pay: 1500, tax_rate: 25, envelopes: [rent, insurance] }
  var one = Books { start: january, opening_reserve: 1000, rules }
  one.edit_month(january).received[8] = 2000
  one
}

test "tax and savings for bills aren't available to spend" {
  expect of(one_month(), january)
    == Today { reserve: 1000, tax: 500, bills: 200, everyday: 1300, money: 3000, available: 1300 }
}

test "an overdrawn reserve comes off what's available" {
  var overspent = one_month()
  overspent.edit_month(january).unitemized[envelopes.spare.id] = 1650
  expect of(overspent, january)
    == Today { reserve: -250, tax: 500, bills: 200, everyday: 900, money: 1350, available: 650 }
}
