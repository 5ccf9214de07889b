// Tax and protected envelopes keep their figures when the reserve is overdrawn, so they can show
// money that she no longer has.
import ./ledger { Holdings }

// How much of her tax and protected money isn't there, and how much of that is tax.
pub data Shortfall { amount: Int, tax: Int }

// Tax is the last to go.
pub fn of(held: Holdings) -> Shortfall? {
  spec real = max(0, held.worth())
  claim (result is none) == (put_by(held) <= real)
  claim if result is some(short) {
    short.amount == put_by(held) - real and short.tax == max(0, tax_money(held) - real)
  }

  money = max(0, held.reserve + held.pots.sum(pot => pot.balance))
  kept = held.pots.filter(pot => not pot.envelope.can_be_raided())
  amount = kept.sum(pot => pot.balance) - money
  tax = kept.filter(pot => pot.envelope.goal is :tax).sum(pot => pot.balance) - money
  if amount > 0 { Shortfall { amount, tax: max(0, tax) } } else { none }
}

// She really has all the tax and protected money that's shown, apart from what's said to be
// missing.
pub spec fn is_backed(held: Holdings, short: Shortfall) -> Bool {
  real = max(0, held.worth())
  put_by(held) - short.amount <= real and tax_money(held) - short.tax <= real
}

spec fn put_by(held: Holdings) -> Int {
  held.pots.sum(pot => if pot.envelope.goal is :tax or pot.envelope.is_protected {
    pot.balance
  } else {
    0
  })
}

spec fn tax_money(held: Holdings) -> Int {
  held.pots.sum(pot => if pot.envelope.goal is :tax { pot.balance } else { 0 })
}
