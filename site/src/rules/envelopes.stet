// What an envelope is for, and what it holds during one month.
import json { Json }
import ./money { Cents }
import ./months { Month, MonthOfYear }

// Tax is filled from income, and the others from pay. `spare` gets the pay that's left over.
pub type Goal = tax | monthly(amount: Cents) | yearly(amount: Cents, due: MonthOfYear) | spare

pub fn Goal.due(self) -> MonthOfYear? {
  if self is :yearly(_, due) { due } else { none }
}

pub data Envelope { key id: Int, name: Text, goal: Goal, is_protected: Bool = false }
pub Envelope is Json

// Every budget has these two, which are ranked first and last.
pub const tax = Envelope { id: 0, name: "Tax", goal: :tax, is_protected: true }
pub const spare = Envelope { id: 1, name: "Spending money", goal: :spare }

pub fn Envelope.is_her_own(self) -> Bool { @goal is :monthly(_) | :yearly(_, _) }

pub fn Envelope.can_be_raided(self) -> Bool { not @is_protected and @goal is not :tax }

// Spending in the last few months before a yearly bill is due counts toward that bill. Any that's
// earlier is taken to be last year's, paid late.
const early_months = 5

// What was paid toward a bill in the last so many months, for each number from none to five.
pub type PaidTowardBill = [Int; early_months + 1]

pub const nothing_paid: PaidTowardBill = [0; early_months + 1]

// One envelope's figures for one month.
pub type Pot {
  pub readonly envelope: Envelope,
  pub readonly opening: Int,
  // What it asked of this month's pay, and what it got.
  pub wanted: Int = 0,
  pub readonly added: Int = 0,
  // What she moved into it herself, less what she moved out.
  pub readonly net_moves: Int = 0,
  // Its purchases less its refunds, and how far the refunds exceeded the purchases. Those are kept
  // apart because a forecast adds to `spent`.
  pub readonly spent: Int = 0,
  pub readonly refunded: Int = 0,
  // What came in to cover its overspending, or below zero, what was taken to cover another's.
  pub readonly net_raids: Int = 0,
  // What it gave for money that the bank didn't have.
  pub readonly missing: Int = 0,
  pub readonly balance: Int,
  // What it paid as a bill before this month. Any of these may come to count, since she can change
  // the month that it's due in.
  pub readonly paid_in_last: PaidTowardBill = nothing_paid,
}
  claim @balance == @opening + @added + @net_moves - @spent + @net_raids - @missing and @added >= 0
  claim @refunded >= 0 and @spent + @refunded >= 0
  // No code anywhere can raid tax or a protected envelope.
  claim if @envelope.is_protected or @envelope.goal is :tax { @net_raids >= 0 and @missing == 0 }

pub fn Pot.new(
  envelope: Envelope,
  opening: Int,
  paid_in_last: PaidTowardBill = nothing_paid,
) -> Pot {
  Pot { envelope, opening, balance: opening, paid_in_last }
}

pub fn Pot.add(edit self, amount: Int) {
  proved require amount >= 0

  @added += amount
  @balance += amount
}

pub fn Pot.add_move(edit self, amount: Int) {
  @net_moves += amount
  @balance += amount
}

pub fn Pot.spend(edit self, amount: Int) {
  @spent += amount
  @refunded += max(0, -amount)
  @balance -= amount
}

pub fn Pot.add_raid(edit self, amount: Int) {
  proved require amount >= 0 or @envelope.can_be_raided()

  @net_raids += amount
  @balance += amount
}

// Gives what it has toward an amount that's missing from the bank, and returns how much that was.
pub fn Pot.give_up(edit self, amount: Int) -> Int {
  given = if @envelope.can_be_raided() { max(0, min(amount, @balance)) } else { 0 }
  @missing += given
  @balance -= given
  given
}

pub spec fn Pot.differs_only_by_raids(self, other: Pot) -> Bool {
  self == Pot { ..other, net_raids: @net_raids, balance: @balance }
}

pub spec fn Pot.differs_only_by_moves(self, other: Pot) -> Bool {
  self == Pot { ..other, net_moves: @net_moves, balance: @balance }
}

// Only what it spends as a bill counts, and a refund doesn't take what has been paid below zero.
pub spec fn Pot.is_paid_as_after(self, earlier: Pot) -> Bool {
  paid = if earlier.envelope.goal is :yearly(_, _) { earlier.spent } else { 0 }
  @paid_in_last[0] == 0 and every count in 1..=early_months {
    @paid_in_last[count] == max(0, earlier.paid_in_last[count - 1] + paid)
  }
}

// The pot as it starts the next month, with its leftover rolled forward.
pub fn Pot.rolled_forward(self) -> Pot {
  claim result.is_paid_as_after(self)

  paid = if @envelope.goal is :yearly(_, _) { @spent } else { 0 }
  Pot(@envelope, @balance, paid_in_last: a_month_on(@paid_in_last, paid))
}

fn a_month_on(paid_in_last: PaidTowardBill, paid: Int) -> PaidTowardBill {
  var next = nothing_paid
  for count in 1..=early_months { next[count] = max(0, paid_in_last[count - 1] + paid) }
  next
}

// The pot at the start of a month, after its envelope's name, goal or protection has changed.
pub fn Pot.relabeled(self, envelope: Envelope) -> Pot {
  Pot(envelope, @balance, paid_in_last: @paid_in_last)
}

// What had been paid toward its next yearly bill before this month.
pub fn Pot.paid_early(self, month: Month) -> Int {
  due = @envelope.goal.due() else return 0
  @paid_in_last[max(0, early_months - months.until(month, due))]
}

// What the pot asks of this month's pay, unless she has typed another amount.
pub fn Pot.usual_want(self, month: Month) -> Int {
  claim result >= 0 and @is_usual_want(result, month)

  // A bill that gets what it asks for is met in its month, and is never saved for twice.
  claim if @envelope.goal is :yearly(bill, due) {
    (if months.of_year(month) == due { @paid_early(month) + @opening + result >= bill })
      and (result == 0 or @paid_early(month) + @opening + result <= bill)
  }

  match @envelope.goal {
    :monthly(amount) => amount
    :yearly(amount, due) =>
      instalment(amount - @paid_early(month) - @opening, months.until(month, due))
    :tax | :spare => 0
  }
}

// A bill asks for the least that would meet it, if it got as much in each month until it's due.
// Those months and the ones whose spending counts are six in all, counting its own.
pub spec fn Pot.is_usual_want(self, want: Int, month: Month) -> Bool {
  match @envelope.goal {
    :monthly(amount) => want == amount
    :yearly(bill, due) => {
      paydays = months.until(month, due) + 1
      missing = bill - @paid_in_last[max(0, 6 - paydays)] - @opening
      want >= 0 and want * paydays >= missing and (want == 0 or (want - 1) * paydays < missing)
    }
    :tax | :spare => want == 0
  }
}

// Spreads what's missing over this month and those that are left until the bill is due.
fn instalment(missing: Int, months_left: Int) -> Int {
  require months_left >= 0

  // At this rate the bill is met in time, and at a cent less it wouldn't be.
  claim result >= 0 and result * (months_left + 1) >= missing
  claim result == 0 or (result - 1) * (months_left + 1) < missing

  max(0, missing).ceil_div(months_left + 1)
}

// What a forecast expects the pot still to spend this month.
pub fn Pot.still_to_spend(self, month: Month) -> Int {
  claim result >= 0

  // However much has been refunded, she's never expected to spend more than a month's own money,
  // or than the whole of a bill.
  claim match @envelope.goal {
    :monthly(_) => result <= max(0, @wanted)
    :yearly(bill, _) => result <= bill
    :tax | :spare => result <= @added
  }

  paid = max(0, @paid_early(month) - @refunded)
  usual = match @envelope.goal {
    :monthly(_) => @wanted
    :yearly(amount, due) => if months.of_year(month) == due { amount - paid } else { 0 }
    :spare => @added
    :tax => 0
  }

  max(0, usual - (@spent + @refunded))
}
