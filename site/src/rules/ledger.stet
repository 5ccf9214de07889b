// Works out one month. Income goes to tax and the reserve, pay goes from the reserve to the
// envelopes, her moves are made, and spending comes out of the envelopes. Last, it's checked
// against the bank.
import ./envelopes { Envelope, Pot }
import ./money { Cents, Percent, Signed }
import ./months { Month }
import ./overspending { Limits, Raid, total }

// Where all her money is. The pots are in order of importance, from tax to spending money.
pub data Holdings { reserve: Int, pots: List<Pot> }

pub spec fn Holdings.worth(self) -> Int { @reserve + total(@pots) }

pub fn Holdings.is_covered(self) -> Bool { @pots.all(pot => pot.balance >= 0) }

// These two return none for an envelope that she doesn't have.
pub fn Holdings.held_in(self, place: Place) -> Int? {
  claim if place is none { result == @reserve }
  claim if place is some(wanted) {
    (result is none) == @pots.all(pot => pot.envelope.id != wanted)
      and (result is none or @pots.any(pot => pot.envelope.id == wanted and result == pot.balance))
  }

  id = place else return @reserve
  @pots.first_where(pot => pot.envelope.id == id)?.balance
}

pub fn Holdings.envelope_at(self, place: Place) -> Envelope? {
  claim (result is none) == @pots.all(pot => place != pot.envelope.id)
  claim if result is some(found) {
    place == found.id and @pots.any(pot => pot.envelope == found)
  }

  @pots.first_where(pot => place == pot.envelope.id)?.envelope
}

// Nothing has gone into or out of any pot yet, as at the start of a month.
pub spec fn Holdings.is_untouched(self) -> Bool {
  every pot in @pots {
    pot.added == 0 and pot.net_moves == 0 and pot.spent == 0 and pot.net_raids == 0
  }
}

// No bill had been paid before this month, as in a budget's first.
pub spec fn Holdings.has_paid_nothing(self) -> Bool {
  every pot in @pots { pot.paid_in_last == envelopes.nothing_paid }
}

// An envelope's id, or none for the reserve.
pub type Place = Int?

// Money that she herself takes from one place to another. What covers overspending is a `Raid`.
// Only her payments of tax ever lower the tax envelope, so no move can come from it.
pub data Move { key id: Int, from: Place, to: Place, amount: Cents }
  where amount > 0 and from != to and from != envelopes.tax.id

// What her moves bring to a place, less what they take from it.
pub spec fn net_to(place: Place, moves: [Move]) -> Int {
  moves.sum(it => if it.to == place {
    it.amount
  } else if it.from == place {
    -it.amount
  } else {
    0
  })
}

// What goes into a month. `wanted` and `spent` are by envelope id, and `wanted` only has the
// amounts that she has typed over the usual ones. Refunds can take what's `spent` below zero.
pub data Sheet {
  month: Month,
  income: Int,
  tax_rate: Percent,
  pay: Cents,
  wanted: Map<Int, Cents> = Map(),
  moves: List<Move> = [],
  spent: Map<Int, Int> = Map(),
  limits: Limits = Map(),
  // What she really had at its end, if it's over and she has said.
  bank: Signed? = none,
} where income >= 0

// What comes out of a month. `pay` is what the reserve could really give. `unexplained` is
// how much more the bank had than the entries account for, which is below zero if money is missing.
pub data Statement {
  sheet: Sheet,
  tax: Int,
  pay: Int,
  raids: List<Raid>,
  unexplained: Int,
  closing: Holdings,
}

// What she would have ended the month with, but for the bank's balance.
pub fn Statement.explained(self) -> Int {
  @closing.reserve + @closing.pots.sum(pot => pot.balance) - @unexplained
}

// The reserve's part of what's unexplained.
spec fn Statement.reserve_share(self) -> Int {
  @unexplained + @closing.pots[@closing.pots.size - 1].missing
}

// What's missing comes from what the last pot had left, and from no other. The rest is the
// reserve's, as is anything extra.
pub spec fn Statement.is_squared_with_bank(self) -> Bool {
  pots = @closing.pots
  last = pots[pots.size - 1]
  (if @sheet.bank is some(balance) { @closing.worth() == balance } else { @unexplained == 0 })
    and (every at in 0..pots.size - 1 { pots[at].missing == 0 })
    and if last.envelope.can_be_raided() {
      last.missing == min(max(0, -@unexplained), last.balance + last.missing)
    }
}

// She gets her whole pay, or else all that the reserve has, and pay never overdraws it.
pub spec fn Statement.is_paid_from_reserve(self) -> Bool {
  after_pay = @closing.reserve
    + overspending.from_reserve(@raids)
    - @reserve_share()
    - net_to(none, @sheet.moves)
  0 <= @pay <= @sheet.pay
    and (@pay == @sheet.pay or after_pay <= 0)
    and (@pay == 0 or after_pay >= 0)
}

// The first pot gets the tax. The others share the pay, of which each of her own gets what it asks
// for, or all that those above it have left.
pub spec fn Statement.is_filled_in_order(self) -> Bool {
  pots = @closing.pots
  pots[0].added == @tax
    and 0 <= @tax * 100 - @sheet.income * @sheet.tax_rate < 100
    and total_added(pots) == @tax + @pay
    and (every at in 1..pots.size - 1 { asks_rightly(pots[at], @sheet) })
    and every at in 1..pots.size - 1 {
      pots[at].added == pots[at].wanted
        or (pots[at].added < pots[at].wanted
          and every below in at + 1..pots.size { pots[below].added == 0 })
    }
}

spec fn asks_rightly(pot: Pot, sheet: Sheet) -> Bool {
  match sheet.wanted.get(pot.envelope.id) {
    some(typed) => pot.wanted == typed
    none => pot.is_usual_want(pot.wanted, sheet.month)
  }
}

spec fn total_added(pots: [Pot]) -> Int { pots.sum(pot => pot.added) }

// Once her own moves are made, money only changes pots by the raids that are listed, and only to
// bring an overspent pot back to zero.
pub spec fn Statement.is_covered_fairly(self) -> Bool {
  (every raid in @raids { overspending.is_fair(raid, @closing.pots, @sheet.limits) })
    and every at, pot in @closing.pots {
      unaided = pot.opening + pot.added + pot.net_moves - pot.spent
      pot.net_raids == overspending.net(@raids, at)
        and 0 <= pot.balance <= pot.balance + pot.missing <= max(0, unaided)
    }
}

// Each pot is charged what was recorded for its envelope. The last has the rest, which is its own
// spending and any from an envelope that's gone.
pub spec fn Statement.is_spent_as_recorded(self) -> Bool {
  pots = @closing.pots
  total_spent(pots) == @sheet.spent.values().sum()
    and every at in 0..pots.size - 1 { pots[at].spent == own_spending(pots, at, @sheet.spent) }
}

// So the same entries charge the same envelopes alike, whatever else differs.
pub proof fn spends_alike(one: Statement, other: Statement) {
  spec ours = one.closing.pots
  spec theirs = other.closing.pots

  require one.is_spent_as_recorded() and other.is_spent_as_recorded()
  require identical(one.sheet.spent, other.sheet.spent)
  require ours.size == theirs.size
    and ours.size > 0
    and every at, pot in ours { pot.envelope == theirs[at].envelope }

  claim every at, pot in ours { pot.spent == theirs[at].spent }

  last = ours.size - 1
  prove every at in 0..last { ours[at].spent == theirs[at].spent }
}

// Each pot gains or loses what her moves say of its envelope. The last has whatever the others and
// the reserve don't.
pub spec fn Statement.is_moved_as_recorded(self) -> Bool {
  pots = @closing.pots
  total_net_moves(pots) + net_to(none, @sheet.moves) == 0
    and every at in 0..pots.size - 1 { pots[at].net_moves == own_moves(pots, at, @sheet.moves) }
}

pub fn settle(opening: Holdings, sheet: Sheet) -> Statement {
  require opening.pots.size >= 2
  spec closing = result.closing
  spec before_pay = opening.reserve + sheet.income - result.tax

  claim identical(result.sheet, sheet)
  claim closing.worth()
    == opening.worth() + sheet.income - sheet.spent.values().sum() + result.unexplained
  claim result.is_squared_with_bank()
  claim closing.pots.size == opening.pots.size
  claim every at, pot in closing.pots {
    pot.balance >= 0
      and pot.envelope == opening.pots[at].envelope
      and pot.opening == opening.pots[at].opening
      and pot.paid_in_last == opening.pots[at].paid_in_last
  }

  // Only the last pot is ever charged for spending or a move that isn't its own.
  claim every at in 0..closing.pots.size - 1 {
    closing.pots[at].spent == opening.pots[at].spent + own_spending(closing.pots, at, sheet.spent)
      and closing.pots[at].net_moves
        == opening.pots[at].net_moves + own_moves(closing.pots, at, sheet.moves)
  }

  claim if opening.is_untouched() { result.is_filled_in_order() }
  claim if opening.is_untouched() { result.is_moved_as_recorded() }
  claim if opening.is_untouched() { result.is_spent_as_recorded() }
  claim if opening.is_untouched() { result.is_covered_fairly() }

  // The first pot gets the tax on the income, and pay never overdraws the reserve.
  claim result.tax == money.tax_on(sheet.income, sheet.tax_rate)
  claim closing.pots[0].added == opening.pots[0].added + result.tax
  claim result.pay == min(sheet.pay, max(0, before_pay))
  claim closing.reserve
    == before_pay
      - result.pay
      + net_to(none, sheet.moves)
      - overspending.from_reserve(result.raids)
      + result.reserve_share()
  claim every raid in result.raids { overspending.is_fair(raid, closing.pots, sheet.limits) }
  claim if sheet.spent.is_empty()
      and sheet.moves.is_empty()
      and sheet.bank is none
      and opening.is_covered() {
    closing.reserve == before_pay - result.pay
  }

  var pots = opening.pots, reserve = opening.reserve
  tax = money.tax_on(sheet.income, sheet.tax_rate)
  pots[0].add(tax)
  reserve += sheet.income - tax

  pay = reserve.clamp(0, sheet.pay)
  reserve -= pay
  share_out(edit pots, pay, sheet)
  make_moves(edit pots, edit reserve, sheet.moves)

  charge(edit pots, sheet.spent)
  raids = overspending.cover(edit pots, edit reserve, sheet.limits)
  var held = Holdings { reserve, pots }
  unexplained = if sheet.bank is some(balance) { held.square_with(balance) } else { 0 }
  Statement { sheet, tax, pay, raids, unexplained, closing: held }
}

// Brings her money to the bank's balance, and returns how much that added.
fn Holdings.square_with(edit self, balance: Signed) -> Int {
  require @pots.size >= 1

  unexplained = balance - @reserve - @pots.sum(pot => pot.balance)
  given = @pots[@pots.size - 1].give_up(-unexplained)
  @reserve += unexplained + given
  unexplained
}

// Fills the envelopes in order of importance, and gives the last one whatever is left.
fn share_out(edit pots: List<Pot>, pay: Int, sheet: Sheet) {
  require pots.size >= 2 and pay >= 0
  claim total(pots) == total(old pots) + pay
  claim are_same_pots(old pots, pots) and pots[0] == (old pots)[0]
  claim every at, pot in pots { pot.balance >= (old pots)[at].balance }
  claim every at, pot in pots {
    pot.spent == (old pots)[at].spent and pot.net_moves == (old pots)[at].net_moves
  }

  claim total_added(pots) == total_added(old pots) + pay
  claim every at in 1..pots.size - 1 {
    asks_rightly(pots[at], sheet) and pots[at].added <= (old pots)[at].added + pots[at].wanted
  }

  // No pot gets anything until every one above it has all that it asked for.
  claim every at in 1..pots.size {
    if pots[at].added > (old pots)[at].added { are_filled(old pots, pots, at) }
  }

  var left = pay
  last = pots.size - 1
  for at in 1..last {
    invariant left >= 0 and total(pots) + left == total(old pots) + pay
    invariant left == 0 or are_filled(old pots, pots, at)

    edit pot = pots[at]
    pot.wanted = sheet.wanted.get(pot.envelope.id) else pot.usual_want(sheet.month)
    share = min(left, pot.wanted)
    pot.add(share)
    left -= share
  }

  pots[last].add(left)
}

spec fn are_filled(before: [Pot], after: [Pot], end: Int) -> Bool {
  every at in 1..end { after[at].added == before[at].added + after[at].wanted }
}

// A move stands even if its source no longer has that much.
fn make_moves(edit pots: List<Pot>, edit reserve: Int, moves: [Move]) {
  require pots.size >= 1
  claim reserve == old reserve + net_to(none, moves)
  claim total(pots) + reserve == total(old pots) + old reserve
  claim total_net_moves(pots) + reserve == total_net_moves(old pots) + old reserve
  claim pots.size == (old pots).size
    and every at, pot in pots { pot.differs_only_by_moves((old pots)[at]) }
  claim every at in 0..pots.size - 1 {
    pots[at].net_moves == (old pots)[at].net_moves + own_moves(old pots, at, moves)
  }

  claim if moves.is_empty() { pots == old pots }

  for done, it in moves {
    invariant every at in 0..pots.size - 1 {
      pots[at].net_moves == (old pots)[at].net_moves + own_moves(old pots, at, moves[..done])
    }

    if it.from is some(id) {
      pots[position(pots, id)].add_move(-it.amount)
    } else {
      reserve -= it.amount
    }

    if it.to is some(id) {
      pots[position(pots, id)].add_move(it.amount)
    } else {
      reserve += it.amount
    }
  }
}

// The last pot stands in for an envelope that the month doesn't have.
fn position(pots: [Pot], id: Int) -> Int {
  pots.find_where(pot => pot.envelope.id == id) else (pots.size - 1)
}

spec fn own_moves(pots: [Pot], at: Int, moves: [Move]) -> Int {
  if is_first(pots, at) { net_to(pots[at].envelope.id, moves) } else { 0 }
}

spec fn total_net_moves(pots: [Pot]) -> Int { pots.sum(pot => pot.net_moves) }

// What was spent from an envelope that has since been removed is charged to the last one.
fn charge(edit pots: List<Pot>, spent: Map<Int, Int>) {
  require pots.size >= 1
  claim total(pots) == total(old pots) - spent.values().sum()
  claim are_same_pots(old pots, pots) and total_added(pots) == total_added(old pots)
  claim every at, pot in pots {
    pot.added == (old pots)[at].added
      and pot.wanted == (old pots)[at].wanted
      and pot.net_moves == (old pots)[at].net_moves
  }

  claim if spent.is_empty() { pots == old pots }
  claim total_spent(pots) == total_spent(old pots) + spent.values().sum()
  claim every at in 0..pots.size - 1 {
    pots[at].spent == (old pots)[at].spent + own_spending(old pots, at, spent)
  }

  for id, amount in spent {
    invariant every at in 0..pots.size - 1 {
      pots[at].spent
        == (old pots)[at].spent
          + if _rest.has(pots[at].envelope.id) { 0 } else { own_spending(old pots, at, spent) }
    }

    pots[position(pots, id)].spend(amount)
  }
}

spec fn recorded(pot: Pot, spent: Map<Int, Int>) -> Int { spent.get(pot.envelope.id) else 0 }

// If two envelopes had the same id, the spending would be the first one's.
spec fn own_spending(pots: [Pot], at: Int, spent: Map<Int, Int>) -> Int {
  if is_first(pots, at) { recorded(pots[at], spent) } else { 0 }
}

spec fn is_first(pots: [Pot], at: Int) -> Bool {
  every above in 0..at { pots[above].envelope.id != pots[at].envelope.id }
}

spec fn total_spent(pots: [Pot]) -> Int { pots.sum(pot => pot.spent) }

spec fn are_same_pots(before: [Pot], after: [Pot]) -> Bool {
  after.size == before.size and every at, pot in after {
    pot.envelope == before[at].envelope
      and pot.opening == before[at].opening
      and pot.paid_in_last == before[at].paid_in_last
      and pot.net_raids == before[at].net_raids
  }
}

// Opens the next month, in which each envelope starts with its leftover.
pub fn Holdings.rolled_forward(self) -> Holdings {
  claim result.reserve == @reserve and result.worth() == @worth() and result.is_untouched()
  claim is_rolled_forward(@pots, result.pots)

  Holdings { reserve: @reserve, pots: @pots.map(pot => pot.rolled_forward()) }
}

pub spec fn is_rolled_forward(before: [Pot], after: [Pot]) -> Bool {
  after.size == before.size and every at, pot in after {
    pot.envelope == before[at].envelope
      and pot.opening == before[at].balance
      and pot.balance == pot.opening
      and pot.is_paid_as_after(before[at])
  }
}

// Starts a month with these envelopes, which may have been added to, changed or reordered. What a
// removed envelope held goes back to the reserve.
pub fn Holdings.arranged(self, ranked: [Envelope]) -> Holdings {
  claim result.worth() == @worth() and result.is_untouched()
  claim result.pots.size == ranked.size
  claim every at, pot in result.pots { pot.envelope == ranked[at] }

  claim is_rearranged(@pots, result.pots)
  claim if @is_covered() { result.is_covered() }
  claim if @has_paid_nothing() { result.has_paid_nothing() }
  claim if @pots.size > 0 and ranked.size > 0 and @pots[0].envelope.id == ranked[0].id {
    result.pots[0].opening == @pots[0].balance
  }

  var unclaimed = @pots, pots = List<Pot>()
  for done, envelope in ranked {
    invariant total(pots) + total(unclaimed) == total(@pots)
    invariant every left in unclaimed { @pots.has(left) }
    invariant if done == 0 {
      unclaimed == @pots
    } else if @pots.size > 0 and @pots[0].envelope.id == ranked[0].id {
      pots[0].opening == @pots[0].balance
    } else {
      true
    }

    invariant every was in @pots {
      unclaimed.has(was) or any at in 0..done { ranked[at].id == was.envelope.id }
    }

    if unclaimed.find_where(pot => pot.envelope.id == envelope.id) is some(at) {
      pots.push(unclaimed.remove(at).relabeled(envelope))
    } else {
      pots.push(Pot(envelope, 0))
    }
  }

  Holdings { reserve: @reserve + unclaimed.sum(pot => pot.balance), pots }
}

// Each envelope keeps what it held, provided that no two have the same id. A new one starts empty.
spec fn is_rearranged(before: [Pot], after: [Pot]) -> Bool {
  (every pot in after {
    pot.balance == pot.opening and is_known_or_empty(pot, before)
  })
    and if have_distinct_ids(before) and have_distinct_ids(after) {
      every was in before {
        every pot in after {
          if pot.envelope.id == was.envelope.id {
            pot.balance == was.balance and pot.paid_in_last == was.paid_in_last
          }
        }
      }
    }
}

spec fn is_known_or_empty(pot: Pot, earlier: [Pot]) -> Bool {
  (pot.opening == 0 and pot.paid_in_last == envelopes.nothing_paid)
    or any was in earlier { was.envelope.id == pot.envelope.id }
}

// Each envelope opens with what it had left in the month before, and a new one opens empty.
// What it has paid as a bill goes with it, whatever its goal has become.
pub spec fn Statement.follows(self, earlier: Statement) -> Bool {
  (before, after) = (earlier.closing.pots, @closing.pots)
  if have_distinct_ids(before) and have_distinct_ids(after) {
    every pot in after {
      is_known_or_empty(pot, before) and every was in before {
        if was.envelope.id == pot.envelope.id {
          pot.opening == was.balance and pot.is_paid_as_after(was)
        }
      }
    }
  } else {
    true
  }
}

// Rolling forward and then rearranging is all that happens between two months.
pub proof fn carries_over(earlier: Statement, carried: [Pot], opening: [Pot], later: Statement) {
  require is_rolled_forward(earlier.closing.pots, carried)
  require is_rearranged(carried, opening)
  require later.closing.pots.size == opening.size and every at, pot in later.closing.pots {
    pot.envelope == opening[at].envelope
      and pot.opening == opening[at].opening
      and pot.paid_in_last == opening[at].paid_in_last
  }

  claim later.follows(earlier)
}

pub spec fn have_distinct_ids(pots: [Pot]) -> Bool {
  every a in 0..pots.size {
    every b in 0..pots.size { a == b or pots[a].envelope.id != pots[b].envelope.id }
  }
}
