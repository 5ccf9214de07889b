// The record of what has really happened. Expected income isn't kept here, so nothing that's worked
// out from the books can include it.
import json { Json }
import ./envelopes { Envelope, Pot }
import ./ledger { Holdings, Move, Place, Sheet, Statement }
import ./money { Cents, Percent, Signed }
import ./months { Day, Month }
import ./overspending { Limits }
import ./refusals { Refusal }

// How a month is run. `envelopes` has her own, from the most important to the least.
pub data Rules { pay: Cents, tax_rate: Percent, envelopes: List<Envelope> }

pub fn Rules.ranked(self) -> List<Envelope> { [envelopes.tax] + @envelopes + [envelopes.spare] }

pub fn Rules.has_envelope(self, id: Int) -> Bool {
  id == envelopes.tax.id or id == envelopes.spare.id or @envelopes.any(it => it.id == id)
}

pub fn Rules.has_place(self, place: Place) -> Bool { @has_envelope(place else return true) }

// An entry that has a date, as it's saved. It's a purchase, or if its amount is below zero, a
// refund. One that's recorded later has a higher id.
pub data ItemizedEntry { id: Int, envelope: Int, day: Day, amount: Signed, note: Text = "" }

// What she has typed for one month. `received` is by client, and the other maps are by envelope.
pub data MonthRecord {
  received: Map<Int, Cents> = Map(),
  itemized: List<ItemizedEntry> = [],
  // The spending that's "Not itemized", where zero means that there's no such entry.
  unitemized: Map<Int, Cents> = Map(),
  wanted: Map<Int, Cents> = Map(),
  pay: Cents? = none,
  // Her moves, in the order that she made them.
  moves: List<Move> = [],
  // What she had at its end, in all her accounts less card debts.
  bank: Signed? = none,
  // The month's own rules, if others have been set for the months after it.
  rules: Rules? = none,
  // She doesn't type these. They keep the raids that a later seal has stopped from happening.
  limits: Limits = Map(),
}

// Budgets and backups that are already saved have these names, and would lose their spending and
// moves if one changed. The oldest have no itemized entries, and keep all their spending in
// "spent".
pub MonthRecord is Json {
  unitemized as "spent"
  moves as "transfers"
  itemized as "items"
}

// An envelope's purchases less its refunds.
pub spec fn MonthRecord.spent_from(self, id: Int) -> Int {
  (@unitemized.get(id) else 0) + itemized_for(@itemized, id)
}

pub spec fn itemized_for(entries: [ItemizedEntry], id: Int) -> Int {
  entries.sum(it => if it.envelope == id { it.amount } else { 0 })
}

pub spec fn MonthRecord.all_spent(self) -> Int {
  @unitemized.values().sum() + @itemized.sum(it => it.amount)
}

pub spec fn MonthRecord.add_up_to(self, spent: Map<Int, Int>) -> Bool {
  spent.values().sum() == @all_spent()
    and every id: Int { (spent.get(id) else 0) == @spent_from(id) }
}

pub fn MonthRecord.spent(self) -> Map<Int, Int> {
  claim @add_up_to(result)

  var totals = Map<Int, Int>()
  for id, amount in @unitemized {
    invariant every other: Int {
      totals.get(other)
        == if _rest.has(other) or (@unitemized.get(other) else 0) == 0 {
          none
        } else {
          some(Int(@unitemized[other]))
        }
    }

    if amount > 0 { totals[id] = amount }
  }

  for at, entry in @itemized {
    invariant totals.values().sum()
      == @unitemized.values().sum() + @itemized[..at].sum(it => it.amount)
    invariant every id: Int {
      (totals.get(id) else 0) == (@unitemized.get(id) else 0) + itemized_for(@itemized[..at], id)
    }

    totals.get_or_insert(entry.envelope, 0) += entry.amount
  }

  totals
}

pub fn MonthRecord.has_entry_for(self, id: Int) -> Bool {
  claim if not result { @spent_from(id) == 0 }

  (@unitemized.get(id) else 0) > 0 or @itemized.any(it => it.envelope == id)
}

pub fn MonthRecord.has_move_for(self, id: Int) -> Bool {
  @moves.any(it => it.from == id or it.to == id)
}

pub data Books {
  start: Month,
  opening_reserve: Cents,
  opening_tax: Cents = 0,
  // The latest rules, which may not have begun yet. `rules_in` has any one month's.
  rules: Rules,
  by_month: Map<Month, MonthRecord> = Map(),
}

// This name is in saved budgets too.
pub Books is Json { by_month as "entries" }

pub fn Books.in_month(self, month: Month) -> MonthRecord {
  @by_month.get(month) else MonthRecord {}
}

pub fn Books.edit_month(edit self, month: Month) -> edit MonthRecord {
  @by_month.get_or_insert(month, MonthRecord {})
}

pub fn Books.rules_in(self, month: Month) -> Rules { @in_month(month).rules else @rules }

// The proofs that go by an envelope's id rely on this. Loading checks it, and each change to the
// envelopes keeps it.
pub spec fn Books.has_sound_ids(self, next_id: Int) -> Bool {
  next_id > envelopes.spare.id
    and every month: Month { are_told_apart(@rules_in(month).envelopes, next_id) }
}

pub spec fn are_told_apart(own: [Envelope], next_id: Int) -> Bool {
  every at, envelope in own {
    envelope.goal is :monthly(_) | :yearly(_, _)
      and envelopes.tax.id < envelopes.spare.id < envelope.id < next_id
      and every above in 0..at { own[above].id != envelope.id }
  }
}

pub spec fn Books.pay_in(self, month: Month) -> Int {
  @in_month(month).pay else @rules_in(month).pay
}

// Both have the same opening money, and the same amounts in every month, leaving aside the pay.
pub spec fn Books.has_amounts_of(self, other: Books) -> Bool {
  @begins_like(other)
    and every month: Month { @in_month(month).has_amounts_of(other.in_month(month)) }
}

// Nothing that goes into a month before `end` differs between the two.
pub spec fn Books.agrees_before(self, end: Month, other: Books) -> Bool {
  @begins_like(other) and every month in @start..end {
    @in_month(month).has_amounts_of(other.in_month(month))
      and @in_month(month).pay == other.in_month(month).pay
      and @rules_in(month) == other.rules_in(month)
  }
}

// Whether a change has left alone all that goes into the months before `end`.
pub fn Books.has_past_of(self, end: Month, other: Books) -> Bool {
  claim result == @agrees_before(end, other)

  proof maps_go_by_entries()
  if (@start, @opening_reserve, @opening_tax)
      != (other.start, other.opening_reserve, other.opening_tax) {
    return false
  }

  for month in @start..end {
    invariant @agrees_before(month, other)

    (ours, theirs) = (@in_month(month), other.in_month(month))
    is_same = are_identical(ours.received, theirs.received)
      and ours.itemized == theirs.itemized
      and are_identical(ours.unitemized, theirs.unitemized)
      and are_identical(ours.wanted, theirs.wanted)
      and are_identical(ours.limits, theirs.limits)
      and ours.pay == theirs.pay
      and ours.moves == theirs.moves
      and ours.bank == theirs.bank
      and @rules_in(month) == other.rules_in(month)
    if not is_same { return false }
  }

  true
}

// The proofs tell maps apart by their order too, which `==` ignores.
fn are_identical<T: Equal + Copy>(a: Map<Int, T>, b: Map<Int, T>) -> Bool {
  a.keys() == b.keys() and a.values() == b.values()
}

spec fn Books.begins_like(self, other: Books) -> Bool {
  @start == other.start
    and @opening_reserve == other.opening_reserve
    and @opening_tax == other.opening_tax
}

spec fn MonthRecord.has_amounts_of(self, other: MonthRecord) -> Bool {
  identical(self, MonthRecord { ..other, pay: @pay, rules: @rules })
}

// Makes one change to the rules of every month from `now` on. Those months may differ, if she has
// taken a pay from next month or the clock has gone back, and each keeps the rest of its own.
pub fn Books.change_rules(edit self, now: Month, change: pure fn(Rules) -> Rules) {
  claim every month in @start..now { @rules_in(month) == (old self).rules_in(month) }
  claim every month: Month {
    if month >= now { @rules_in(month) == change((old self).rules_in(month)) }
  }

  claim every month: Month {
    was = (old self).rules_in(month)
    @rules_in(month) == was or @rules_in(month) == change(was)
  }

  claim @differs_only_by_rules(old self)

  // A change that does nothing leaves nothing to undo.
  latest = change(@rules)
  if latest != @rules { @keep_rules_before(now) }
  spec kept = self
  for month, edit record in @by_month {
    invariant every other: Month {
      was = kept.in_month(other).rules
      @in_month(other).rules == if other < now or _rest.has(other) { was } else { was.map(change) }
    }

    if month >= now and record.rules is some(own) { record.rules = change(own) }
  }

  @rules = latest
}

fn Books.keep_rules_before(edit self, now: Month) {
  claim every month in @start..now { @in_month(month).rules is not none }
  claim every month: Month { @rules_in(month) == (old self).rules_in(month) }
  claim @rules == old @rules and @differs_only_by_rules(old self)

  for month in @start..now {
    invariant every done in @start..month { @in_month(done).rules is not none }
    invariant every other: Month { @rules_in(other) == (old self).rules_in(other) }
    invariant @differs_only_by_rules(old self)

    kept = @rules_in(month)
    @edit_month(month).rules = kept
  }
}

pub spec fn Books.differs_only_by_rules(self, other: Books) -> Bool {
  @has_amounts_of(other)
    and every month: Month { @in_month(month).pay == other.in_month(month).pay }
}

pub fn Books.sheet(self, month: Month) -> Sheet {
  (record, rules) = (@in_month(month), @rules_in(month))
  Sheet {
    month,
    income: record.received.values().sum(amount => amount),
    tax_rate: rules.tax_rate,
    pay: record.pay else rules.pay,
    wanted: record.wanted,
    moves: record.moves,
    spent: record.spent(),
    limits: record.limits,
  }
}

// A balance only counts once its month is over, which it may not be if the clock has gone back.
pub fn Books.sheet_as_of(self, month: Month, now: Month) -> Sheet {
  Sheet { ..@sheet(month), bank: if month < now { @in_month(month).bank } else { none } }
}

// Her money at the end of `last`: the latest balance that she has given for a finished month, or
// else what she began with, plus all she has received since, less all she has spent.
pub spec fn Books.money(self, last: Int, now: Int) -> Int {
  if last < @start { return @opening_reserve + @opening_tax }
  if last < now and @by_month.get(last)?.bank is some(balance) { return balance }
  flow = match @by_month.get(last) {
    some(record) => record.received.values().sum() - record.all_spent()
    none => 0
  }

  @money(last - 1, now) + flow
}

// Her tax money at the end of `last`. It gains each month's tax, rounded up, and what she moves
// into it. Only her own payments of tax ever lower it.
pub spec fn Books.tax_money(self, last: Int) -> Int {
  if last < @start { return @opening_tax }
  flow = match @by_month.get(last) {
    some(record) => {
      rate = (record.rules else @rules).tax_rate
      (record.received.values().sum() * rate + 99) / 100
        + record.moves.sum(it => if it.to == envelopes.tax.id { it.amount } else { 0 })
        - record.spent_from(envelopes.tax.id)
    }
    none => 0
  }

  max(0, @tax_money(last - 1) + flow)
}

// Sets what the bank had at the end of a finished month, or with none, clears that.
pub fn Books.set_bank(edit self, now: Month, month: Month, balance: Signed?) {
  claim succeeds == (@start <= month < now)
  claim identical(self, Books { ..old self, by_month: @by_month }) and every other: Month {
    was = (old self).in_month(other)
    identical(
      @in_month(other),
      if succeeds and other == month { MonthRecord { ..was, bank: balance } } else { was },
    )
  }

  if month < @start { fail Refusal.before_start(@start) }
  if month >= now { fail Refusal.month_not_over }
  @edit_month(month).bank = balance
}

pub fn Books.first_holdings(self) -> Holdings {
  Holdings { reserve: @opening_reserve, pots: [Pot(envelopes.tax, @opening_tax)] }
}

// Every month from the first until now, and what this month opened with.
pub data Accounts { statements: List<Statement>, opening: Holdings }

pub fn Books.accounts(self, now: Month) -> Accounts {
  require @start <= now
  claim result.statements.size == now - @start + 1 and result.opening.pots.size >= 2
  claim every at, statement in result.statements {
    statement.closing.worth() == @money(@start + at, now) and statement.closing.is_covered()
  }

  // Whatever else the books say, a checked month ends with the bank's balance. What's unexplained
  // is all that its income and its entries leave out.
  claim every at, statement in result.statements {
    record = @in_month(@start + at)
    (if @start + at < now and record.bank is some(balance) { statement.closing.worth() == balance })
      and statement.closing.worth()
        == @money(@start + at - 1, now)
          + record.received.values().sum()
          - record.all_spent()
          + statement.unexplained
  }

  claim every at, statement in result.statements { @is_kept_in(@start + at, statement) }
  claim every statement in result.statements { statement.closing.pots.all(pot => pot.opening >= 0) }
  claim result.statements[0].closing.has_paid_nothing()
  claim every at in 1..result.statements.size {
    result.statements[at].follows(result.statements[at - 1])
  }

  claim every at, statement in result.statements {
    statement.closing.pots[0].balance == @tax_money(@start + at)
  }

  // Whatever else she overspends, a protected envelope only loses what she spent or moved from it.
  claim every at, statement in result.statements {
    every pot in statement.closing.pots {
      own = @in_month(@start + at).spent_from(pot.envelope.id)
      if pot.envelope.is_protected {
        pot.balance >= pot.opening + pot.added + pot.net_moves - max(0, own)
      }
    }
  }

  claim every at in 0..result.statements.size { @is_worked_out(now, result.statements, at) }
  claim identical(result.statements[now - @start], ledger.settle(result.opening, @sheet(now)))

  var carried = @first_holdings()
  var statements = List<Statement>(), opening = carried
  for month in @start..=now {
    invariant carried.worth() == @money(month - 1, now)
    invariant carried.pots.size > 0
      and carried.pots[0].envelope == envelopes.tax
      and carried.pots[0].balance == @tax_money(month - 1)
    invariant statements.size == month - @start and carried.is_covered()
    invariant (if month == @start { carried } else { statements[0].closing }).has_paid_nothing()
    invariant carried == @carried_into(statements, statements.size)
    invariant every at in 0..statements.size { @is_worked_out(now, statements, at) }
    invariant month == @start
      or identical(
        statements[month - 1 - @start],
        ledger.settle(opening, @sheet_as_of(month - 1, now)),
      )
    invariant if statements.last() is some(last) {
      ledger.is_rolled_forward(last.closing.pots, carried.pots)
    }

    opening = carried.arranged(@rules_in(month).ranked())
    statement = ledger.settle(opening, @sheet_as_of(month, now))
    prove if month > @start { statement.follows(statements[statements.size - 1]) } by {
      ledger.carries_over(statements[statements.size - 1], carried.pots, opening.pots, statement)
    }

    prove @settles_to(month, now, carried, statement)
    prove @is_kept_in(month, statement)
    prove every pot in statement.closing.pots {
      pot.envelope == envelopes.spare
        or pot.spent <= max(0, @in_month(month).spent_from(pot.envelope.id))
    }

    prove statement.closing.pots[0].balance == @tax_money(month)
    carried = statement.closing.rolled_forward()
    statements.push(statement)
  }

  Accounts { statements, opening }
}

// The statement has that month's envelopes and amounts, and follows the rules for one month.
pub spec fn Books.is_kept_in(self, month: Month, statement: Statement) -> Bool {
  (sheet, pots, own) = (statement.sheet, statement.closing.pots, @rules_in(month).envelopes)
  pots.size == own.size + 2
    and pots[0].envelope == envelopes.tax
    and pots[own.size + 1].envelope == envelopes.spare
    and (every at, envelope in own { pots[at + 1].envelope == envelope })
    and sheet.month == month
    and sheet.income == @in_month(month).received.values().sum()
    and sheet.tax_rate == @rules_in(month).tax_rate
    and sheet.pay == @pay_in(month)
    and identical(sheet.wanted, @in_month(month).wanted)
    and sheet.moves == @in_month(month).moves
    and @in_month(month).add_up_to(sheet.spent)
    and identical(sheet.limits, @in_month(month).limits)
    and statement.is_paid_from_reserve()
    and statement.is_filled_in_order()
    and statement.is_moved_as_recorded()
    and statement.is_spent_as_recorded()
    and statement.is_covered_fairly()
    and statement.is_squared_with_bank()
}

// The statement at `at` rests on the one before it and on its own month's entries, and nothing
// else.
pub spec fn Books.is_worked_out(self, now: Month, statements: [Statement], at: Int) -> Bool {
  @settles_to(@start + at, now, @carried_into(statements, at), statements[at])
}

pub spec fn Books.settles_to(
  self,
  month: Month,
  now: Month,
  carried: Holdings,
  statement: Statement,
) -> Bool {
  opaque

  // A proof has to be told that no step overflowed.
  @sheet_as_of(month, now) returns _
    and @rules_in(month).ranked() returns _
    and carried.arranged(@rules_in(month).ranked()) returns _
    and ledger.settle(
      carried.arranged(@rules_in(month).ranked()),
      @sheet_as_of(month, now),
    ) returns _
    and identical(
      statement,
      ledger.settle(carried.arranged(@rules_in(month).ranked()), @sheet_as_of(month, now)),
    )
}

pub spec fn Books.carried_into(self, statements: [Statement], at: Int) -> Holdings {
  if at > 0 { return statements[at - 1].closing.rolled_forward() }

  @first_holdings()
}

// A change to a later month leaves a statement as good as it was.
pub proof fn Books.works_out_alike(
  self,
  other: Books,
  end: Month,
  now: Month,
  statements: [Statement],
  at: Int,
) {
  require @agrees_before(end, other) and 0 <= at < end - @start and at < statements.size
  require other.is_worked_out(now, statements, at)
  claim @is_worked_out(now, statements, at)
}

// So books that agree up to a month have the same statement for it.
pub proof fn Books.settles_alike(
  self,
  other: Books,
  end: Month,
  now: Month,
  ours: [Statement],
  theirs: [Statement],
  at: Int,
) {
  require @agrees_before(end, other)
    and 0 <= at < end - @start
    and at < ours.size
    and at < theirs.size
  require every done in 0..=at {
    @is_worked_out(now, ours, done) and other.is_worked_out(now, theirs, done)
  }

  claim identical(ours[at], theirs[at])

  if at > 0 { @settles_alike(other, end, now, ours, theirs, at - 1) }
}

// And statements that were worked out for such books, by whatever code, are the ones in the
// accounts.
pub proof fn Books.has_statements(self, other: Books, now: Month, statements: [Statement]) {
  require @agrees_before(now, other) and 0 <= now - @start <= statements.size
  require every at in 0..now - @start { other.is_worked_out(now, statements, at) }
  claim if @accounts(now) returns _ {
    every at in 0..now - @start { identical(@accounts(now).statements[at], statements[at]) }
  }

  if @accounts(now) returns _ {
    ours = @accounts(now).statements
    prove every at in 0..now - @start { identical(ours[at], statements[at]) } by {
      @settles_alike(other, now, now, ours, statements, at)
    }
  }
}

pub fn Books.holdings(self, now: Month) -> Holdings {
  @accounts(now).statements[now - @start].closing
}
