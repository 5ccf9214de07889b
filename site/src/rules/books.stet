// The record of what has really happened. Expected income isn't kept here, so nothing that's worked
// out from the books can include it.
import json { Json }
import ./envelopes { Envelope }
import ./ledger { Move, Place }
import ./money { Cents, Percent, Signed }
import ./months { Day, Month }
import ./overspending { Limits }

// How a month is run. `envelopes` has her own, from the most important to the least.
pub data Rules { pay: Cents, tax_rate: Percent, envelopes: List<Envelope> }

pub fn Rules.ranked(self) -> List<Envelope> { [envelopes.tax] + @envelopes + [envelopes.spare] }

pub fn Rules.has_envelope(self, id: Int) -> Bool {
  id == envelopes.tax.id or id == envelopes.spare.id or @envelopes.any(it => it.id == id)
}

pub fn Rules.has_place(self, place: Place) -> Bool { @has_envelope(place else return true) }

// An entry that has a date, as it's saved. It's a purchase, or if its amount is below zero, a
// refund. One that's recorded later has a higher id.
pub data ItemizedEntry { id: Int, envelope: Int, day: Day, amount: Signed, note: Text = "" }

// What she has typed for one month. `received` is by client, and the other maps are by envelope.
pub data MonthRecord {
  received: Map<Int, Cents> = Map(),
  itemized: List<ItemizedEntry> = [],
  // The spending that's "Not itemized", where zero means that there's no such entry.
  unitemized: Map<Int, Cents> = Map(),
  wanted: Map<Int, Cents> = Map(),
  pay: Cents? = none,
  // Her moves, in the order that she made them.
  moves: List<Move> = [],
  // What she had at its end, in all her accounts less card debts.
  bank: Signed? = none,
  // The month's own rules, if others have been set for the months after it.
  rules: Rules? = none,
  // She doesn't type these. They keep the raids that a later seal has stopped from happening.
  limits: Limits = Map(),
}

// Budgets and backups that are already saved have these names, and would lose their spending and
// moves if one changed. The oldest have no itemized entries, and keep all their spending in
// "spent".
pub MonthRecord is Json {
  unitemized as "spent"
  moves as "transfers"
  itemized as "items"
}

// An envelope's purchases less its refunds.
pub spec fn MonthRecord.spent_from(self, id: Int) -> Int {
  (@unitemized.get(id) else 0) + itemized_for(@itemized, id)
}

pub spec fn itemized_for(entries: [ItemizedEntry], id: Int) -> Int {
  entries.sum(it => if it.envelope == id { it.amount } else { 0 })
}

pub spec fn MonthRecord.all_spent(self) -> Int {
  @unitemized.values().sum() + @itemized.sum(it => it.amount)
}

pub spec fn MonthRecord.add_up_to(self, spent: Map<Int, Int>) -> Bool {
  spent.values().sum() == @all_spent()
    and every id: Int { (spent.get(id) else 0) == @spent_from(id) }
}

pub fn MonthRecord.spent(self) -> Map<Int, Int> {
  claim @add_up_to(result)

  var totals = Map<Int, Int>()
  for id, amount in @unitemized {
    invariant every other: Int {
      totals.get(other)
        == if _rest.has(other) or (@unitemized.get(other) else 0) == 0 {
          none
        } else {
          some(Int(@unitemized[other]))
        }
    }

    if amount > 0 { totals[id] = amount }
  }

  for at, entry in @itemized {
    invariant totals.values().sum()
      == @unitemized.values().sum() + @itemized[..at].sum(it => it.amount)
    invariant every id: Int {
      (totals.get(id) else 0) == (@unitemized.get(id) else 0) + itemized_for(@itemized[..at], id)
    }

    totals.get_or_insert(entry.envelope, 0) += entry.amount
  }

  totals
}

pub fn MonthRecord.has_entry_for(self, id: Int) -> Bool {
  claim if not result { @spent_from(id) == 0 }

  (@unitemized.get(id) else 0) > 0 or @itemized.any(it => it.envelope == id)
}

pub fn MonthRecord.has_move_for(self, id: Int) -> Bool {
  @moves.any(it => it.from == id or it.to == id)
}

pub data Books {
  start: Month,
  opening_reserve: Cents,
  opening_tax: Cents = 0,
  // The latest rules, which may not have begun yet. `rules_in` has any one month's.
  rules: Rules,
  by_month: Map<Month, MonthRecord> = Map(),
}

// This name is in saved budgets too.
pub Books is Json { by_month as "entries" }

pub fn Books.in_month(self, month: Month) -> MonthRecord {
  @by_month.get(month) else MonthRecord {}
}

pub fn Books.edit_month(edit self, month: Month) -> edit MonthRecord {
  @by_month.get_or_insert(month, MonthRecord {})
}

pub fn Books.rules_in(self, month: Month) -> Rules { @in_month(month).rules else @rules }

// The proofs that go by an envelope's id rely on this. Loading checks it, and each change to the
// envelopes keeps it.
pub spec fn Books.has_sound_ids(self, next_id: Int) -> Bool {
  next_id > envelopes.spare.id
    and every month: Month { are_told_apart(@rules_in(month).envelopes, next_id) }
}

pub spec fn are_told_apart(own: [Envelope], next_id: Int) -> Bool {
  every at, envelope in own {
    envelope.goal is :monthly(_) | :yearly(_, _)
      and envelopes.tax.id < envelopes.spare.id < envelope.id < next_id
      and every above in 0..at { own[above].id != envelope.id }
  }
}

pub spec fn Books.pay_in(self, month: Month) -> Int {
  @in_month(month).pay else @rules_in(month).pay
}
