// The changes that she can make to her pay and her envelopes. None of them alters a past month.
import extra/sortable/moves as sortable
import ./books { Books, Rules }
import ./budget { Budget }
import ./comparing { agree_before, have_same_amounts }
import ./envelopes { Envelope, Goal }
import ./forms { to_save }
import ./money { Cents }
import ./months { Month }
import ./refusals { Refusal }
import ./rule_changes
import ./today

// Draws `pay` in this month and every later one, including any that she had typed over.
pub fn set_pay(edit books: Books, now: Month, pay: Cents) {
  claim agree_before(books, old books, now) and is_only_new_pay(old books, books, now, pay)

  rule_changes.apply(edit books, now, rules => Rules { ..rules, pay })
  for month, edit record in books.by_month {
    if month >= now { record.pay = none }
  }
}

// The same from next month. A pay that rests on expected income mustn't reach today's envelopes.
pub fn set_future_pay(edit books: Books, now: Month, pay: Cents) {
  claim agree_before(books, old books, now + 1)
  claim is_only_new_pay(old books, books, now + 1, pay)
  claim if books.start <= now { today.of(books, now) == today.of(old books, now) }

  set_pay(edit books, now + 1, pay)
  proof if books.start <= now { today.ignores_later_months(books, old books, now, now + 1) }
}

spec fn is_only_new_pay(before: Books, after: Books, from: Month, pay: Cents) -> Bool {
  have_same_amounts(after, before) and every month: Month {
    if month >= from {
      after.pay_in(month) == pay
        and after.rules_in(month) == Rules { ..before.rules_in(month), pay }
    }
  }
}

fn change_envelopes(edit books: Books, now: Month, change: pure fn(edit List<Envelope>)) {
  claim is_only_new_envelopes(old books, books, now)

  rule_changes.apply(edit books, now, rules => {
    var changed = rules
    change(edit changed.envelopes)
    changed
  })
}

pub spec fn is_only_new_envelopes(before: Books, after: Books, now: Month) -> Bool {
  agree_before(after, before, now) and have_same_amounts(after, before) and every month: Month {
    (was, rules) = (before.rules_in(month), after.rules_in(month))
    after.pay_in(month) == before.pay_in(month)
      and rules == Rules { ..was, envelopes: rules.envelopes }
  }
}

spec fn keeps_ids_sound(before: Books, after: Books) -> Bool {
  every next_id: Int {
    if before.has_sound_ids(next_id) { after.has_sound_ids(next_id) }
  }
}

pub fn reorder_envelope(edit books: Books, now: Month, drag: sortable.Move<Int>) {
  claim is_only_new_envelopes(old books, books, now) and keeps_ids_sound(old books, books)
  claim every month: Month {
    is_permutation(books.rules_in(month).envelopes, (old books).rules_in(month).envelopes)
  }

  change_envelopes(edit books, now, ranked => drag.apply(edit ranked, it => it.id))
}

// A new envelope is the least important, until she reorders it.
pub fn add_envelope(edit budget: Budget, now: Month, envelope: Envelope) {
  claim is_only_new_envelopes(old budget.books, budget.books, now)
  claim if envelope.is_her_own() and (old budget).books.has_sound_ids(old budget.next_id) {
    budget.books.has_sound_ids(budget.next_id)
  }

  claim every month: Month {
    if month >= now {
      budget.books.rules_in(month).envelopes
        == (old budget).books.rules_in(month).envelopes
          + [Envelope { ..envelope, id: old budget.next_id }]
    }
  }

  id = budget.new_id()
  change_envelopes(edit budget.books, now, ranked => ranked.push(Envelope { ..envelope, id }))
}

// Saves what she has edited of an envelope that she saw as `shown`.
pub fn update_envelope(edit books: Books, now: Month, shown: Envelope, typed: Envelope) {
  claim is_only_new_envelopes(old books, books, now)
  claim if typed.is_her_own() { keeps_ids_sound(old books, books) }
  claim every month: Month {
    (before, after) = ((old books).rules_in(month).envelopes, books.rules_in(month).envelopes)
    if month >= now {
      after.size == before.size and every at, was in before {
        if was.id == shown.id { is_edited(was, after[at], shown, typed) } else { after[at] == was }
      }
    }
  }

  change_envelopes(edit books, now, ranked => {
    ranked = ranked.map(it => if it.id == shown.id { edited(it, shown, typed) } else { it })
  })
}

fn edited(saved: Envelope, shown: Envelope, typed: Envelope) -> Envelope {
  Envelope {
    id: saved.id,
    name: to_save(shown.name, typed.name, saved.name),
    goal: edited_goal(saved.goal, shown.goal, typed.goal),
    is_protected: to_save(shown.is_protected, typed.is_protected, saved.is_protected),
  }
}

// A bill's amount and its month are separate fields. An amount for a month is never mixed with one
// for a year, so any other goal is saved whole.
fn edited_goal(saved: Goal, shown: Goal, typed: Goal) -> Goal {
  whole = to_save(shown, typed, saved)
  :yearly(bill, due) = saved else return whole
  :yearly(shown_bill, shown_due) = shown else return whole
  :yearly(typed_bill, typed_due) = typed else return whole
  :yearly(to_save(shown_bill, typed_bill, bill), to_save(shown_due, typed_due, due))
}

// What she edited is saved, and the rest stays as it was.
spec fn is_edited(before: Envelope, after: Envelope, shown: Envelope, typed: Envelope) -> Bool {
  after.id == before.id
    and after.name == (if typed.name == shown.name { before } else { typed }).name
    and after.is_protected
      == (if typed.is_protected == shown.is_protected { before } else { typed }).is_protected
    and is_edited_goal(before.goal, after.goal, shown.goal, typed.goal)
}

spec fn is_edited_goal(before: Goal, after: Goal, shown: Goal, typed: Goal) -> Bool {
  if typed == shown { return after == before }
  if before is :yearly(bill, due)
      and shown is :yearly(shown_bill, shown_due)
      and typed is :yearly(typed_bill, typed_due) {
    after == :yearly(
      if typed_bill == shown_bill { bill } else { typed_bill },
      if typed_due == shown_due { due } else { typed_due },
    )
  } else {
    after == typed
  }
}

// What it held as the month began goes back to the reserve. A later month can only have spending or
// a move if the clock has gone back.
pub fn remove_envelope(edit books: Books, now: Month, id: Int) {
  claim is_only_new_envelopes(old books, books, now) and keeps_ids_sound(old books, books)

  // It goes unless that would leave an entry or a move, in any month, without its envelope.
  claim succeeds == every month: Month {
    record = (old books).in_month(month)
    month < now
      or (not record.has_entry_for(id) and record.moves.all(it => it.from != id and it.to != id))
  }

  claim every month: Month {
    if succeeds and month >= now {
      books.rules_in(month).envelopes
        == (old books).rules_in(month).envelopes.filter(it => it.id != id)
    }
  }

  if books.in_month(now).has_entry_for(id) { fail Refusal.has_spending }
  if books.by_month.any((month, it) => month > now and it.has_entry_for(id)) {
    fail Refusal.has_later_spending
  }

  if books.in_month(now).has_move_for(id) { fail Refusal.has_move }
  if books.by_month.any((month, it) => month > now and it.has_move_for(id)) {
    fail Refusal.has_later_move
  }

  change_envelopes(edit books, now, ranked => ranked.retain(it => it.id != id))
}
