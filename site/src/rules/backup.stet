// Reads a budget from a backup or the browser's storage, either of which may have been damaged.
import json
import ./books { Rules, are_told_apart }
import ./budget { Budget }
import ./envelopes
import ./ledger { Move }
import ./months { Month }

// The books are worked out from their first month, so a wild one would take too long.
pub const earliest_start = months.of(2000, 1)
pub const latest_start = months.of(2999, 12)

pub fn read(text: Str) -> Budget? {
  claim if result is some(loaded) { loaded.books.has_sound_ids(loaded.next_id) }

  found = try json.try_decode<Budget>(text)
  if is_sound(found) { found } else { none }
}

fn is_sound(found: Budget) -> Bool {
  books = found.books
  earliest_start <= books.start <= latest_start
    and envelopes.spare.id < found.next_id <= u32.max_value()
    and are_issued(found.clients.map(client => client.id), found.next_id)
    and are_sound(books.rules, found.next_id)
    and books.by_month.values()
      .filter_map(it => it.rules)
      .all(kept => are_sound(kept, found.next_id))
    and books.by_month.all(
      (month, it) => it.itemized.all(entry => months.date(month, entry.day) is not none)
    )
    and are_issued(
      books.by_month.values()
        .flat_map(it => it.itemized.map(entry => entry.id) + it.moves.map(move => move.id)),
      found.next_id,
    )
    and books.by_month.values().all(it => are_placed(it.moves, it.rules else books.rules))
}

fn are_placed(moves: [Move], rules: Rules) -> Bool {
  moves.all(it => rules.has_place(it.from) and rules.has_place(it.to))
}

fn are_sound(rules: Rules, next_id: Int) -> Bool {
  claim if result { are_told_apart(rules.envelopes, next_id) }

  rules.envelopes.all(it => it.is_her_own())
    and are_issued(rules.envelopes.map(it => it.id), next_id)
}

// Each id is used once, and is one that the page could have given out.
fn are_issued(ids: [Int], next_id: Int) -> Bool {
  Set.of(ids).size == ids.size and ids.all(id => envelopes.spare.id < id < next_id)
}
