// What an entry would do to today's balances. It's tried on a copy of the budget, seals and all, so
// that what's promised is what would happen.
import time { Date }
import ./budget { Budget }
import ./ledger { Holdings }
import ./months
import ./seals
import ./shortfall { Shortfall }
import ./spending { Receipt }

// How a balance would change. `id` is an envelope's, or none for the reserve.
pub data Effect { id: Int?, name: Text, before: Int, after: Int }

pub data Preview { effects: List<Effect>, shortfall: Shortfall? }

// It fails just as saving the entry would.
pub fn of(budget: Budget, today: Date, shown: Receipt?, typed: Receipt) -> Preview {
  now = months.of_date(today)
  var tried = copy budget
  spending.save(edit tried, today, shown, typed)
  seals.keep(edit tried.books, budget.books, now)
  after = tried.books.holdings(now)
  Preview {
    effects: effects(budget.books.holdings(now), after, typed.envelope),
    shortfall: shortfall.of(after),
  }
}

// Whatever changes, and the envelope `id` in any case.
fn effects(before: Holdings, after: Holdings, id: Int) -> List<Effect> {
  var found = List<Effect>()
  for at, pot in before.pots {
    (envelope, left) = (pot.envelope, after.pots[at].balance)
    if envelope.id == id or left != pot.balance {
      found.push(Effect { id: envelope.id, name: envelope.name, before: pot.balance, after: left })
    }
  }

  if after.reserve != before.reserve {
    found.push(Effect { id: none, name: "Reserve", before: before.reserve, after: after.reserve })
  }

  found
}
