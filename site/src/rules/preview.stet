// What an entry or a move would do to today's balances. It's tried on a copy of the budget, so that
// what's promised is what would happen.
import time { Date }
import ./accounts
import ./budget { Budget }
import ./envelopes { Pot }
import ./ledger { Holdings, Place }
import ./months { Month }
import ./moving { Request }
import ./refusals { Refusal }
import ./seals
import ./shortfall { Shortfall }
import ./spending { Entry }

// How a balance would change. `id` is an envelope's, or none for the reserve.
pub data Effect { id: Int?, name: Text, before: Int, after: Int }

pub data Preview { effects: List<Effect>, shortfall: Shortfall? }

// It fails just as saving the entry would.
pub fn of_entry(budget: Budget, today: Date, shown: Entry?, typed: Entry) -> Preview {
  now = months.of_date(today)
  var tried = copy budget
  spending.save(edit tried, today, shown, typed)
  seals.keep(edit tried.books, budget.books, now)
  of_change(budget, tried, now, [typed.envelope])
}

// It fails just as making the move would. No seal needs keeping, since no earlier month changes.
pub fn of_move(budget: Budget, now: Month, request: Request) -> Preview {
  var tried = copy budget
  moving.make(edit tried, now, request)
  of_change(budget, tried, now, [request.from, request.to])
}

fn of_change(budget: Budget, tried: Budget, now: Month, named: [Place]) -> Preview {
  (before, after) = (accounts.holdings(budget.books, now), accounts.holdings(tried.books, now))
  Preview { effects: effects(before, after, named), shortfall: shortfall.of(after) }
}

// A form shows a refusal as she types, so it keeps that as a value.
pub type Outcome = previewed(Preview) | refused(Refusal)

pub fn outcome_of(work_out: fn() -> Preview fails Refusal) -> Outcome {
  :previewed(work_out()) catch refusal { :refused(refusal) }
}

pub fn Outcome.preview(self) -> Preview? {
  if self is :previewed(found) { found } else { none }
}

// Makes a move of which she was `promised` this. Another tab or the turn of the month may have
// changed her balances since that was drawn.
pub fn move_as_promised(edit budget: Budget, now: Month, request: Request, promised: Preview) {
  claim if fails { identical(budget, old budget) }
  claim if succeeds {
    moving.is_only_new_moves(old budget.books, budget.books, now)
      and tells_all(
        promised.effects,
        accounts.holdings((old budget).books, now),
        accounts.holdings(budget.books, now),
      )
      and promised.shortfall == shortfall.of(accounts.holdings(budget.books, now))
  }

  if of_move(budget, now, request) != promised { fail Refusal.preview_has_changed }
  moving.make(edit budget, now, request)
}

// Each effect is true of its balance, and no balance changes without one.
spec fn tells_all(told: [Effect], before: Holdings, after: Holdings) -> Bool {
  reserve = Effect { id: none, name: "Reserve", before: before.reserve, after: after.reserve }
  (every effect in told {
    effect == reserve or any at, pot in before.pots { is_effect_on(effect, pot, after.pots[at]) }
  })
    and (after.reserve == before.reserve or told.has(reserve))
    and every at, pot in before.pots {
      after.pots[at].balance == pot.balance
        or any effect in told { is_effect_on(effect, pot, after.pots[at]) }
    }
}

spec fn is_effect_on(effect: Effect, was: Pot, pot: Pot) -> Bool {
  effect.id == was.envelope.id
    and effect.name == was.envelope.name
    and (effect.before, effect.after) == (was.balance, pot.balance)
}

// Whatever changes, and the places that are `named` in any case.
fn effects(before: Holdings, after: Holdings, named: [Place]) -> List<Effect> {
  claim tells_all(result, before, after)

  var found = List<Effect>()
  for at, pot in before.pots {
    (envelope, left) = (pot.envelope, after.pots[at].balance)
    if named.has(envelope.id) or left != pot.balance {
      found.push(Effect { id: envelope.id, name: envelope.name, before: pot.balance, after: left })
    }
  }

  if named.has(none) or after.reserve != before.reserve {
    found.push(Effect { id: none, name: "Reserve", before: before.reserve, after: after.reserve })
  }

  found
}
