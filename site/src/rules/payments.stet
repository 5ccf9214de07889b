// Money that she types under Received may be a payment that was expected in another month.
import ./budget { Budget, add }
import ./lines { TypedCell }
import ./money { Cents }
import ./months { Month }
import ./refusals { Refusal }

// She has raised what a client paid in `month`, from `before` to `after`.
pub data Rise { client: Int, month: Month, before: Cents, after: Cents } where before < after

// What saving this cell in the budget would raise, if anything.
pub fn rise_of(budget: Budget, typed: TypedCell) -> Rise? {
  :received(client) = typed.subject else return none
  (before, after) = (budget.received(typed.month, client), try typed.amount)
  if before < after { Rise { client, month: typed.month, before, after } } else { none }
}

// The months whose payment the rise may be, with the oldest first. It may always be a late one, but
// any other only if the typed month has now had more than it expected.
pub fn months_to_offer(budget: Budget, now: Month, rise: Rise) -> List<Month> {
  claim every month: Month {
    result.has(month)
      == (month != rise.month
        and budget.still_expected(month, rise.client) > 0
        and (month < now or rise.after > budget.expected_from(rise.month, rise.client)))
  }

  claim every at in 1..result.size { result[at - 1] <= result[at] }

  is_more = rise.after > budget.expected_from(rise.month, rise.client)
  budget.expected.keys()
    .filter(key => key.1 == rise.client)
    .map(key => key.0)
    .filter(
      month => month != rise.month
        and budget.still_expected(month, rise.client) > 0
        and (month < now or is_more)
    )
    .sorted()
}

// She says that the rise was the payment that was expected in the month `due`.
pub fn match_up(edit budget: Budget, rise: Rise, due: Month) {
  require due != rise.month
  spec was = old budget
  spec client = rise.client
  spec typed_in = rise.month
  spec matched = min(rise.after - rise.before, was.still_expected(due, client))

  // Today's figures rest on the books alone.
  claim identical(budget, Budget { ..was, expected: budget.expected })
  claim if fails { identical(budget, was) }
  claim succeeds
    == (was.received(typed_in, client) == rise.after
      and was.expected_from(typed_in, client) + matched <= money.max_amount)

  claim every month: Month {
    every other: Int {
      gain = if month == typed_in { matched } else if month == due { -matched } else { 0 }
      budget.expected_from(month, other)
        == was.expected_from(month, other) + if succeeds and other == client { gain } else { 0 }
    }
  }

  // Each cent of the rise settles one debt at most: that payment, or else the typed month's own.
  spec waited_for = max(0, was.expected_from(typed_in, client) - rise.before)
  claim if succeeds {
    budget.still_expected(due, client) == was.still_expected(due, client) - matched
      and budget.still_expected(typed_in, client)
        == max(0, waited_for - (rise.after - rise.before - matched))
  }

  if budget.received(rise.month, rise.client) != rise.after { fail Refusal.amount_has_changed }
  amount = min(rise.after - rise.before, budget.still_expected(due, rise.client))
  budget.set_expected(
    rise.month,
    rise.client,
    add(budget.expected_from(rise.month, rise.client), amount),
  )
  budget.set_expected(due, rise.client, budget.expected_from(due, rise.client) - amount)
}
