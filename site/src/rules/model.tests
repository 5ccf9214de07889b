// Checks the real rules against the plain budget. both_budgets.tests takes each step in both.
import json
import ./backup
import ./books { Books }
import ./both_budgets { Ago, Balance, Both, Flow, Rank, Small, Step, Steps, after, client, start }
import ./forecast { Gap }
import ./ledger { Statement }
import ./months { MonthOfYear }
import ./outlook { Outlook }
import ./plain_budget { Page, Totals, pages_ahead }
import ./planning
import ./preview
import ./shortfall { Shortfall }
import ./spending
import ./today { Today }
import ./warnings

// Few of all the steps bear on a seal, so these are drawn by themselves.
type Correction =
  | seal(Rank)
  | type_spent(Ago, Rank, Small)
  | entry(Ago, Rank, Flow)
  | change_entry(Ago, Small, Ago, Rank, Flow)
  | delete(Ago, Small)
  | move(Rank?, Rank?, Small)
  | delete_move(Small)
  | bank(Ago, Balance?)
  | pay(Ago, Small)
  | opening(Small)
  | next_month

type Corrections = List<Correction> where it.size <= 100

fn step_of(correction: Correction) -> Step {
  match correction {
    :seal(rank) => :protect(rank % 4)
    :type_spent(ago, rank, amount) => :type_spent(ago % 3, rank, amount)
    :entry(ago, rank, amount) => :record(ago % 3, 1, rank, amount)
    :change_entry(from, nth, to, rank, amount) =>
      :change_entry(from % 3, nth, to % 3, 1, rank, amount)
    :delete(ago, nth) => :delete_entry(ago % 3, nth)
    :move(from, to, amount) => :move(from, to, amount % 60)
    :delete_move(nth) => :delete_move(nth)
    :bank(ago, balance) => :check(ago % 3, balance)
    :pay(ago, amount) => :type_pay(-(ago % 3), amount)
    :opening(amount) => :set_opening(amount)
    :next_month => :next_month
  }
}

// Each month she may give one envelope another month or none, and spend from it or get a refund.
type Year = List<(MonthOfYear?, Flow)> where it.size <= 14

// The reserve, and then each envelope's id, what it asked for and what it has left.
type Figures = (Int, List<(Int, Int, Int)>)

fn real_figures(statement: Statement) -> Figures {
  closing = statement.closing
  (closing.reserve, closing.pots.map(pot => (pot.envelope.id, pot.wanted, pot.balance)))
}

fn plain_figures(page: Page) -> Figures {
  (page.reserve, page.jars.map(jar => (jar.id, jar.asked, jar.held)))
}

// The list has the page's slips in order, and each Spent figure is what its own come to.
fn expect_same_list(books: Books, statement: Statement, page: Page) {
  month = statement.sheet.month
  expect spending.listed(books, month).map(it => (it.envelope, Int(it.amount), Int(it.day else 0)))
    == page.sorted_slips().map(slip => (slip.jar, slip.amount, slip.day))
  for pot in statement.closing.pots {
    expect pot.spent == spending.total(spending.listed(books, month, only: pot.envelope.id))
  }
}

fn expect_same_books(both: Both) {
  (seen, so_far) = (both.seen(), both.plain.so_far())
  expect seen.actual.map(real_figures) == so_far.map(plain_figures)
  expect seen.actual.map(it => it.unexplained) == so_far.map(it => it.unexplained)

  Totals { reserve, tax, bills, everyday, money, available } = both.plain.totals()
  expect seen.today == Today { reserve, tax, bills, everyday, money, available }

  for at, it in both.plain.pages {
    expect both.real.expected_from(start + at, client) == it.hoped
  }

  for at, statement in seen.actual { expect_same_list(both.real.books, statement, so_far[at]) }
  expect ([seen.month_end] + seen.coming[..pages_ahead]).map(real_figures)
    == both.plain.forecast().map(plain_figures)
}

// What an envelope gave to cover overspending in each month so far.
fn losses(seen: Outlook, id: Int) -> List<Int> {
  seen.actual.map(it => it.closing.pots.sum(pot => if pot.envelope.id == id {
    max(0, -pot.net_raids)
  } else {
    0
  }))
}

// What no move may change: the earlier months, her money in all, and this month's pay, filling and
// spending.
fn expect_only_moved(before: Outlook, seen: Outlook) {
  (was, it) = (before.this_month(), seen.this_month())
  expect seen.actual[..seen.actual.size - 1] == before.actual[..before.actual.size - 1]
  expect seen.today.money == before.today.money and (it.pay, it.tax) == (was.pay, was.tax)
  expect it.closing.pots.map(pot => (pot.added, pot.spent))
    == was.closing.pots.map(pot => (pot.added, pot.spent))
}

fn gap_told(both: Both) -> Gap? {
  for warning in warnings.of(both.seen(), both.real.cushion) {
    if warning is :pay_will_be_too_low(gap) { return gap }
  }

  none
}

fn shortfall_told(both: Both) -> Shortfall? {
  for warning in warnings.of(both.seen(), both.real.cushion) {
    if warning is :money_missing(short) { return short }
  }

  none
}

fn plain_gap(both: Both) -> Gap? {
  (at, pay, missing) = try both.plain.first_unfilled(both.real.horizon)
  Gap { month: start + at, pay, missing }
}

fn plain_shortfall(page: Page) -> Shortfall? {
  (amount, tax) = try page.lacking()
  Shortfall { amount, tax }
}

test "every month's balances and the forecast are the plain budget's" (steps: Steps) {
  expect_same_books(after(steps))
}

test "the balances are the plain budget's whichever month a bill is due in, and whenever she pays part" {
  for due in 1..=12 {
    for paid_at in 0..14 {
      var both = after([:set_pay(100), :change_goal(0, 190, due)])
      for at in 0..14 {
        both.take_step(:receive(0, 150))
        if at == paid_at { both.take_step(:spend(1, 60)) }
        both.take_step(:next_month)
      }

      expect_same_books(both)
    }
  }
}

test "the balances are the plain budget's however a bill's month changes, and earlier months stay" (
  year: Year,
) {
  var both = after([:set_pay(100)])
  for (due, spent) in year {
    before = both.seen().actual[..both.plain.present].map(real_figures)
    both.take_step(:change_goal(0, 190, due))
    expect both.seen().actual[..both.plain.present].map(real_figures) == before
    for step in [Step.receive(0, 150), :record(0, 1, 1, spent)] { both.take_step(step) }
    expect_same_books(both)
    both.take_step(:next_month)
  }
}

test "a bill that's paid in full takes nothing more until its month is over, whichever it had before" {
  for was_due in 1..=12 {
    for months_early in 1..=5 {
      for wait in 1..=months_early {
        // She pays in January, and corrects the month `wait` months later.
        seen = after([
          :change_goal(0, 190, was_due),
          :spend(1, 190),
          :wait(wait),
          :change_goal(0, 190, 1 + months_early),
        ]).seen()
        for statement in [seen.month_end] + seen.coming[..months_early - wait] {
          pot = statement.closing.pots[1]
          expect (pot.wanted, pot.added, pot.spent) == (0, 0, 0)
        }

        expect seen.coming[months_early - wait].closing.pots[1].wanted > 0
      }
    }
  }
}

test "nothing that she types takes another cent from a sealed envelope, and a seal changes no past month" (
  corrections: Corrections,
) {
  var both = after([:wait(2), :protect(3)])
  for correction in corrections {
    before = both.seen()
    both.take_step(step_of(correction))
    seen = both.seen()
    for envelope in both.real.books.rules_in(before.now).envelopes.filter(it => it.is_protected) {
      lost = losses(seen, envelope.id)
      for at, most in losses(before, envelope.id) { expect lost[at] <= most }
    }

    if correction is :seal(_) {
      expect seen.actual[..both.plain.present].map(real_figures)
        == before.actual[..both.plain.present].map(real_figures)
    }

    expect_same_books(both)
  }

  expect backup.read(json.encode(both.real)) == both.real
}

test "the steady pay lasts in the plain budget, and a cent more first fails in the month named" (
  steps: Steps,
) {
  both = after(steps)
  (steady, cushion) = (both.seen().steady, both.real.cushion)
  expect both.plain.lasts(steady.pay, both.real.horizon, cushion) == not steady.is_short
  expect both.plain.lasts(steady.pay + 1, steady.limit, cushion)
    and not both.plain.lasts(steady.pay + 1, steady.limit + 1, cushion)
}

test "taking any pay from next month leaves today as it was" (steps: Steps, pay: Small) {
  var both = after(steps)
  before = both.seen().today
  both.take_step(:set_future_pay(pay))
  expect both.seen().today == before
}

test "taking the steady pay doesn't move it, and only a cent more brings a warning" (steps: Steps) {
  var both = after(steps)
  steady = both.seen().steady
  for more in 0..=1 {
    planning.set_future_pay(edit both.real.books, both.now(), steady.pay + more)
    seen = both.seen()
    expect seen.steady == steady
    expect warnings.of(seen, both.real.cushion)
        .any(it => it is :pay_runs_out(_) | :pay_uses_cushion(_))
      == (steady.is_short or more > 0)
  }
}

test "the preview of an entry shows what it then does to each balance" (
  steps: Steps,
  ago: Ago,
  rank: Rank,
  amount: Flow,
) {
  var both = after(steps)
  before = both.plain.this_month()
  typed = both.entry(ago, 1, rank, amount)
  (id, promised) = (typed.envelope, preview.of_entry(both.real, both.today(), none, typed))

  both.take_step(:record(ago, 1, rank, amount))
  expect promised.effects.map(it => (it.id, it.before, it.after))
    == both.plain.this_month().changes_since(before, [id])
}

test "a move between any two places does what its preview showed, and nothing else" (
  corrections: Corrections,
  rank: Rank,
  spent: Small,
  amount: Small,
) {
  base = after([Step.wait(2)] + corrections.map(step_of) + [Step.spend(rank, spent)])
  (now, before, seen) = (base.now(), base.plain.this_month(), base.seen())
  ranks: List<Rank?> = [none, 0, 1, 2, 3, 4, 5]
  for from in ranks {
    for to in ranks {
      var both = copy base
      request = both.request(from, to, amount % 60)
      if not both.move(request) {
        expect preview.of_move(base.real, now, request) fails _
        continue
      }

      (promised, page) = (preview.of_move(base.real, now, request), both.plain.this_month())
      expect promised.effects.map(it => (it.id, it.before, it.after))
        == page.changes_since(before, [request.from, request.to])
      expect promised.shortfall == plain_shortfall(page)
      expect_only_moved(seen, both.seen())
    }
  }
}

test "she's told the first month in which a pay can't fill her envelopes" (
  steps: Steps,
  pay: Small,
) {
  var both = after(steps)
  expect gap_told(both) == plain_gap(both)
  tried = both.seen().gap_at(pay)
  both.take_step(:set_future_pay(pay))
  expect gap_told(both) == plain_gap(both) and tried == plain_gap(both)
}

test "she's told just how much tax and protected money isn't there" (
  steps: Steps,
  opening: Small,
  rank: Rank,
  amount: Small,
) {
  var both = after([Step.set_opening(opening), :receive(0, 200)] + steps)
  for _ in 0..3 {
    promised = preview.of_entry(both.real, both.today(), none, both.entry(0, 28, rank, amount))
    both.take_step(:spend(rank, amount))
    expect shortfall_told(both) == plain_shortfall(both.plain.this_month())
    expect promised.shortfall == shortfall_told(both)
  }
}

test "a lower starting reserve leaves a sealed envelope the cent that it had" {
  expect_same_books(after([:spend(0, 31), :next_month, :protect(0), :set_opening(1)]))
  expect_same_books(after([
    :wait(2), :protect(3), :type_spent(0, 0, 31), :next_month, :protect(1), :set_opening(51),
  ]))
}

test "two cents that are missing are pointed out, and so is a bill that has fallen behind" {
  spent = after([:set_opening(0), :receive(0, 200), :spend(0, 64), :spend(0, 64), :spend(0, 64)])
  expect shortfall_told(spent) == Shortfall { amount: 2, tax: 0 }
  expect gap_told(after([:next_month])) == Gap { month: start + 5, pay: 150, missing: 11 }
}

// Loading refuses repeated ids, so this also shows that her changes never make any.
test "whatever she does, the budget that's saved can be loaded again" (steps: Steps) {
  real = after(steps).real
  expect backup.read(json.encode(real)) == real
}
