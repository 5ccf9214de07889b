// Checks the rules against a slow, plain budget that has a page for each month, and moves one cent
// at a time.
import json
import time { Date }
import extra/sortable/moves as sortable
import ./backup
import ./bank
import ./books { Books, Rules }
import ./budget { Budget }
import ./envelopes { Envelope, Goal }
import ./forecast { Gap }
import ./ledger { Statement }
import ./lines { Subject, TypedCell }
import ./money { Signed }
import ./months { Day, Month, MonthOfYear }
import ./moving { Request }
import ./outlook { Outlook }
import ./payments
import ./plain_budget {
  Errand, Jar, Page, PlainBudget, Slip, Totals, opening_reserve, opening_tax, pages_ahead,
}
import ./planning
import ./preview
import ./seals
import ./settings { Settings }
import ./shortfall { Shortfall }
import ./spending { Entry }
import ./today { Today }
import ./warnings

const start = months.of(2027, 1)
const client = 2

pub type Small = Int where 0 <= it <= 200
pub type Flow = Int where -100 <= it <= 200
pub type Balance = Int where -100 <= it <= 1000
type DayOfAnyMonth = Int where 1 <= it <= 28
type Rate = Int where 0 <= it <= 100

// An envelope, by where it's ranked at the time. A step that changes an envelope counts only her
// own, and any other counts from Tax. Where a rank may be none, that's the reserve.
pub type Rank = Int where 0 <= it <= 5

// One of the payments that she's offered.
type Choice = Int where 0 <= it <= 5

// Months from now. These never reach the plain budget's last page.
pub type Ago = Int where 0 <= it <= 6
type Ahead = Int where 0 <= it < pages_ahead
type Near = Int where -3 <= it < pages_ahead

// What she does.
pub type Step =
  | receive(Ago, Small)
  | receive_and_name(Ago, Small, Choice)
  | hope(Ahead, Small)
  | spend(Rank, Small)
  | record(Ago, DayOfAnyMonth, Rank, Flow)
  | change_entry(Ago, Small, Ago, DayOfAnyMonth?, Rank, Flow)
  | delete_entry(Ago, Small)
  | type_spent(Ago, Rank, Flow)
  | clear_spent(Ago, Rank)
  | move(from: Rank?, to: Rank?, amount: Small)
  | delete_move(Small)
  | check(Ago, Balance?)
  | type_wanted(Near, Rank, Small?)
  | type_pay(Near, Small?)
  | add(Small, MonthOfYear?, Bool)
  | change_goal(Rank, Small, MonthOfYear?)
  | protect(Rank)
  | promote(Rank)
  | remove(Rank)
  | set_pay(Small)
  | set_future_pay(Small)
  | set_tax(Rate)
  | set_opening(Small)
  | next_month
  | wait(Ago)

// Each correction works every page out again, so a longer history would take minutes.
pub type Steps = List<Step> where it.size <= 100

pub data Both { real: Budget, plain: PlainBudget }

// Both budgets, with one client and four envelopes, once she has taken these steps.
pub fn after(steps: [Step]) -> Both {
  rules = Rules { pay: 150, tax_rate: 25, envelopes: [] }
  books = Books { start, opening_reserve, opening_tax, rules }
  var both = Both {
    real: Budget { books, horizon: 4, cushion: 20 },
    plain: PlainBudget(rules.pay, rules.tax_rate),
  }

  both.real.add_client("Harbor")
  first_steps = [
    Step.add(50, none, false), :add(190, 7, false), :add(40, none, true), :add(30, none, false),
  ]
  for step in first_steps { both.take_step(step) }
  for step in steps { both.take_step(step) }
  both
}

// Makes a change and keeps the seals, as `state.change` does.
pub fn Both.take_step(edit self, step: Step) {
  if step is :next_month | :wait(_) { return @make_change(step) }
  books = @real.books
  pages = if reaches_back(step) { @plain.so_far() } else { List<Page>() }
  @make_change(step)
  seals.keep(edit @real.books, books, @now())
  if reaches_back(step) { @plain.keep_seals(pages) }
}

fn reaches_back(step: Step) -> Bool {
  match step {
    :receive(ago, _) | :receive_and_name(ago, _, _) | :type_spent(ago, _, _) => ago > 0
    :record(ago, _, _, _) | :clear_spent(ago, _) | :delete_entry(ago, _) => ago > 0
    :check(ago, _) => ago > 0
    :change_entry(from, _, to, _, _, _) => from > 0 or to > 0
    :type_wanted(near, _, _) | :type_pay(near, _) => near < 0
    else => step is :set_opening(_)
  }
}

fn Both.make_change(edit self, step: Step) {
  match step {
    :receive(ago, amount) => @receive(@page_at(-ago), amount)
    :receive_and_name(ago, amount, choice) => @receive_and_name(@page_at(-ago), amount, choice)
    :hope(ahead, amount) => @hope(@page_at(ahead), amount)
    :spend(rank, amount) => @record(@entry(0, 28, rank, amount))
    :record(ago, day, rank, amount) => @record(@entry(ago, day, rank, amount))
    :change_entry(from, nth, to, day, rank, amount) =>
      @change_entry(from, nth, to, day, rank, amount)
    :delete_entry(ago, nth) => @delete_entry(ago, nth)
    :type_spent(ago, rank, amount) => @type_spent(@page_at(-ago), rank, amount)
    :clear_spent(ago, rank) => @type_spent(@page_at(-ago), rank, none)
    :move(from, to, amount) => _ = @move(@request(from, to, amount))
    :delete_move(nth) => @delete_move(nth)
    :check(ago, balance) => @check(@page_at(-ago), balance)
    :type_wanted(near, rank, amount) => @type_wanted(@page_at(near), rank, amount)
    :type_pay(near, amount) => @type_pay(@page_at(near), amount)
    :add(amount, due, is_protected) => @add(amount, due, is_protected)
    :change_goal(rank, amount, due) => if @has_own(rank) { @change_goal(rank, amount, due) }
    :protect(rank) => if @has_own(rank) { @protect(rank) }
    :promote(rank) => if rank > 0 and @has_own(rank) { @promote(rank) }
    :remove(rank) => if @has_own(rank) { @remove(rank) }
    :set_pay(pay) => @set_pay(pay)
    :set_future_pay(pay) => @set_future_pay(pay)
    :set_tax(rate) => @set_tax(rate)
    :set_opening(amount) => @set_opening(amount)
    :next_month => @plain.turn_page()
    :wait(month_count) => for _ in 0..month_count { @plain.turn_page() }
  }
}

pub fn Both.now(self) -> Month { start + @plain.present }

pub fn Both.today(self) -> Date { months.date(@now(), 28) else panic("every month has one") }

pub fn Both.seen(self) -> Outlook { outlook.of(@real, @now()) }

// The page that's so many months from now, or the first if the budget isn't that old.
fn Both.page_at(self, from_now: Int) -> Int { max(0, @plain.present + from_now) }

fn Both.id_at(self, at: Int, rank: Rank) -> Int {
  jars = @plain.pages[at].jars
  jars[rank % jars.size].id
}

// Her own envelopes are all but the first and the last.
fn Both.has_own(self, rank: Rank) -> Bool { rank < @plain.pages[@plain.present].jars.size - 2 }

fn Both.save_cell(edit self, subject: Subject, at: Int, amount: Int?) {
  lines.save_cell(edit @real, TypedCell { subject, month: start + at, amount })
}

// Income

fn Both.receive(edit self, at: Int, amount: Small) {
  @plain.pages[at].received += amount
  @save_cell(:received(client), at, @plain.pages[at].received)
}

// She says that it was one of the payments that she's offered.
fn Both.receive_and_name(edit self, at: Int, amount: Small, choice: Choice) {
  if amount == 0 { return }
  total = @plain.pages[at].received + amount
  typed = TypedCell { subject: :received(client), month: start + at, amount: total }
  rise = payments.rise_of(@real, typed) else panic("it has gone up")
  @receive(at, amount)

  offered = @plain.pages_to_offer(at)
  expect payments.months_to_offer(@real, @now(), rise).map(it => it - start) == offered
  if offered.is_empty() { return }

  due = offered[choice % offered.size]
  payments.match_up(edit @real, rise, start + due)
  @plain.name_payment(at, amount, due)
}

fn Both.hope(edit self, at: Int, amount: Small) {
  @save_cell(:expected(client), at, amount)
  @plain.pages[at].hoped = amount
}

// Spending

pub fn Both.entry(self, ago: Ago, day: Day, rank: Rank, amount: Flow) -> Entry {
  at = @page_at(-ago)
  Entry { envelope: @id_at(at, rank), month: start + at, day, amount }
}

fn slip_of(typed: Entry, number: Int = 0) -> Slip {
  Slip { jar: typed.envelope, amount: typed.amount, day: typed.day else 0, number }
}

fn Both.record(edit self, typed: Entry) {
  spending.add_new(edit @real, @today(), typed)
  @plain.add_slip(typed.month - start, slip_of(typed))
}

// Takes a slip out of a page's pile, and finds the entry that's listed in its place.
fn Both.take_slip(edit self, ago: Ago, nth: Small) -> (Entry, Slip)? {
  at = @page_at(-ago)
  if @plain.pages[at].slips.is_empty() { return none }
  line = nth % @plain.pages[at].slips.size
  (spending.listed(@real.books, start + at)[line], @plain.take_slip(at, line))
}

// With no `day`, it keeps its date or goes on having none.
fn Both.change_entry(
  edit self,
  from: Ago,
  nth: Small,
  to: Ago,
  day: DayOfAnyMonth?,
  rank: Rank,
  amount: Flow,
) {
  (shown, slip) = @take_slip(from, nth) else return
  ago = if day is none { from } else { to }
  var typed = Entry { ..@entry(ago, 1, rank, amount), id: shown.id, day: shown.day }
  if day is some(it) { typed.day = it }
  if typed.day is none { typed.amount = amount.abs() + 1 }
  spending.save(edit @real, @today(), shown, typed)
  @plain.add_slip(typed.month - start, slip_of(typed, number: slip.number))
}

fn Both.delete_entry(edit self, ago: Ago, nth: Small) {
  (shown, _) = @take_slip(ago, nth) else return
  spending.delete(edit @real.books, shown)
}

fn Both.type_spent(edit self, at: Int, rank: Rank, typed: Int?) {
  id = @id_at(at, rank)
  if @plain.type_spent(at, id, typed) {
    @save_cell(:spent(id), at, typed)
  } else {
    expect @save_cell(:spent(id), at, typed) fails :below_entries(_, _, _)
  }
}

// Moves and the bank

pub fn Both.request(self, from: Rank?, to: Rank?, amount: Small) -> Request {
  at = @plain.present
  Request { from: from.map(it => @id_at(at, it)), to: to.map(it => @id_at(at, it)), amount }
}

// Returns false if it's refused.
pub fn Both.move(edit self, request: Request) -> Bool {
  now = @now()
  is_allowed = @plain.carry(Errand { from: request.from, to: request.to, amount: request.amount })
  if is_allowed {
    moving.make(edit @real, now, request)
  } else {
    expect moving.make(edit @real, now, request) fails _
  }

  is_allowed
}

fn Both.delete_move(edit self, nth: Small) {
  (now, at) = (@now(), @plain.present)
  if @plain.pages[at].errands.is_empty() { return }
  line = nth % @plain.pages[at].errands.size
  moving.delete(edit @real.books, now, @real.books.in_month(now).moves[line].id)
  _ = @plain.pages[at].errands.remove(line)
}

fn Both.check(edit self, at: Int, balance: Balance?) {
  (now, given) = (@now(), balance.map(it => Signed(it)))
  if at == @plain.present {
    expect bank.set_balance(edit @real.books, now, now, given) fails :month_not_over
  } else {
    bank.set_balance(edit @real.books, now, start + at, given)
    @plain.pages[at].bank = balance.map(it => Int(it))
  }
}

// Envelopes. A page has Tax's jar above her own, so each of those is at `rank + 1`.

fn Both.type_wanted(edit self, at: Int, rank: Rank, amount: Small?) {
  if rank >= @plain.pages[at].jars.size - 2 { return }
  @save_cell(:wanted(@plain.pages[at].jars[rank + 1].id), at, amount)
  @plain.pages[at].jars[rank + 1].typed = amount.map(it => Int(it))
}

fn goal_of(amount: Small, due: MonthOfYear?) -> Goal {
  if due is some(month) { :yearly(amount, month) } else { :monthly(amount) }
}

fn Both.add(edit self, amount: Small, due: MonthOfYear?, is_protected: Bool) {
  jar = Jar { id: @real.next_id, amount, due: due.map(it => Int(it)), is_protected }
  @plain.from_now_on(page => page.jars.insert(page.jars.size - 1, jar))
  envelope = Envelope { id: 0, name: "", goal: goal_of(amount, due), is_protected }
  planning.add_envelope(edit @real, @now(), envelope)
}

fn Both.change_goal(edit self, rank: Rank, amount: Small, due: MonthOfYear?) {
  shown = @real.books.rules_in(@now()).envelopes[rank]
  changed = Envelope { ..shown, goal: goal_of(amount, due) }
  planning.update_envelope(edit @real.books, @now(), shown, changed)
  @plain.from_now_on(page => {
    page.jars[rank + 1] = Jar { ..page.jars[rank + 1], amount, due: due.map(it => Int(it)) }
  })
}

fn Both.protect(edit self, rank: Rank) {
  is_protected = not @plain.pages[@plain.present].jars[rank + 1].is_protected
  shown = @real.books.rules_in(@now()).envelopes[rank]
  planning.update_envelope(edit @real.books, @now(), shown, Envelope { ..shown, is_protected })
  @plain.from_now_on(page => page.jars[rank + 1].is_protected = is_protected)
}

fn Both.promote(edit self, rank: Rank) {
  ids = @real.books.rules_in(@now()).envelopes.map(it => it.id)
  drag = sortable.plan([ids], ids[rank], sortable.Place { list: 0, index: rank - 1 })
    else panic("it's in the list")
  planning.reorder_envelope(edit @real.books, @now(), drag)
  @plain.from_now_on(page => page.jars.swap(rank, rank + 1))
}

fn Both.remove(edit self, rank: Rank) {
  (now, id) = (@now(), @plain.pages[@plain.present].jars[rank + 1].id)
  match @plain.remove_jar(rank + 1) {
    :done => planning.remove_envelope(edit @real.books, now, id)
    :has_slip => {
      expect planning.remove_envelope(edit @real.books, now, id) fails :has_spending
    }
    :has_errand => {
      expect planning.remove_envelope(edit @real.books, now, id) fails :has_move
    }
  }
}

// Pay and settings

fn Both.type_pay(edit self, at: Int, amount: Small?) {
  @save_cell(:pay, at, amount)
  @plain.pages[at].typed_pay = amount.map(it => Int(it))
}

fn Both.set_pay(edit self, pay: Small) {
  planning.set_pay(edit @real.books, @now(), pay)
  @plain.set_pay(@plain.present, pay)
}

fn Both.set_future_pay(edit self, pay: Small) {
  planning.set_future_pay(edit @real.books, @now(), pay)
  @plain.set_pay(@plain.present + 1, pay)
}

fn Both.set_tax(edit self, rate: Rate) {
  settings.apply(edit @real, @now(), Settings { ..settings.of(@real, @now()), tax_rate: rate })
  @plain.from_now_on(page => page.rate = rate)
}

fn Both.set_opening(edit self, amount: Small) {
  chosen = Settings { ..settings.of(@real, @now()), opening_reserve: amount }
  settings.apply(edit @real, @now(), chosen)
  @plain.pages[0].first_reserve = amount
}

// The reserve, and then each envelope's id, what it asked for and what it has left.
type Figures = (Int, List<(Int, Int, Int)>)

fn real_figures(statement: Statement) -> Figures {
  closing = statement.closing
  (closing.reserve, closing.pots.map(pot => (pot.envelope.id, pot.wanted, pot.balance)))
}

fn plain_figures(page: Page) -> Figures {
  (page.reserve, page.jars.map(jar => (jar.id, jar.asked, jar.held)))
}

// The list has the page's slips in order, and each Spent figure is what its own come to.
fn expect_same_list(books: Books, statement: Statement, page: Page) {
  month = statement.sheet.month
  expect spending.listed(books, month).map(it => (it.envelope, Int(it.amount), Int(it.day else 0)))
    == page.sorted_slips().map(slip => (slip.jar, slip.amount, slip.day))
  for pot in statement.closing.pots {
    expect pot.spent == spending.total(spending.listed(books, month, only: pot.envelope.id))
  }
}

fn expect_same_books(both: Both) {
  (seen, so_far) = (both.seen(), both.plain.so_far())
  expect seen.actual.map(real_figures) == so_far.map(plain_figures)
  expect seen.actual.map(it => it.unexplained) == so_far.map(it => it.unexplained)

  Totals { reserve, tax, bills, everyday, money, available } = both.plain.totals()
  expect seen.today == Today { reserve, tax, bills, everyday, money, available }

  for at, it in both.plain.pages {
    expect both.real.expected_from(start + at, client) == it.hoped
  }

  for at, statement in seen.actual { expect_same_list(both.real.books, statement, so_far[at]) }
  expect ([seen.month_end] + seen.coming[..pages_ahead]).map(real_figures)
    == both.plain.forecast().map(plain_figures)
}

// What an envelope gave to cover overspending in each month so far.
fn losses(seen: Outlook, id: Int) -> List<Int> {
  seen.actual.map(it => it.closing.pots.sum(pot => if pot.envelope.id == id {
    max(0, -pot.net_raids)
  } else {
    0
  }))
}

// What no move may change: the earlier months, her money in all, and this month's pay, filling and
// spending.
fn expect_only_moved(before: Outlook, seen: Outlook) {
  (was, it) = (before.this_month(), seen.this_month())
  expect seen.actual[..seen.actual.size - 1] == before.actual[..before.actual.size - 1]
  expect seen.today.money == before.today.money and (it.pay, it.tax) == (was.pay, was.tax)
  expect it.closing.pots.map(pot => (pot.added, pot.spent))
    == was.closing.pots.map(pot => (pot.added, pot.spent))
}

fn gap_told(both: Both) -> Gap? {
  for warning in warnings.of(both.seen(), both.real.cushion) {
    if warning is :pay_will_be_too_low(gap) { return gap }
  }

  none
}

fn shortfall_told(both: Both) -> Shortfall? {
  for warning in warnings.of(both.seen(), both.real.cushion) {
    if warning is :money_missing(short) { return short }
  }

  none
}

fn plain_gap(both: Both) -> Gap? {
  (at, pay, missing) = try both.plain.first_unfilled(both.real.horizon)
  Gap { month: start + at, pay, missing }
}

fn plain_shortfall(page: Page) -> Shortfall? {
  (amount, tax) = try page.lacking()
  Shortfall { amount, tax }
}

test "every month's balances and the forecast are the plain budget's" (steps: Steps) {
  expect_same_books(after(steps))
}

test "the balances are the plain budget's whichever month a bill is due in, and whenever she pays part" {
  for due in 1..=12 {
    for paid_at in 0..14 {
      var both = after([:set_pay(100), :change_goal(0, 190, due)])
      for at in 0..14 {
        both.take_step(:receive(0, 150))
        if at == paid_at { both.take_step(:spend(1, 60)) }
        both.take_step(:next_month)
      }

      expect_same_books(both)
    }
  }
}

// Each month she may give one envelope another month or none, and spend from it or get a refund.
type Year = List<(MonthOfYear?, Flow)> where it.size <= 14

test "the balances are the plain budget's however a bill's month changes, and earlier months stay" (
  year: Year,
) {
  var both = after([:set_pay(100)])
  for (due, spent) in year {
    before = both.seen().actual[..both.plain.present].map(real_figures)
    both.take_step(:change_goal(0, 190, due))
    expect both.seen().actual[..both.plain.present].map(real_figures) == before
    for step in [Step.receive(0, 150), :record(0, 1, 1, spent)] { both.take_step(step) }
    expect_same_books(both)
    both.take_step(:next_month)
  }
}

test "a bill that's paid in full takes nothing more until its month is over, whichever it had before" {
  for was_due in 1..=12 {
    for months_early in 1..=5 {
      for wait in 1..=months_early {
        // She pays in January, and corrects the month `wait` months later.
        seen = after([
          :change_goal(0, 190, was_due),
          :spend(1, 190),
          :wait(wait),
          :change_goal(0, 190, 1 + months_early),
        ]).seen()
        for statement in [seen.month_end] + seen.coming[..months_early - wait] {
          pot = statement.closing.pots[1]
          expect (pot.wanted, pot.added, pot.spent) == (0, 0, 0)
        }

        expect seen.coming[months_early - wait].closing.pots[1].wanted > 0
      }
    }
  }
}

// Few of all the steps bear on a seal, so these are drawn by themselves.
type Correction =
  | seal(Rank)
  | type_spent(Ago, Rank, Small)
  | entry(Ago, Rank, Flow)
  | change_entry(Ago, Small, Ago, Rank, Flow)
  | delete(Ago, Small)
  | move(Rank?, Rank?, Small)
  | delete_move(Small)
  | bank(Ago, Balance?)
  | pay(Ago, Small)
  | opening(Small)
  | next_month

type Corrections = List<Correction> where it.size <= 100

fn step_of(correction: Correction) -> Step {
  match correction {
    :seal(rank) => :protect(rank % 4)
    :type_spent(ago, rank, amount) => :type_spent(ago % 3, rank, amount)
    :entry(ago, rank, amount) => :record(ago % 3, 1, rank, amount)
    :change_entry(from, nth, to, rank, amount) =>
      :change_entry(from % 3, nth, to % 3, 1, rank, amount)
    :delete(ago, nth) => :delete_entry(ago % 3, nth)
    :move(from, to, amount) => :move(from, to, amount % 60)
    :delete_move(nth) => :delete_move(nth)
    :bank(ago, balance) => :check(ago % 3, balance)
    :pay(ago, amount) => :type_pay(-(ago % 3), amount)
    :opening(amount) => :set_opening(amount)
    :next_month => :next_month
  }
}

test "nothing that she types takes another cent from a sealed envelope, and a seal changes no past month" (
  corrections: Corrections,
) {
  var both = after([:wait(2), :protect(3)])
  for correction in corrections {
    before = both.seen()
    both.take_step(step_of(correction))
    seen = both.seen()
    for envelope in both.real.books.rules_in(before.now).envelopes.filter(it => it.is_protected) {
      lost = losses(seen, envelope.id)
      for at, most in losses(before, envelope.id) { expect lost[at] <= most }
    }

    if correction is :seal(_) {
      expect seen.actual[..both.plain.present].map(real_figures)
        == before.actual[..both.plain.present].map(real_figures)
    }

    expect_same_books(both)
  }

  expect backup.read(json.encode(both.real)) == both.real
}

test "the steady pay lasts in the plain budget, and a cent more first fails in the month named" (
  steps: Steps,
) {
  both = after(steps)
  (steady, cushion) = (both.seen().steady, both.real.cushion)
  expect both.plain.lasts(steady.pay, both.real.horizon, cushion) == not steady.is_short
  expect both.plain.lasts(steady.pay + 1, steady.limit, cushion)
    and not both.plain.lasts(steady.pay + 1, steady.limit + 1, cushion)
}

test "taking any pay from next month leaves today as it was" (steps: Steps, pay: Small) {
  var both = after(steps)
  before = both.seen().today
  both.take_step(:set_future_pay(pay))
  expect both.seen().today == before
}

test "taking the steady pay doesn't move it, and only a cent more brings a warning" (steps: Steps) {
  var both = after(steps)
  steady = both.seen().steady
  for more in 0..=1 {
    planning.set_future_pay(edit both.real.books, both.now(), steady.pay + more)
    seen = both.seen()
    expect seen.steady == steady
    expect warnings.of(seen, both.real.cushion)
        .any(it => it is :pay_runs_out(_) | :pay_uses_cushion(_))
      == (steady.is_short or more > 0)
  }
}

test "the preview of an entry shows what it then does to each balance" (
  steps: Steps,
  ago: Ago,
  rank: Rank,
  amount: Flow,
) {
  var both = after(steps)
  before = both.plain.this_month()
  typed = both.entry(ago, 1, rank, amount)
  (id, promised) = (typed.envelope, preview.of_entry(both.real, both.today(), none, typed))

  both.take_step(:record(ago, 1, rank, amount))
  expect promised.effects.map(it => (it.id, it.before, it.after))
    == both.plain.this_month().changes_since(before, [id])
}

test "a move between any two places does what its preview showed, and nothing else" (
  corrections: Corrections,
  rank: Rank,
  spent: Small,
  amount: Small,
) {
  base = after([Step.wait(2)] + corrections.map(step_of) + [Step.spend(rank, spent)])
  (now, before, seen) = (base.now(), base.plain.this_month(), base.seen())
  ranks: List<Rank?> = [none, 0, 1, 2, 3, 4, 5]
  for from in ranks {
    for to in ranks {
      var both = copy base
      request = both.request(from, to, amount % 60)
      if not both.move(request) {
        expect preview.of_move(base.real, now, request) fails _
        continue
      }

      (promised, page) = (preview.of_move(base.real, now, request), both.plain.this_month())
      expect promised.effects.map(it => (it.id, it.before, it.after))
        == page.changes_since(before, [request.from, request.to])
      expect promised.shortfall == plain_shortfall(page)
      expect_only_moved(seen, both.seen())
    }
  }
}

test "she's told the first month in which a pay can't fill her envelopes" (
  steps: Steps,
  pay: Small,
) {
  var both = after(steps)
  expect gap_told(both) == plain_gap(both)
  tried = both.seen().gap_at(pay)
  both.take_step(:set_future_pay(pay))
  expect gap_told(both) == plain_gap(both) and tried == plain_gap(both)
}

test "she's told just how much tax and protected money isn't there" (
  steps: Steps,
  opening: Small,
  rank: Rank,
  amount: Small,
) {
  var both = after([Step.set_opening(opening), :receive(0, 200)] + steps)
  for _ in 0..3 {
    promised = preview.of_entry(both.real, both.today(), none, both.entry(0, 28, rank, amount))
    both.take_step(:spend(rank, amount))
    expect shortfall_told(both) == plain_shortfall(both.plain.this_month())
    expect promised.shortfall == shortfall_told(both)
  }
}

test "a lower starting reserve leaves a sealed envelope the cent that it had" {
  expect_same_books(after([:spend(0, 31), :next_month, :protect(0), :set_opening(1)]))
  expect_same_books(after([
    :wait(2), :protect(3), :type_spent(0, 0, 31), :next_month, :protect(1), :set_opening(51),
  ]))
}

test "two cents that are missing are pointed out, and so is a bill that has fallen behind" {
  spent = after([:set_opening(0), :receive(0, 200), :spend(0, 64), :spend(0, 64), :spend(0, 64)])
  expect shortfall_told(spent) == Shortfall { amount: 2, tax: 0 }
  expect gap_told(after([:next_month])) == Gap { month: start + 5, pay: 150, missing: 11 }
}

// Loading refuses repeated ids, so this also shows that her changes never make any.
test "whatever she does, the budget that's saved can be loaded again" (steps: Steps) {
  real = after(steps).real
  expect backup.read(json.encode(real)) == real
}
