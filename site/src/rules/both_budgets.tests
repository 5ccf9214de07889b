// Takes each of her steps in both the real budget and the plain one, for model.tests to compare.
import time { Date }
import extra/sortable/moves as sortable
import ./bank
import ./books { Books, Rules }
import ./budget { Budget }
import ./envelopes { Envelope, Goal }
import ./lines { Subject, TypedCell }
import ./money { Signed }
import ./months { Day, Month, MonthOfYear }
import ./moving { Request }
import ./outlook { Outlook }
import ./payments
import ./plain_budget {
  Errand, Jar, Page, PlainBudget, Slip, opening_reserve, opening_tax, pages_ahead,
}
import ./planning
import ./seals
import ./settings { Settings }
import ./spending { Entry }

pub const start = months.of(2027, 1)
pub const client = 2

pub type Small = Int where 0 <= it <= 200
pub type Flow = Int where -100 <= it <= 200
pub type Balance = Int where -100 <= it <= 1000
type DayOfAnyMonth = Int where 1 <= it <= 28
type Rate = Int where 0 <= it <= 100

// An envelope, by where it's ranked at the time. A step that changes an envelope counts only her
// own, and any other counts from Tax. Where a rank may be none, that's the reserve.
pub type Rank = Int where 0 <= it <= 5

// One of the payments that she's offered.
type Choice = Int where 0 <= it <= 5

// Months from now. These never reach the plain budget's last page.
pub type Ago = Int where 0 <= it <= 6
type Ahead = Int where 0 <= it < pages_ahead
type Near = Int where -3 <= it < pages_ahead

// What she does.
pub type Step =
  | receive(Ago, Small)
  | receive_and_name(Ago, Small, Choice)
  | hope(Ahead, Small)
  | spend(Rank, Small)
  | record(Ago, DayOfAnyMonth, Rank, Flow)
  | change_entry(Ago, Small, Ago, DayOfAnyMonth?, Rank, Flow)
  | delete_entry(Ago, Small)
  | type_spent(Ago, Rank, Flow)
  | clear_spent(Ago, Rank)
  | move(from: Rank?, to: Rank?, amount: Small)
  | delete_move(Small)
  | check(Ago, Balance?)
  | type_wanted(Near, Rank, Small?)
  | type_pay(Near, Small?)
  | add(Small, MonthOfYear?, Bool)
  | change_goal(Rank, Small, MonthOfYear?)
  | protect(Rank)
  | promote(Rank)
  | remove(Rank)
  | set_pay(Small)
  | set_future_pay(Small)
  | set_tax(Rate)
  | set_opening(Small)
  | next_month
  | wait(Ago)

// Each correction works every page out again, so a longer history would take minutes.
pub type Steps = List<Step> where it.size <= 100

pub data Both { real: Budget, plain: PlainBudget }

// Both budgets, with one client and four envelopes, once she has taken these steps.
pub fn after(steps: [Step]) -> Both {
  rules = Rules { pay: 150, tax_rate: 25, envelopes: [] }
  books = Books { start, opening_reserve, opening_tax, rules }
  var both = Both {
    real: Budget { books, horizon: 4, cushion: 20 },
    plain: PlainBudget(rules.pay, rules.tax_rate),
  }

  both.real.add_client("Harbor")
  first_steps = [
    Step.add(50, none, false), :add(190, 7, false), :add(40, none, true), :add(30, none, false),
  ]
  for step in first_steps { both.take_step(step) }
  for step in steps { both.take_step(step) }
  both
}

// Makes a change and keeps the seals, as `state.change` does.
pub fn Both.take_step(edit self, step: Step) {
  if step is :next_month | :wait(_) { return @make_change(step) }
  books = @real.books
  pages = if reaches_back(step) { @plain.so_far() } else { List<Page>() }
  @make_change(step)
  seals.keep(edit @real.books, books, @now())
  if reaches_back(step) { @plain.keep_seals(pages) }
}

fn reaches_back(step: Step) -> Bool {
  match step {
    :receive(ago, _) | :receive_and_name(ago, _, _) | :type_spent(ago, _, _) => ago > 0
    :record(ago, _, _, _) | :clear_spent(ago, _) | :delete_entry(ago, _) => ago > 0
    :check(ago, _) => ago > 0
    :change_entry(from, _, to, _, _, _) => from > 0 or to > 0
    :type_wanted(near, _, _) | :type_pay(near, _) => near < 0
    else => step is :set_opening(_)
  }
}

fn Both.make_change(edit self, step: Step) {
  match step {
    :receive(ago, amount) => @receive(@page_at(-ago), amount)
    :receive_and_name(ago, amount, choice) => @receive_and_name(@page_at(-ago), amount, choice)
    :hope(ahead, amount) => @hope(@page_at(ahead), amount)
    :spend(rank, amount) => @record(@entry(0, 28, rank, amount))
    :record(ago, day, rank, amount) => @record(@entry(ago, day, rank, amount))
    :change_entry(from, nth, to, day, rank, amount) =>
      @change_entry(from, nth, to, day, rank, amount)
    :delete_entry(ago, nth) => @delete_entry(ago, nth)
    :type_spent(ago, rank, amount) => @type_spent(@page_at(-ago), rank, amount)
    :clear_spent(ago, rank) => @type_spent(@page_at(-ago), rank, none)
    :move(from, to, amount) => _ = @move(@request(from, to, amount))
    :delete_move(nth) => @delete_move(nth)
    :check(ago, balance) => @check(@page_at(-ago), balance)
    :type_wanted(near, rank, amount) => @type_wanted(@page_at(near), rank, amount)
    :type_pay(near, amount) => @type_pay(@page_at(near), amount)
    :add(amount, due, is_protected) => @add(amount, due, is_protected)
    :change_goal(rank, amount, due) => if @has_own(rank) { @change_goal(rank, amount, due) }
    :protect(rank) => if @has_own(rank) { @protect(rank) }
    :promote(rank) => if rank > 0 and @has_own(rank) { @promote(rank) }
    :remove(rank) => if @has_own(rank) { @remove(rank) }
    :set_pay(pay) => @set_pay(pay)
    :set_future_pay(pay) => @set_future_pay(pay)
    :set_tax(rate) => @set_tax(rate)
    :set_opening(amount) => @set_opening(amount)
    :next_month => @plain.turn_page()
    :wait(month_count) => for _ in 0..month_count { @plain.turn_page() }
  }
}

pub fn Both.now(self) -> Month { start + @plain.present }

pub fn Both.today(self) -> Date { months.date(@now(), 28) else panic("every month has one") }

pub fn Both.seen(self) -> Outlook { outlook.of(@real, @now()) }

// The page that's so many months from now, or the first if the budget isn't that old.
fn Both.page_at(self, from_now: Int) -> Int { max(0, @plain.present + from_now) }

fn Both.id_at(self, at: Int, rank: Rank) -> Int {
  jars = @plain.pages[at].jars
  jars[rank % jars.size].id
}

// Her own envelopes are all but the first and the last.
fn Both.has_own(self, rank: Rank) -> Bool { rank < @plain.pages[@plain.present].jars.size - 2 }

fn Both.save_cell(edit self, subject: Subject, at: Int, amount: Int?) {
  lines.save_cell(edit @real, TypedCell { subject, month: start + at, amount })
}

// Income

fn Both.receive(edit self, at: Int, amount: Small) {
  @plain.pages[at].received += amount
  @save_cell(:received(client), at, @plain.pages[at].received)
}

// She says that it was one of the payments that she's offered.
fn Both.receive_and_name(edit self, at: Int, amount: Small, choice: Choice) {
  if amount == 0 { return }
  total = @plain.pages[at].received + amount
  typed = TypedCell { subject: :received(client), month: start + at, amount: total }
  rise = payments.rise_of(@real, typed) else panic("it has gone up")
  @receive(at, amount)

  offered = @plain.pages_to_offer(at)
  expect payments.months_to_offer(@real, @now(), rise).map(it => it - start) == offered
  if offered.is_empty() { return }

  due = offered[choice % offered.size]
  payments.match_up(edit @real, rise, start + due)
  @plain.name_payment(at, amount, due)
}

fn Both.hope(edit self, at: Int, amount: Small) {
  @save_cell(:expected(client), at, amount)
  @plain.pages[at].hoped = amount
}

// Spending

pub fn Both.entry(self, ago: Ago, day: Day, rank: Rank, amount: Flow) -> Entry {
  at = @page_at(-ago)
  Entry { envelope: @id_at(at, rank), month: start + at, day, amount }
}

fn slip_of(typed: Entry, number: Int = 0) -> Slip {
  Slip { jar: typed.envelope, amount: typed.amount, day: typed.day else 0, number }
}

fn Both.record(edit self, typed: Entry) {
  spending.add_new(edit @real, @today(), typed)
  @plain.add_slip(typed.month - start, slip_of(typed))
}

// Takes a slip out of a page's pile, and finds the entry that's listed in its place.
fn Both.take_slip(edit self, ago: Ago, nth: Small) -> (Entry, Slip)? {
  at = @page_at(-ago)
  if @plain.pages[at].slips.is_empty() { return none }
  line = nth % @plain.pages[at].slips.size
  (spending.listed(@real.books, start + at)[line], @plain.take_slip(at, line))
}

// With no `day`, it keeps its date or goes on having none.
fn Both.change_entry(
  edit self,
  from: Ago,
  nth: Small,
  to: Ago,
  day: DayOfAnyMonth?,
  rank: Rank,
  amount: Flow,
) {
  (shown, slip) = @take_slip(from, nth) else return
  ago = if day is none { from } else { to }
  var typed = Entry { ..@entry(ago, 1, rank, amount), id: shown.id, day: shown.day }
  if day is some(it) { typed.day = it }
  if typed.day is none { typed.amount = amount.abs() + 1 }
  spending.save(edit @real, @today(), shown, typed)
  @plain.add_slip(typed.month - start, slip_of(typed, number: slip.number))
}

fn Both.delete_entry(edit self, ago: Ago, nth: Small) {
  (shown, _) = @take_slip(ago, nth) else return
  spending.delete(edit @real.books, shown)
}

fn Both.type_spent(edit self, at: Int, rank: Rank, typed: Int?) {
  id = @id_at(at, rank)
  if @plain.type_spent(at, id, typed) {
    @save_cell(:spent(id), at, typed)
  } else {
    expect @save_cell(:spent(id), at, typed) fails :below_entries(_, _, _)
  }
}

// Moves and the bank

pub fn Both.request(self, from: Rank?, to: Rank?, amount: Small) -> Request {
  at = @plain.present
  Request { from: from.map(it => @id_at(at, it)), to: to.map(it => @id_at(at, it)), amount }
}

// Returns false if it's refused.
pub fn Both.move(edit self, request: Request) -> Bool {
  now = @now()
  is_allowed = @plain.carry(Errand { from: request.from, to: request.to, amount: request.amount })
  if is_allowed {
    moving.make(edit @real, now, request)
  } else {
    expect moving.make(edit @real, now, request) fails _
  }

  is_allowed
}

fn Both.delete_move(edit self, nth: Small) {
  (now, at) = (@now(), @plain.present)
  if @plain.pages[at].errands.is_empty() { return }
  line = nth % @plain.pages[at].errands.size
  moving.delete(edit @real.books, now, @real.books.in_month(now).moves[line].id)
  _ = @plain.pages[at].errands.remove(line)
}

fn Both.check(edit self, at: Int, balance: Balance?) {
  (now, given) = (@now(), balance.map(it => Signed(it)))
  if at == @plain.present {
    expect bank.set_balance(edit @real.books, now, now, given) fails :month_not_over
  } else {
    bank.set_balance(edit @real.books, now, start + at, given)
    @plain.pages[at].bank = balance.map(it => Int(it))
  }
}

// Envelopes. A page has Tax's jar above her own, so each of those is at `rank + 1`.

fn Both.type_wanted(edit self, at: Int, rank: Rank, amount: Small?) {
  if rank >= @plain.pages[at].jars.size - 2 { return }
  @save_cell(:wanted(@plain.pages[at].jars[rank + 1].id), at, amount)
  @plain.pages[at].jars[rank + 1].typed = amount.map(it => Int(it))
}

fn goal_of(amount: Small, due: MonthOfYear?) -> Goal {
  if due is some(month) { :yearly(amount, month) } else { :monthly(amount) }
}

fn Both.add(edit self, amount: Small, due: MonthOfYear?, is_protected: Bool) {
  jar = Jar { id: @real.next_id, amount, due: due.map(it => Int(it)), is_protected }
  @plain.from_now_on(page => page.jars.insert(page.jars.size - 1, jar))
  envelope = Envelope { id: 0, name: "", goal: goal_of(amount, due), is_protected }
  planning.add_envelope(edit @real, @now(), envelope)
}

fn Both.change_goal(edit self, rank: Rank, amount: Small, due: MonthOfYear?) {
  shown = @real.books.rules_in(@now()).envelopes[rank]
  changed = Envelope { ..shown, goal: goal_of(amount, due) }
  planning.update_envelope(edit @real.books, @now(), shown, changed)
  @plain.from_now_on(page => {
    page.jars[rank + 1] = Jar { ..page.jars[rank + 1], amount, due: due.map(it => Int(it)) }
  })
}

fn Both.protect(edit self, rank: Rank) {
  is_protected = not @plain.pages[@plain.present].jars[rank + 1].is_protected
  shown = @real.books.rules_in(@now()).envelopes[rank]
  planning.update_envelope(edit @real.books, @now(), shown, Envelope { ..shown, is_protected })
  @plain.from_now_on(page => page.jars[rank + 1].is_protected = is_protected)
}

fn Both.promote(edit self, rank: Rank) {
  ids = @real.books.rules_in(@now()).envelopes.map(it => it.id)
  drag = sortable.plan([ids], ids[rank], sortable.Place { list: 0, index: rank - 1 })
    else panic("it's in the list")
  planning.reorder_envelope(edit @real.books, @now(), drag)
  @plain.from_now_on(page => page.jars.swap(rank, rank + 1))
}

fn Both.remove(edit self, rank: Rank) {
  (now, id) = (@now(), @plain.pages[@plain.present].jars[rank + 1].id)
  match @plain.remove_jar(rank + 1) {
    :done => planning.remove_envelope(edit @real.books, now, id)
    :has_slip => {
      expect planning.remove_envelope(edit @real.books, now, id) fails :has_spending
    }
    :has_errand => {
      expect planning.remove_envelope(edit @real.books, now, id) fails :has_move
    }
  }
}

// Pay and settings

fn Both.type_pay(edit self, at: Int, amount: Small?) {
  @save_cell(:pay, at, amount)
  @plain.pages[at].typed_pay = amount.map(it => Int(it))
}

fn Both.set_pay(edit self, pay: Small) {
  planning.set_pay(edit @real.books, @now(), pay)
  @plain.set_pay(@plain.present, pay)
}

fn Both.set_future_pay(edit self, pay: Small) {
  planning.set_future_pay(edit @real.books, @now(), pay)
  @plain.set_pay(@plain.present + 1, pay)
}

fn Both.set_tax(edit self, rate: Rate) {
  settings.apply(edit @real, @now(), Settings { ..settings.of(@real, @now()), tax_rate: rate })
  @plain.from_now_on(page => page.rate = rate)
}

fn Both.set_opening(edit self, amount: Small) {
  chosen = Settings { ..settings.of(@real, @now()), opening_reserve: amount }
  settings.apply(edit @real, @now(), chosen)
  @plain.pages[0].first_reserve = amount
}
