// The budget, which is saved in the browser, and what follows from it.
import locale
import storage
import time { Date }
import extra/undo { History }
import widgets/toasts
import ./rules/backup
import ./rules/budget { Budget }
import ./rules/lines { TypedCell }
import ./rules/months { Month }
import ./rules/moving { Request }
import ./rules/outlook
import ./rules/payments { Rise }
import ./rules/preview { Preview }
import ./rules/refusals { Refusal }
import ./rules/sample
import ./rules/seals
import ./rules/shortfall
import ./rules/spending { Entry }
import ./show

var clock_date = date_by_clock()
pub live clock_month = months.of_date(@clock_date)

pub var history = History<Budget>.new(max_steps: 100)

// After another tab has saved, undoing would erase its work.
live store = storage.slot(
  "budget",
  sample.of(@clock_month),
  from_text: backup.read,
  shows_notice: false,
  on.outside_change: @history.clear(),
)

pub live saved: Budget = @store.value
pub live is_unreadable = @store.is_unreadable

// While this is true, `saved` has changes that only this tab holds.
pub live is_unsaved = @store.has_failed

// A clock that's set before the budget began is taken to be wrong.
pub live today = max(@clock_date, months.first_day(@saved.books.start))
pub live now = months.of_date(@today)
pub live rules = @saved.books.rules_in(@now)
pub live seen = outlook.of(@saved, @now)
pub live missing_tax = shortfall.of(@seen.this_month().closing)?.tax else 0

// The grids can go back to the budget's first month, and on until they end with the forecast.
var wanted_first: Int = @clock_month - 3
pub live first_shown: Month = @wanted_first.clamp(@saved.books.start, @now + 1)

pub fn shift_months(count: Int) { @wanted_first = @first_shown + count }

// A wild date mustn't begin a budget, or a sample, that would be refused when it's next loaded.
fn date_by_clock() -> Date {
  day = locale.local_date(Clock.now()) else time.date(Clock.now())
  month = months.of_date(day).clamp(backup.earliest_start + sample.months_past, backup.latest_start)
  if month == months.of_date(day) { day } else { months.first_day(month) }
}

// Timers stand still while a device sleeps, so whatever depends on the date calls this first.
pub fn read_clock() { @clock_date = date_by_clock() }

// The page may be left open over the end of a month.
task follow_clock {
  loop {
    await sleep(1m)
    read_clock()
  }
}

// Makes a change and saves it. If it's refused, this says why and returns false.
pub fn change(make_change: pure fn(edit Budget, Month) fails Refusal) -> ignorable Bool {
  save((budget, this_month) => {
    before = budget.books
    make_change(edit budget, this_month)
    seals.keep(edit budget.books, before, this_month)
  })
}

// `shown` is the entry that she's changing, or none for a new one.
pub fn save_entry(shown: Entry?, typed: Entry) -> Bool {
  read_clock()
  day = @today
  change((budget, _) => spending.save(edit budget, day, shown, typed))
}

pub fn move_money(request: Request, promised: Preview) -> Bool {
  // If it's refused, she has to see the balances that it was refused on.
  @store.read_again()
  change(
    (budget, this_month) => preview.move_as_promised(edit budget, this_month, request, promised)
  )
}

// It's `raised` if it was one Received cell, and that has gone up, and may be another month's
// payment.
pub type CellsOutcome = refused | saved | raised(Rise)

// Saves what she has typed in a grid.
pub fn save_cells(cells: [TypedCell]) -> CellsOutcome {
  @store.read_again()
  rise = if cells is [only] { payments.rise_of(@saved, only) } else { none }
  if not change((budget, _) => for typed in cells { lines.save_cell(edit budget, typed) }) {
    return :refused
  }

  raised = rise else return :saved
  if payments.months_to_offer(@saved, @now, raised).is_empty() { :saved } else { :raised(raised) }
}

// This adds no step to the history, so one Undo takes back both the amount and her answer.
pub fn match_payment(rise: Rise, due: Month) {
  @store.change(it => payments.match_up(edit it, rise, due)) catch refusal {
    toasts.show(explain(refusal), kind: :error)
  }
}

// The other budget owes nothing to this one's seals.
pub fn replace_with(other: Budget) { _ = save((budget, _) => budget = other) }

fn save(make_change: pure fn(edit Budget, Month) fails Refusal) -> Bool {
  read_clock()
  this_month = @now
  before = @store.change(it => {
    unchanged = it
    make_change(edit it, this_month)
    unchanged
  }) catch refusal {
    toasts.show(explain(refusal), kind: :error)
    return false
  }

  if before != @store.value { @history.record(before) }
  true
}

pub fn undo() {
  @store.read_again()
  var restored = copy @store.value
  if @history.undo(edit restored) { restore(restored) }
}

pub fn redo() {
  @store.read_again()
  var restored = copy @store.value
  if @history.redo(edit restored) { restore(restored) }
}

// After a failed save the slot stops taking another tab's changes, which `set` would then erase.
fn restore(earlier: Budget) { @store.change(it => it = earlier) }

pub table explain(refusal: Refusal) -> Text {
  :too_large                              => "That would make the amount too large, so nothing was changed."
  :no_such_envelope                       => "That envelope has been removed, so nothing was recorded."
  :no_such_entry                          => "That entry has been deleted in another tab."
  :has_spending                           => "It has entries this month. Delete or move those first, or remove it next month."
  :has_later_spending                     => "It has spending in a later month. Is this device's date right?"
  :has_move                               => "It has a move this month. Delete that first, or remove it next month."
  :has_later_move                         => "It has a move in a later month. Is this device's date right?"
  :amount_has_changed                     => "That amount has been changed in another tab, so no payment was moved."
  :needs_date                             => "A note or a refund needs a date."
  :month_not_over                         => "That month isn't over yet, so it can't be checked."
  :after_today                            => "That date is after today."
  :before_start(start)                    => "That date is before your budget began, in {show.month_and_year(start)}."
  :month_lacks_envelope(month)            => "That envelope isn't in your budget for {show.month_and_year(month)}."
  :below_entries(envelope, month, others) => "The itemized entries for {envelope} in {show.month_and_year(month)} come to {show.money(others)}, so it can't be less. Nothing was changed."
  :nothing_to_move                        => "The amount has to be more than zero."
  :same_place                             => "Choose two different places."
  :out_of_tax                             => "Money can't be moved out of Tax, which is only for paying tax."
  :more_than_held(envelope, held)         => "That's more than {envelope else "the reserve"} holds today, which is {show.money(held)}."
  :protected_source(envelope)             => "{envelope} is protected, and this would use it to cover overspending. Click its seal first if you want that."
  :preview_has_changed                    => "Your balances have just changed, so nothing was moved. Look at the preview again."
  :no_such_move                           => "That move's month is over, or it has been deleted in another tab."
}
