// The figures that she sets once, for a new budget or the one that she has.
import ./books { Books, Rules }
import ./budget { Budget, Currency, Horizon }
import ./envelopes { Envelope }
import ./forms { to_save }
import ./money { Cents, Percent }
import ./months { Month }
import ./planning
import ./rule_changes

pub data Settings {
  opening_reserve: Cents,
  opening_tax: Cents,
  pay: Cents,
  tax_rate: Percent,
  cushion: Cents,
  horizon: Horizon,
  currency: Currency,
}

pub fn of(budget: Budget, now: Month) -> Settings {
  (books, rules) = (budget.books, budget.books.rules_in(now))
  Settings {
    opening_reserve: books.opening_reserve,
    opening_tax: books.opening_tax,
    pay: rules.pay,
    tax_rate: rules.tax_rate,
    cushion: budget.cushion,
    horizon: budget.horizon,
    currency: budget.currency,
  }
}

// Saves a form that began as `shown`.
pub fn save_form(edit budget: Budget, now: Month, shown: Settings, typed: Settings) {
  spec was = old budget.books
  claim every month in was.start..now { budget.books.rules_in(month) == was.rules_in(month) }
  claim if typed.pay == shown.pay { budget.books.pay_in(now) == was.pay_in(now) }
  claim if typed.pay != shown.pay { budget.books.rules_in(now).pay == typed.pay }
  claim if typed.tax_rate != shown.tax_rate {
    budget.books.rules_in(now).tax_rate == typed.tax_rate
  }

  // The later months keep their own envelopes, and their own tax rate unless she edited that.
  claim every month: Month {
    (before, after) = (was.rules_in(month), budget.books.rules_in(month))
    if month >= now {
      after.envelopes == before.envelopes
        and (after.tax_rate == before.tax_rate or typed.tax_rate != shown.tax_rate)
    }
  }

  saved = of(budget, now)
  apply(edit budget, now, Settings {
    opening_reserve: to_save(shown.opening_reserve, typed.opening_reserve, saved.opening_reserve),
    opening_tax: to_save(shown.opening_tax, typed.opening_tax, saved.opening_tax),
    pay: to_save(shown.pay, typed.pay, saved.pay),
    tax_rate: to_save(shown.tax_rate, typed.tax_rate, saved.tax_rate),
    cushion: to_save(shown.cushion, typed.cushion, saved.cushion),
    horizon: to_save(shown.horizon, typed.horizon, saved.horizon),
    currency: to_save(shown.currency, typed.currency, saved.currency),
  })
}

pub fn apply(edit budget: Budget, now: Month, settings: Settings) {
  spec was = old budget.books
  claim every month in was.start..now {
    budget.books.rules_in(month) == was.rules_in(month)
      and budget.books.pay_in(month) == was.pay_in(month)
  }

  // Saving the other settings never brings forward a pay that she has taken from next month.
  claim if settings.pay == was.rules_in(now).pay { budget.books.pay_in(now) == was.pay_in(now) }

  budget.cushion = settings.cushion
  budget.horizon = settings.horizon
  budget.currency = settings.currency

  edit books = budget.books
  books.opening_reserve = settings.opening_reserve
  books.opening_tax = settings.opening_tax
  current = books.rules_in(now)
  if settings.pay != current.pay { planning.set_pay(edit books, now, settings.pay) }
  if settings.tax_rate != current.tax_rate {
    rule_changes.apply(edit books, now, rules => Rules { ..rules, tax_rate: settings.tax_rate })
  }
}

// It has a client and two envelopes, so that there's somewhere to type.
pub fn new_budget(now: Month, settings: Settings) -> Budget {
  rules = Rules { pay: 0, tax_rate: 0, envelopes: [] }
  var fresh = Budget { books: Books { start: now, opening_reserve: 0, rules } }
  apply(edit fresh, now, settings)
  fresh.add_client("My first client")

  rent = Envelope { id: 0, name: "Rent", goal: :monthly(0), is_protected: true }
  food = Envelope { id: 0, name: "Food", goal: :monthly(0) }
  for envelope in [rent, food] { planning.add_envelope(edit fresh, now, envelope) }
  fresh
}
