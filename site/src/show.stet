// How amounts and months are written on the page.
import locale
import ./rules/months { Month }
import ./state

type Amount = Decimal(2)

pub fn money(cents: Int) -> Text { locale.money_minor(cents, state.saved.currency.code) }

// For a grid, which leaves out the currency, and the cents if there are none.
pub fn figure(cents: Int) -> Text {
  locale.number(Amount.units(cents), decimals: if cents % 100 == 0 { 0 } else { 2 })
}

pub fn month(it: Month) -> Text { locale.month_name(months.of_year(it)) }

pub fn month_and_year(it: Month) -> Text { "{month(it)} {months.year(it)}" }

pub fn short_month(it: Month) -> Text { locale.month_name(months.of_year(it), short: true) }

// For a chart's axis, as in $15K.
pub fn rough_money(cents: Int) -> Text {
  locale.money(Amount.units(cents), state.saved.currency.code, compact: true)
}
