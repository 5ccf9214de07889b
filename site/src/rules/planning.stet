// The changes that she can make to her pay and her envelopes. None of them alters a past month.
import ./books { Books, Rules }
import ./envelopes { Envelope }
import ./money { Cents }
import ./months { Month }

// Draws `pay` in every month after this one. This month's has already been shared out, and a pay
// that rests on expected income mustn't reach today's envelopes.
pub fn set_future_pay(edit books: Books, now: Month, pay: Cents) {
  this_month = books.sheet(now).pay
  books.set_rules(now, Rules { ..books.rules, pay })
  books.edit_month(now).pay = this_month
  for month, edit entries in books.entries {
    if month > now { entries.pay = none }
  }
}

// Changes the list of her envelopes, as by reordering it.
pub fn change_envelopes(edit books: Books, now: Month, change: fn(edit List<Envelope>)) {
  var rules = books.rules
  change(edit rules.envelopes)
  books.set_rules(now, rules)
}

pub fn update_envelope(edit books: Books, now: Month, envelope: Envelope) {
  change_envelopes(edit books, now, ranked => {
    if ranked.find_where(it => it.id == envelope.id) is some(at) { ranked[at] = envelope }
  })
}
