import test_tabs
import ../helpers { name_button, open_with, small_budget, store, stored }
import ../rules/budget { Budget }

with test_tabs

// The small budget, after another tab has changed every field that any form has.
fn all_changed() -> Budget {
  var changed = Budget { ..small_budget(), cushion: 1, horizon: 2, currency: :gbp }
  edit books = changed.books
  (books.opening_reserve, books.opening_tax) = (3, 4)
  (books.rules.pay, books.rules.tax_rate) = (5, 6)
  for edit envelope in books.rules.envelopes {
    envelope.name.add(" too")
    envelope.goal = if envelope.goal is :yearly(_, _) { :yearly(7, 8) } else { :monthly(9) }
    envelope.is_protected = not envelope.is_protected
  }

  for edit client in changed.clients { client.name.add(" too") }
  changed
}

test "no form saves a field that she didn't edit" {
  tab = open_with(small_budget())
  opening_clicks: List<Text> = each(
    ["Settings"],
    [name_button(tab, "Received: Harbor")],
    ["Envelopes", "Edit Food"],
    ["Envelopes", "Edit Insurance"],
  )
  for target in opening_clicks { tab.click(target) }
  store(tab, all_changed())
  tab.click("Save")
  expect stored(tab) == all_changed()
}
