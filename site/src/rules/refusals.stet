// Why a change was turned down. `state.explain` has the words that she's shown for each.
import ./months { Month }

pub type Refusal =
  // Any change
  | too_large
  | no_such_envelope
  | before_start(Month)
  // An entry, or a Spent cell
  | no_such_entry
  | needs_date
  | after_today
  | month_lacks_envelope(Month)
  | below_entries(envelope: Text, month: Month, others: Int)
  // A move
  | no_such_move
  | nothing_to_move
  | same_place
  | out_of_tax
  | more_than_held(envelope: Text?, held: Int)
  | protected_source(envelope: Text)
  | preview_has_changed
  // Removing an envelope
  | has_spending
  | has_later_spending
  | has_move
  | has_later_move
  // Naming a client's payment
  | amount_has_changed
  // A bank balance
  | month_not_over
