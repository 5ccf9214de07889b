// Another tab may change the budget while a form is open, so a form only saves what she edited.

// `shown` is what the field began with, `typed` is what it has now, and `saved` is the budget's.
pub fn to_save<T: Equal + Copy>(shown: T, typed: T, saved: T) -> T {
  if typed == shown { saved } else { typed }
}
