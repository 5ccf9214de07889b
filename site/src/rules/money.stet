// Amounts of money. Each is a whole number of cents, so no sum is ever rounded.

pub const max_amount = 99_999_999_99

// An amount that someone can enter. A balance that's worked out from these is a plain Int.
pub type Cents = Int where 0 <= it <= max_amount

// One that may be below zero, such as a refund.
pub type Signed = Int where -max_amount <= it <= max_amount

pub type Percent = Int where 0 <= it <= 100

// Rounds up, so that the tax that's put by is never a cent too little.
pub fn tax_on(income: Int, rate: Percent) -> Int {
  require income >= 0
  claim 0 <= result <= income
  claim 0 <= result * 100 - income * rate < 100

  (income * rate).ceil_div(100)
}

// Reads an amount as a person types or pastes it, such as "$1,200.50", "12,50" or "80 + 15 - 5".
pub fn read(typed: Str) -> Cents? { Cents.of(try read_sum(typed)) }

// The same where it may be below zero, as "-$12.50" and "5 - 6" are.
pub fn read_signed(typed: Str) -> Signed? {
  Signed.of(try read_sum(if typed.trim().starts_with("-") { "0{typed}" } else { "{typed}" }))
}

// Whether text from a spreadsheet is more than one cell. Ask before it goes into a field, which
// turns a line break into a space, so that 450 above 900 would be read as 450,900.
pub fn is_several_cells(pasted: Str) -> Bool {
  cells = pasted.strip_suffix("\n") else pasted
  (cells.strip_suffix("\r") else cells).bytes.any(it => it is '\t' | '\n' | '\r')
}

fn read_sum(typed: Str) -> Int? {
  var total = 0
  for part in typed.split('+') {
    var sign = 1
    for term in part.split('-') {
      total += sign * (try read_term(without_currency(term)))
      sign = -1
    }
  }

  total
}

// Writes an amount or a balance in the plain form that a field starts with and a spreadsheet takes,
// such as "1200" or "-12.50".
pub fn write(amount: Int) -> Text {
  (sign, whole, cents) =
    (if amount < 0 { "-" } else { "" }, (amount / 100).abs(), (amount % 100).abs())
  if cents == 0 { "{sign}{whole}" } else { "{sign}{whole}.{cents.zero_pad(2)}" }
}

// Some languages put spaces of their own between thousands, which become plain ones here.
fn without_currency(term: Str) -> Text {
  spaced = term.replace("\u{a0}", " ").replace("\u{202f}", " ")
  bare = spaced.trim()
  for sign in ["$", "€", "£"] {
    if (bare.strip_prefix(sign) else bare.strip_suffix(sign)) is some(rest) { return rest.trim() }
  }

  bare
}

// A comma is the decimal mark if at most two digits follow it. Otherwise the mark is a point, so
// "1.200" is refused and not guessed at.
fn read_term(term: Str) -> Cents? {
  has_decimal_comma = term.cut_last(',').1 is some(tail) and tail.size <= 2
  (mark, separator): (u8, u8) = if has_decimal_comma { (',', '.') } else { ('.', ',') }
  (whole, after_mark) = term.cut(mark)
  fraction = after_mark else ""
  if fraction.size > 2 or (whole.is_empty() and fraction.is_empty()) { return none }

  units = if whole.is_empty() { 0 } else { try read_grouped(whole, separator) }
  Cents.of(units * 100 + (try fraction.pad_end(2, fill: '0').parse_digits(10)))
}

// Digits may only be grouped in threes, so "80 15" isn't taken for 8,015.
fn read_grouped(whole: Str, separator: u8) -> Cents? {
  groups = whole.split(if whole.has(' ') { ' ' } else { separator }).list()
  are_thousands = 1 <= groups[0].size <= 3 and groups[1..].all(group => group.size == 3)
  if groups.size > 1 and not are_thousands { return none }
  Cents.of(try groups.join("").parse_digits(10))
}
