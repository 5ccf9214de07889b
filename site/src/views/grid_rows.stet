// A line in the form that extra/data_table needs, which is a record with a field for each column.
import fields
import ../rules/lines { Cell, Line }
import ../rules/money { Signed }

// Whether an amount that's typed in a grid may be below zero, as refunds can make it under Spent.
// The grid goes by a cell's type alone to read what's typed, so this has to be a type.
pub trait Sign { const may_be_negative: Bool }

pub data NoMinus {}
pub NoMinus is Sign { may_be_negative = false }

pub data WithMinus {}
pub WithMinus is Sign { may_be_negative = true }

// What an edit starts with, and what's copied. It can hold any balance, though only an amount can
// be typed in.
pub data Figure<S> { cents: Int? = none }

pub Figure<S> is Shown {
  fn text(self) -> Text { money.write(@cents else return "") }
}

pub Figure<S: Sign + Owned> is FromText {
  misfit = "must be an amount, such as 1200 or 80 + 15.50"

  fn read(typed: Str) -> Figure<S>? {
    if typed.is_blank() { return Figure {} }
    cents: Int = if S.may_be_negative {
      try money.read_signed(typed)
    } else {
      try money.read(typed)
    }

    Figure { cents }
  }
}

pub data Row<F> {
  id: Text,
  name: Text = "",
  m0: F,
  m1: F,
  m2: F,
  m3: F,
  m4: F,
  m5: F,
  m6: F,
  m7: F,
  m8: F,
  m9: F,
  m10: F,
  m11: F,
}

pub Row<F: fields.Fields> is fields.Fields

pub fn field_of(column: Size) -> Text { "m{column}" }

// Returns none for a field that isn't a month's.
pub fn column_of(field: Str) -> Size? { Size.of(try (try field.strip_prefix("m")).to_int()) }

pub fn row_of<S: Owned + Copy>(line: Line) -> Row<Figure<S>> {
  figures = line.cells.map(cell => Figure<S> { cents: cents_in(cell) })
  [m0, m1, m2, m3, m4, m5, m6, m7, m8, m9, m10, m11] = figures else panic("a line has twelve cells")
  Row { id: line.subject.key(), name: line.name, m0, m1, m2, m3, m4, m5, m6, m7, m8, m9, m10, m11 }
}

fn cents_in(cell: Cell) -> Int? {
  if cell.opens_with is some(cents) { return cents }
  if cell.amount == 0 { none } else { cell.amount }
}

// Returns none if the cell is blank.
pub fn amount_in<F: fields.Fields>(row: Row<F>, field: Str) -> Signed? {
  money.read_signed((try fields.values(row).first_where(it => it.name == field)).text)
}
