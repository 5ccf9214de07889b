// A line in the form that extra/data_table needs, which is a record with a field for each column.
import fields
import ../rules/lines { Cell, Line }
import ../rules/money { Cents }

// What an edit starts with, and what's copied. It can hold any balance, though only an amount can
// be typed in.
pub data Figure { cents: Int? = none }

pub Figure is Shown {
  fn text(self) -> Text { money.write(@cents else return "") }
}

pub Figure is FromText {
  misfit = "must be an amount, such as 1200 or 80 + 15.50"

  fn read(typed: Str) -> Figure? {
    if typed.is_blank() { Figure {} } else { Figure { cents: try money.read(typed) } }
  }
}

pub data Row {
  id: Text,
  name: Text = "",
  m0: Figure = Figure {},
  m1: Figure = Figure {},
  m2: Figure = Figure {},
  m3: Figure = Figure {},
  m4: Figure = Figure {},
  m5: Figure = Figure {},
  m6: Figure = Figure {},
  m7: Figure = Figure {},
  m8: Figure = Figure {},
  m9: Figure = Figure {},
  m10: Figure = Figure {},
  m11: Figure = Figure {},
}

pub Row is fields.Fields

pub fn field_of(column: Size) -> Text { "m{column}" }

// Returns none for a field that isn't a month's.
pub fn column_of(field: Str) -> Size? { Size.of(try (try field.strip_prefix("m")).to_int()) }

pub fn row_of(line: Line) -> Row {
  [m0, m1, m2, m3, m4, m5, m6, m7, m8, m9, m10, m11] =
    line.cells.map(figure_of) else panic("a line has twelve cells")
  Row { id: line.subject.key(), name: line.name, m0, m1, m2, m3, m4, m5, m6, m7, m8, m9, m10, m11 }
}

fn figure_of(cell: Cell) -> Figure {
  if cell.entered is some(entered) { return Figure { cents: entered } }
  Figure { cents: if cell.amount == 0 { none } else { cell.amount } }
}

// Returns none if the cell is blank.
pub fn Row.amount(self, field: Str) -> Cents? {
  money.read((try fields.values(self).first_where(it => it.name == field)).text)
}
