// A line in the form that extra/data_table needs, which is a record with a field for each column.
import fields
import ../rules/lines { Cell, Line }
import ../rules/money { Cents }

type Typed = Text where is_amount(it), "must be an amount, such as 1200 or 80 + 15.50"

fn is_amount(typed: Str) -> Bool { typed.is_blank() or money.read(typed) is not none }

pub data Row {
  id: Text,
  name: Text = "",
  m0: Typed,
  m1: Typed,
  m2: Typed,
  m3: Typed,
  m4: Typed,
  m5: Typed,
  m6: Typed,
  m7: Typed,
  m8: Typed,
  m9: Typed,
  m10: Typed,
  m11: Typed,
}

pub Row is fields.Fields

pub fn field_of(column: Size) -> Text { "m{column}" }

// Returns none for a field that isn't a month's.
pub fn column_of(field: Str) -> Size? { Size.of(try (try field.strip_prefix("m")).to_int()) }

pub fn row_of(line: Line) -> Row {
  var texts = Map<Text, Text>()
  (texts["id"], texts["name"]) = (line.subject.key(), line.name)
  for column, cell in line.cells { texts[field_of(column)] = text_of(cell) }
  fields.read<Row>(texts) else panic("a line doesn't fit a row")
}

// What an edit starts with, and what's copied.
fn text_of(cell: Cell) -> Text {
  if cell.entered is some(entered) { return money.write(entered) }
  amount = Cents.of(cell.amount else 0) else 0
  if amount == 0 { "" } else { money.write(amount) }
}

// Returns none if the cell is blank.
pub fn Row.amount(self, field: Str) -> Cents? {
  money.read((try fields.values(self).first_where(it => it.name == field)).text)
}
