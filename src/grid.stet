// The squares of the bay. They're named as in a spreadsheet, from A1 at the top left, and numbered
// from 0 in reading order.

pub data Grid { columns: Size, rows: Size } where columns > 0 and rows > 0

pub fn Grid.square_count(self) -> Size { @columns * @rows }

pub fn Grid.name(self, square: Size) -> Text {
  "{column_name(square % @columns)}{square / @columns + 1}"
}

// After Z come AA, AB and so on.
pub fn column_name(column: Size) -> Text {
  letter = Char(u8(column % 26) + 'A')
  if column < 26 { "{letter}" } else { "{column_name(column / 26 - 1)}{letter}" }
}

// Returns the square that has this name, in either case, or none if the bay has no such square.
pub fn Grid.find(self, name: Str) -> Size? {
  claim if result is some(square) { square < @columns * @rows }

  digits_start = try name.bytes.find_where(byte => not byte.is_letter())
  var column = 0
  for letter in name.bytes[..digits_start] {
    column = column * 26 + Int(letter.lower_ascii()) - Int('a') + 1
    if column > @columns { return none }
  }

  row = try name.bytes[digits_start..].parse_digits(10)
  if column < 1 or not 1 <= row <= @rows { return none }
  Size((Int(row) - 1) * @columns + column - 1)
}
