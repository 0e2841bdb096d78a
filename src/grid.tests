test "squares are named in reading order" {
  bay = Grid { columns: 3, rows: 2 }
  expect List.filled_by(6, square => bay.name(square)).join(" ") == "A1 B1 C1 A2 B2 C2"
  expect bay.find(each("B2", "b2", "B02")) == 4
}

test "columns go on past Z" {
  expect [25, 26, 51, 52, 701, 702].map(column => column_name(column)).join(" ")
    == "Z AA AZ BA ZZ AAA"
}

test "a name outside the bay isn't a square" {
  name = each("", "A", "1", "D1", "A3", "A0", "A-1", "A+1", "A1x", "A 1", "1A", "Α1", "AA1")
  expect Grid { columns: 3, rows: 2 }.find(name) is none
}

test "a very long name isn't a square" {
  name = each("A".repeat(100) + "1", "A" + "9".repeat(100), "A18446744073709551615")
  expect Grid { columns: 3, rows: 2 }.find(name) is none
}

test "every square is found by its name" (columns: u16, rows: u8, position: u32) {
  bay = Grid { columns: Int(columns) + 1, rows: Int(rows) + 1 }
  square = Size(position % bay.square_count())
  expect bay.find(bay.name(square)) == square
}
