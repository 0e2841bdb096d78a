// Why adding up the odds by squares gives the same as adding them up by accounts.
part of belief

proof fn missed_by_squares(rows: [List<Nat>], covered: Coverage) {
  require every row in rows { row.size == covered.misses.size }
  decreases rows.size
  claim rows.sum(row => covered.missed(row)) == range_list(0, covered.misses.size)
    .sum(square => column_total(rows, square) * covered.misses[square].value())

  if rows.size > 0 {
    missed_by_squares(rows[1..], covered)
    first_row_adds_its_own(rows, covered.misses, covered.misses.size)
  }
}

proof fn first_row_adds_its_own(rows: [List<Nat>], misses: [Nat], end: Int) {
  require rows.size > 0, 0 <= end <= misses.size, rows[0].size == misses.size
  decreases end
  claim range_list(0, end).sum(square => column_total(rows, square) * misses[square].value())
    == range_list(0, end).sum(square => rows[0][square].value() * misses[square].value())
      + range_list(0, end).sum(square => column_total(rows[1..], square) * misses[square].value())

  if end > 0 {
    first_row_adds_its_own(rows, misses, end - 1)
    prove column_total(rows, end - 1) == rows[0][end - 1].value() + column_total(rows[1..], end - 1)
  }
}

proof fn whole_by_squares(parts: [Nat], rows: [List<Nat>], misses: [Nat], end: Int) {
  require 0 <= end <= misses.size, parts.size == misses.size
  require every square, part in parts {
    part.value() == column_total(rows, square) * misses[square].value()
  }

  decreases end
  claim parts[..end].sum(part => part.value())
    == range_list(0, end).sum(square => column_total(rows, square) * misses[square].value())

  if end > 0 { whole_by_squares(parts, rows, misses, end - 1) }
}
