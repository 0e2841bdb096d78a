import ./samples { detection_of, odds_of }

fn prospects(
  weights: Str,
  chances: Str,
  dives_left: Size,
  closed: [Size] = [],
  promised: [Size] = [],
) -> Prospects {
  squares = odds_of(weights)
  Prospects {
    squares,
    sight: detection_of(chances),
    closed: List.filled_by(squares.parts.size, square => closed.has(square)),
    still_promised: List.filled_by(squares.parts.size, square => promised.has(square)),
    dives_left,
  }
}

fn Prospects.next(self) -> Size? { @next_square(@best_plan()) }

test "a dive goes where it's likeliest to find the wreck, not where the wreck is likeliest" {
  expect prospects("3 1", "10% 90%", 1).best_plan() == [0, 1]
}

test "a good square gets several dives before a poor one gets any" {
  expect prospects("9 1", "1/2 1/2", 4).best_plan() == [4, 0]
  expect prospects("9 1", "1/2 1/2", 5).best_plan() == [4, 1]
}

test "a tie goes to the first square" {
  expect prospects("1 1 1", "1/2 1/2 1/2", 4).best_plan() == [2, 1, 1]

  // One square's second dive is as good as the other's first.
  expect prospects("2 1", "1/2 1/2", 2).best_plan() == [2, 0]
  expect prospects("1 2", "1/2 1/2", 2).best_plan() == [1, 1]
}

test "a closed square gets no dive, however good it is" {
  expect prospects("99 1", "1/2 1/2", 3, closed: [0]).best_plan() == [0, 3]
  expect prospects("99 1", "1/2 1/2", 3, closed: [0, 1]).best_plan() == [0, 0]
}

test "no dive is assigned where it couldn't find anything" {
  expect prospects("1 1 0", "1 0 1/2", 5).best_plan() == [1, 0, 0]
  expect prospects("1 1", "1/2 1/2", 0).best_plan() == [0, 0]
}

test "no dive is left spare while it has any chance, however small" {
  expect prospects("1 1", "1 0.999", 50).best_plan() == [1, 49]
}

test "a plan's chance is the sum of its squares' chances" {
  given = prospects("3 1", "1/2 1/3", 3)
  expect given.chance_in(0, 2).exact_text() == "9/16"
  expect given.chance_in(1, 1).exact_text() == "1/12"
  expect given.chance_of([2, 1]).exact_text() == "31/48"
  expect given.chance_of([0, 0]).exact_text() == "0"
}

test "the next dive is the best single one, even if another square gets more dives" {
  given = prospects("3 1", "10% 90%", 4)
  expect given.best_plan() == [3, 1]
  expect given.next() == 1
  expect prospects("3 1", "10% 90%", 0).next() is none
  expect prospects("3 1", "10% 90%", 4, closed: [0, 1]).next() is none
}

test "the next dive passes over closed squares, and goes to the first of those that tie" {
  expect prospects("9 1 2 1", "1 1/2 1/2 1", 2, closed: [0]).next() == 2
  expect prospects("0 1 1", "1 0 1", 2, closed: [2]).next() is none
}

test "the next dive is one of the plan's, however poor they are" {
  given = prospects("9 0 1 2 0", "1 1 1 1/2 1", 3)
  expect given.next_square([0, 1, 1, 1, 0]) == 2
  expect given.next_square([0, 1, 0, 0, 2]) == 1
  expect given.next_square([0, 0, 0, 0, 0]) is none
}

test "a promised square gets a dive, even with no chance, and then none is spare for it" {
  expect prospects("9 1", "1/2 1/2", 3, promised: [1]).best_plan() == [2, 1]
  expect prospects("1 0 1", "1 1 0", 5, promised: [1, 2]).best_plan() == [1, 1, 1]
}

test "a promised dive is the square's first, and not one more than it would have had" {
  expect prospects("9 1", "1/2 1/2", 5, promised: [each(0, 1)]).best_plan() == [4, 1]
  expect prospects("1 1", "1/2 1/2", 3, promised: [1]).best_plan() == [2, 1]
}

test "a closed square gets no dive, even if it's promised" {
  expect prospects("9 9 1", "1/2 1/2 1/2", 2, closed: [0], promised: [0]).best_plan() == [0, 2, 0]
  expect prospects("9 9 1", "1 1 1", 1, closed: [0], promised: [0, 2]).best_plan() == [0, 0, 1]
}

test "with too few dives for the promises, the best promised squares get one each" {
  four: List<Size> = [1, 2, 3, 4]
  expect prospects("99 0 1 9 1", "1 1 1/2 1/2 1/2", 2, promised: four).best_plan()
    == [0, 0, 1, 1, 0]
  expect prospects("99 0 0 0 1", "1 1 1 1 1", 2, promised: four).best_plan() == [0, 1, 0, 0, 1]
  expect prospects("99 1 1 1 1", "1 1 1 1 1", 0, promised: four).best_plan() == [0, 0, 0, 0, 0]
}

test "a promised square is dived next only if it's the best in the plan" {
  expect prospects("1 9", "1/2 1/2", 2, promised: [0]).next() == 1
  expect prospects("1 9", "1/2 1/2", 1, promised: [0]).next() == 0
}
