import ./samples { detection_of, odds_of }

fn prospects(weights: Str, chances: Str, dives_left: Size, closed: [Size] = []) -> Prospects {
  squares = odds_of(weights)
  Prospects {
    squares,
    sight: detection_of(chances),
    closed: List.filled_by(squares.parts.size, square => closed.has(square)),
    dives_left,
  }
}

test "a dive goes where it's likeliest to find the wreck, not where the wreck is likeliest" {
  expect prospects("3 1", "10% 90%", 1).best_plan() == [0, 1]
}

test "a good square gets several dives before a poor one gets any" {
  expect prospects("9 1", "1/2 1/2", 4).best_plan() == [4, 0]
  expect prospects("9 1", "1/2 1/2", 5).best_plan() == [4, 1]
}

test "a tie goes to the first square" {
  expect prospects("1 1 1", "1/2 1/2 1/2", 4).best_plan() == [2, 1, 1]
}

test "a closed square gets no dive, however good it is" {
  expect prospects("99 1", "1/2 1/2", 3, closed: [0]).best_plan() == [0, 3]
  expect prospects("99 1", "1/2 1/2", 3, closed: [0, 1]).best_plan() == [0, 0]
}

test "no dive is assigned where it couldn't find anything" {
  expect prospects("1 1 0", "1 0 1/2", 5).best_plan() == [1, 0, 0]
  expect prospects("1 1", "1/2 1/2", 0).best_plan() == [0, 0]
}
