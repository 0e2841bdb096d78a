import ./samples { fractions, odds_of, odds_text }

test "weights are scaled to total one" {
  expect odds_text(odds_of("1 2 0 1")) == "1/4 1/2 0 1/4"
  expect odds_text(odds_of("1/3 50% 1")) == "2/11 3/11 6/11"
  expect odds_text(odds_of("7")) == "1"
}

test "weights that are all zero give no odds" {
  expect Odds.of_weights(fractions(each("", "0", "0 0/3 0%"))) is none
}

test "the likeliest outcome is ranked first, and those that tie keep their order" {
  expect odds_of("1 3 0 3 1 2").ranking() == [1, 3, 5, 0, 4, 2]
}
