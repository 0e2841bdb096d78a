import ./dive
import ./samples { detection_of, dives_of, odds_of, odds_text }

// Returns the odds of the squares and then of the accounts, after these empty dives.
fn outcome(weights: Str, spreads: [Str], chances: Str, dives: Str) -> Text {
  sight = detection_of(chances)
  prior = Prior(odds_of(weights), spreads.map(spread => odds_of(spread)), sight.misses.size)
  covered = Coverage(sight, dive.parts_of(dives_of(dives)))
  belief = after_dives(prior, covered) else return "impossible"
  "{odds_text(belief.squares)}; {odds_text(belief.accounts)}"
}

test "before any dive, the accounts are mixed by their weights" {
  expect outcome("3 1", ["1 1 0", "0 1 3"], "1/2 1/2 1/2", "") == "3/8 7/16 3/16; 3/4 1/4"
}

test "the size of an account's numbers doesn't add to its weight" {
  expect outcome("1 1", ["1000 0", "0 1"], "1/2 1/2", "") == "1/2 1/2; 1/2 1/2"
}

test "an empty dive moves the odds to other squares and other accounts" {
  expect outcome("3 1", ["1 1 0", "0 1 3"], "1/2 1/2 1/2", "A1") == "3/13 7/13 3/13; 9/13 4/13"
  expect outcome("3 1", ["1 1 0", "0 1 3"], "1/2 1/2 1/2", "A1 A1") == "3/23 14/23 6/23; 15/23 8/23"
}

test "only certain detection rules a square out" {
  expect outcome("1 1", ["1 0", "0 1"], "1 1/2", "A1") == "0 1; 0 1"
  expect outcome("1", ["1 1"], "0.999 1", "A1 A1 A1") == "1/1000000001 1000000000/1000000001; 1"
}

test "a dive that could see nothing changes nothing" {
  expect outcome("1", ["1 2"], "0 1/2", "A1") == "1/3 2/3; 1"
}

test "dives that rule out every square leave no odds" {
  expect outcome("1", ["1 1 0"], "1 1 1/2", "A1 B1") == "impossible"
}

test "the order of the dives doesn't matter" {
  dives = each("A1 A1 B1", "A1 B1 A1", "B1 A1 A1")
  expect outcome("1", ["1 1 1"], "1/2 1/3 1", dives) == "3/23 8/23 12/23; 1"
}

test "a dive's own chance decides whether it rules a square out" {
  expect outcome("1", ["1 1"], "1 1/2", "A1@1/2") == "1/3 2/3; 1"
  expect outcome("1", ["1 1"], "1 0", "B1@1") == "1 0; 1"
  expect outcome("1", ["1 1"], "1 0", "A1+B1@1") == "impossible"
}
