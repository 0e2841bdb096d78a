import ./samples { detection_of, dives_of, odds_of, odds_text }

fn sample(closed: [Size], dives: Str) -> Search {
  Search {
    bay: Grid { columns: 2, rows: 1 },
    sight: detection_of("1 1/2"),
    accounts: [Account { name: "Diver", spread: odds_of("1 2") }],
    weights: odds_of("1"),
    closed,
    ever_promised: [],
    empty_dives: dives_of(dives),
    total_dives: 3,
  }
}

test "an empty dive changes the odds and leaves one dive fewer" {
  outlook = sample([], "B1").outlook()
  expect odds_text(outlook.belief.squares) == "1/2 1/2"
  expect outlook.plan == [1, 1]
}

test "closing a square changes the plan and not the odds" {
  outlook = sample([0, 0], "B1").outlook()
  expect odds_text(outlook.belief.squares) == "1/2 1/2"
  expect outlook.plan == [0, 2]
}

test "a closed square can hold all that's left of the odds" {
  outlook = sample([1], "A1").outlook()
  expect odds_text(outlook.belief.squares) == "0 1"
  expect outlook.plan == [0, 0]
}

test "dives that leave the wreck nowhere are a contradiction" {
  expect Search {
    ..sample([], "A1 B1"),
    sight: detection_of("1 1"),
  }.outlook() fails Contradiction {}
}

test "the accounts are mixed by their weights, and one that has none adds nothing" {
  outlook = Search {
    ..sample([], ""),
    accounts: [
      Account { name: "Diver", spread: odds_of("1 2") },
      Account { name: "Rumor", spread: odds_of("0 1") },
      Account { name: "Log", spread: odds_of("100 0") },
    ],
    weights: odds_of("3 0 1"),
  }.outlook()

  expect odds_text(outlook.belief.squares) == "1/2 1/2"
  expect odds_text(outlook.belief.accounts) == "3/4 0 1/4"
}

test "a search goes on while any square has a chance, however the others lost theirs" {
  certain = Search { ..sample([each(0, 1)], "A1 A1 A1"), sight: detection_of("1 1") }
  expect odds_text(certain.outlook().belief.squares) == "0 1"
}

test "an account that has no weight doesn't save a search from contradiction" {
  expect Search {
    ..sample([], "A1"),
    accounts: [
      Account { name: "Diver", spread: odds_of("1 0") },
      Account { name: "Rumor", spread: odds_of("0 1") },
    ],
    weights: odds_of("1 0"),
  }.outlook() fails Contradiction {}
}

test "a dive uses up just one, whether it's abandoned or crosses several squares" {
  outlook = sample([], each("A1@0", "A1@1/2+B1")).outlook()
  expect odds_text(outlook.belief.squares) == "1/3 2/3"
  expect outlook.plan == [1, 1]
}

test "a promise is kept by any part in its square, unless that was entered with no chance" {
  kept = Search {
    ..sample([], each("B1", "A1@0+B1", "B1@0.001", "B1@0 B1", "B1 B1@0")),
    ever_promised: [1],
  }

  expect kept.still_promised_map() == [false, false]
  waiting = Search {
    ..sample([], each("", "A1", "B1@0", "A1+B1@0% B1@0/3")),
    ever_promised: [1, 1],
  }

  expect waiting.still_promised_map() == [false, true]
}

test "a plain dive keeps a promise even where nothing can be seen" {
  blind = Search { ..sample([], "B1"), sight: detection_of("1 0"), ever_promised: [0, 1] }
  expect blind.still_promised_map() == [true, false]
}
