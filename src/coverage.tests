import ./samples { detection_of, dives_of }

// Returns how well these dives search three squares that have this detection.
fn covered(chances: Str, dives: Str) -> Text {
  made = Coverage(detection_of(chances), dive.parts_of(dives_of(dives)))
  List.filled_by(3, square => made.of_square(square).exact_text()).join(" ")
}

test "nothing is searched before any dive, or by one that was abandoned" {
  expect covered("1 1/2 0", each("", "A1@0", "A1@0+B1@0 C1@0")) == "0 0 0"
}

test "a plain part follows its square's detection" {
  expect covered("1 1/2 0", each("A1 B1 B1 C1", "A1+B1 B1+C1")) == "1 3/4 0"
}

test "a part's own chance replaces the detection, whether it's higher or lower" {
  expect covered("1 1/2 0", "A1@1/3+B1@1+C1@0.7") == "1/3 1 7/10"
}

test "a part's own chance is for that dive alone" {
  expect covered("1 1/2 0", "A1@0 A1 B1@1/3 B1 B1@1/5 C1@1/7 C1") == "1 11/15 1/7"
}
