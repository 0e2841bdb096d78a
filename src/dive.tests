import ./samples { dives_of }

const bay = Grid { columns: 30, rows: 10 }

fn written(dives: [Dive]) -> Text { dives.map(each => each.text(bay)).join(" ") }

test "a dive is written in capitals, with its parts in reading order" {
  expect written(dives_of("b2 b1@1/4+B2+C1@0.1 a10+a2+aa1+z1", bay))
    == "B2 B1@1/4+C1@1/10+B2 Z1+AA1+A2+A10"
}

test "an entered chance is always written, in lowest terms" {
  expect written(dives_of("B2@30% B2@0.0 B2@100% B2@6/8", bay)) == "B2@3/10 B2@0 B2@1 B2@3/4"
}

test "a dive is the same however it's typed" {
  expect dives_of(each("a1@50%+b1", "B01+A1@.5", "B1+A1@2/4"), bay) == dives_of("A1@1/2+B1", bay)
}

test "dives are sorted part by part: by square, then plain first, then by chance" {
  sorted = dives_of(
    "A1 A1+B1 A1+B1+C1 A1+B1@0 A1+C1 A1@0 A1@0+B1 A1@1/3+C1 A1@2/5 A1@1/2 A1@1 B1 Z1 AA1 A2 A10",
    bay,
  )
  for place, one in sorted {
    for other_place, other in sorted { expect one.is_before(other) == (place < other_place) }
  }
}
