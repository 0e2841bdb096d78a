import ./samples { detection_of }

test "each further dive multiplies the chance of a miss" {
  given = detection_of("1/3 1 0")
  expect "{List.filled_by(3, dives => given.all_miss(0, dives, 2))}" == "[9, 6, 4]"
  expect "{List.filled_by(3, dives => given.all_miss(1, dives, 2))}" == "[9, 0, 0]"
  expect "{List.filled_by(3, dives => given.all_miss(2, dives, 2))}" == "[9, 9, 9]"
}
