fn read(text: Str) -> Fraction { Fraction.parse(text) else panic("the test wrote a fraction") }

test "each way to write a number is read exactly" {
  expect read(each("3/4", "6/8", "0.75", ".750", "75%", "75.0%")).exact_text() == "3/4"
  expect read(each("0", "0/7", "0.0", "0%")).exact_text() == "0"
  expect read("12").exact_text() == "12"
  expect read("0.1").exact_text() == "1/10"
  expect read("33.3%").exact_text() == "333/1000"
  expect read("0.00000000000000000000001").exact_text() == "1/100000000000000000000000"
}

test "anything else is refused" {
  text = each("", ".", "%", "1.", "1/0", "1/", "/2", "-1", "+1", "0,5", "1e3", "1.2.3", "1/2%", "½")
  expect Fraction.parse(text) is none
}

test "a fraction is printed in lowest terms" (top: u16, bottom: u16) {
  if bottom == 0 { return }
  divisor = Int(top).gcd(bottom)
  expected = "{top / divisor}/{bottom / divisor}"
  expect read("{top}/{bottom}").exact_text() == expected.trim_suffix("/1")
}

test "a percentage is rounded, but never to impossible or certain" {
  expect read("0").percent_text() == "0%"
  expect read("1/2001").percent_text() == "<0.1%"
  expect read("1/2000").percent_text() == "0.1%"
  expect read("1/3").percent_text() == "33.3%"
  expect read("2/3").percent_text() == "66.7%"
  expect read("0.9994").percent_text() == "99.9%"
  expect read("0.9995").percent_text() == ">99.9%"
  expect read("5/5").percent_text() == "100%"
}

test "the common bottom is the least multiple of the bottoms" {
  common = over_common_bottom([read("1/4"), read("5/6"), read("0"), read("2")])
  expect "{common.tops} over {common.bottom}" == "[3, 10, 0, 24] over 12"
}
