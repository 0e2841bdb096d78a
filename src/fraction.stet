// Exact fractions of any size that are never negative, and how people write and read them.
import big { Nat }
import system

// A fraction isn't reduced until it's printed, so `==` tells 1/2 from 2/4.
pub type Fraction { pub readonly top: Nat, pub readonly bottom: Nat }
  claim @bottom.value() > 0

pub fn Fraction.new(take top: Nat, take bottom: Nat) -> Fraction {
  proved require bottom.value() > 0
  claim result.top == old top and result.bottom == old bottom

  Fraction { top, bottom }
}

pub fn Fraction.one() -> Fraction { Fraction(Nat.from_u64(1), Nat.from_u64(1)) }

// Reads "3", "3/4", "0.75" or "75%". Returns none for anything else, and for a bottom of zero.
pub fn Fraction.parse(text: Str) -> Fraction? {
  if text.strip_suffix("%") is some(number) {
    percent = try parse_decimal(number)
    return Fraction(percent.top, percent.bottom.mul(Nat.from_u64(100)))
  }

  (above, some(below)) = text.cut('/') else return parse_decimal(text)
  bottom = try parse_whole(below)
  if bottom.is_zero() { return none }
  Fraction(try parse_whole(above), bottom)
}

fn parse_decimal(text: Str) -> Fraction? {
  (whole, some(places)) = text.cut('.') else return Fraction(try parse_whole(text), Nat.from_u64(1))
  if places.is_empty() { return none }
  Fraction(try parse_whole("{whole}{places}"), Nat.from_u64(10).pow(places.size))
}

fn parse_whole(digits: Str) -> Nat? { Nat.parse_decimal(digits, system.no_limit) }

pub fn Fraction.is_at_most_one(self) -> Bool {
  claim result == (@top.value() <= @bottom.value())

  @top.compare(@bottom) <= 0
}

pub fn Fraction.is_below(self, other: Fraction) -> Bool {
  @top.mul(other.bottom).compare(other.top.mul(@bottom)) < 0
}

pub fn Fraction.times(self, other: Fraction) -> Fraction {
  claim result.top.value() == @top.value() * other.top.value()
  claim result.bottom.value() == @bottom.value() * other.bottom.value()
  claim if @is_at_most_one() and other.is_at_most_one() { result.is_at_most_one() }

  Fraction(@top.mul(other.top), @bottom.mul(other.bottom))
}

pub spec fn Fraction.is_one_minus(self, top: Int, bottom: Int) -> Bool {
  @top.value() == bottom - top and @bottom.value() == bottom
}

// Returns one minus this chance.
pub fn Fraction.complement(self) -> Fraction {
  require @is_at_most_one()
  claim result.is_one_minus(@top.value(), @bottom.value())

  Fraction(@bottom.checked_sub(@top) else panic("no chance is over one"), @bottom)
}

// Divides where the caller knows that nothing is left over, and panics if something is.
pub fn divide_exactly(number: Nat, divisor: Nat) -> Nat {
  claim divisor.value() > 0 and result.value() * divisor.value() == number.value()

  division = number.div_rem(divisor) else panic("the divisor isn't zero")
  if not division.remainder.is_zero() { panic("the division leaves nothing over") }
  division.quotient
}

pub fn Fraction.reduced(self) -> Fraction {
  claim result.top.value() * @bottom.value() == @top.value() * result.bottom.value()

  divisor = @top.gcd(@bottom)
  Fraction(divide_exactly(@top, divisor), divide_exactly(@bottom, divisor))
}

// Writes the fraction in lowest terms, as "3/4", or as "3" if it's whole.
pub fn Fraction.exact_text(self) -> Text {
  lowest = @reduced()
  if lowest.bottom.to_u64() == 1 { "{lowest.top}" } else { "{lowest.top}/{lowest.bottom}" }
}

// Writes a chance to the nearest tenth of a percent. So that rounding never seems to rule a square
// out or to promise the wreck, only an exact 0 or 1 is written as "0%" or "100%".
pub fn Fraction.percent_text(self) -> Text {
  require @is_at_most_one()
  claim (result == "0%") == (@top.value() == 0)
  claim (result == "100%") == (@top.value() == @bottom.value())

  if @top.is_zero() { return "0%" }
  if @top.compare(@bottom) == 0 { return "100%" }
  tenths = @tenths_of_percent()
  match tenths {
    0 => "<0.1%"
    1000 => ">99.9%"
    else => "{tenths / 10}.{tenths % 10}%"
  }
}

fn Fraction.tenths_of_percent(self) -> Int {
  require @is_at_most_one()
  claim 0 <= result <= 1000

  // It's within half a tenth, and a half goes up.
  claim (2 * result - 1) * @bottom.value()
    <= 2000 * @top.value()
    < (2 * result + 1) * @bottom.value()

  thousandths = @top.mul(Nat.from_u64(1000)).to_integer()
  thousandths.div_rounded(@bottom.to_integer(), :half_up)?.to_int()
    else panic("a chance is at most 1000 thousandths")
}

// Several fractions that are written over one bottom, so that their tops add and compare as they
// do.
pub data Common { tops: List<Nat>, bottom: Nat }

pub fn over_common_bottom(fractions: [Fraction]) -> Common {
  claim result.bottom.value() > 0 and result.tops.size == fractions.size
  claim every at, each in fractions {
    result.tops[at].value() * each.bottom.value() == each.top.value() * result.bottom.value()
  }

  var bottom = Nat.from_u64(1)
  for each in fractions {
    invariant bottom.value() > 0

    bottom = bottom.mul(divide_exactly(each.bottom, each.bottom.gcd(bottom)))
  }

  tops = fractions.map(each => divide_exactly(each.top.mul(bottom), each.bottom))
  Common { tops, bottom }
}
