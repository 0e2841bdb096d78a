// Helpers with which tests write odds and chances as text, such as "1/2 1/4 1/4".
import ./detection { Detection }
import ./dive { Dive }
import ./fraction { Fraction }
import ./grid { Grid }
import ./odds { Odds }
import ./search_file

pub fn fractions(text: Str) -> List<Fraction> {
  text.words().map(word => Fraction.parse(word) else panic("the test wrote a fraction"))
}

pub fn odds_of(weights: Str) -> Odds {
  Odds.of_weights(fractions(weights)) else panic("the test wrote a weight above zero")
}

pub fn detection_of(chances: Str) -> Detection { Detection(fractions(chances)) }

pub fn dives_of(words: Str, bay: Grid = Grid { columns: 3, rows: 1 }) -> List<Dive> {
  words.words().map(word => search_file.parse_dive(none, word, bay))
}

pub fn odds_text(given: Odds) -> Text {
  List.filled_by(given.parts.size, at => given.chance(at).exact_text()).join(" ")
}
