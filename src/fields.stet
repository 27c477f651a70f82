// Reads the values on a line of a scenario.
import time
import ./timing { Micros, second }

pub data Mistake { message: Text }

// This keeps every sum of a few times well within 64 bits.
pub const longest_time = 365 * 24 * 3600 * second

pub fn refuse(message: Str) -> never { fail Mistake { message } }

pub fn name(word: Str) -> Text {
  if not word.bytes.all(byte => byte.is_letter() or byte.is_digit() or byte is '-' | '_') {
    refuse("'{word}' isn't a name: use ASCII letters, digits, - and _")
  }

  word
}

pub fn signed_time(word: Str) -> Micros {
  micros = rounded_down(word) else refuse("'{word}' isn't a time, such as 250ms or 1.5s")
  if micros.abs() > longest_time { refuse("'{word}' is more than 365 days") }

  // Rounding the opposite time down rounds this one up, so they agree only if nothing was lost.
  opposite = word.strip_prefix("-").map(size => "{size}") else "-{word.trim_prefix("+")}"
  if rounded_down(opposite) != -micros { refuse("'{word}' isn't a whole number of microseconds") }
  micros
}

fn rounded_down(word: Str) -> Micros? { (try time.parse_duration(word)).micros() }

pub fn unsigned_time(word: Str) -> Micros {
  micros = signed_time(word)
  if micros < 0 { refuse("'{word}' can't be negative") }
  micros
}

// Pairs of a label and its value, in any order, as in "doubt 4ms drift 200".
pub type Fields { values: Map<Text, Text> }

pub fn Fields.new(words: [Str], labels: [Str]) -> Fields {
  var values = Map<Text, Text>()
  for pair in words.chunks(2) {
    if not labels.has(pair[0]) { refuse("expected {labels.join(" or ")}, not '{pair[0]}'") }
    [label, value] = pair else refuse("{pair[0]} needs a value")
    if values.has(label) { refuse("{label} is given twice") }
    values[label] = value
  }

  Fields { values }
}

pub fn Fields.word(self, label: Str) -> Str { @values.get(label) else refuse("{label} is missing") }

pub fn Fields.signed_time(self, label: Str) -> Micros? { signed_time(try @values.get(label)) }
pub fn Fields.unsigned_time(self, label: Str) -> Micros? { unsigned_time(try @values.get(label)) }

pub fn Fields.number(self, label: Str, low: Int, high: Int) -> Int? {
  word = try @values.get(label)
  if word.to_int() is some(number) and low <= number <= high { return number }
  refuse("{label} must be a whole number from {low} to {high}")
}
