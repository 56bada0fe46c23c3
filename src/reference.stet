// The number on a receipt or a delivery note. Two people copy it from the same paper, so it's kept
// in one spelling: "r 0042", "R42" and "#R-42" are all R-42, and "M.G. 7" is MG-7.

pub type Reference { text: Text }
pub Reference is Equal

pub Reference is Shown {
  fn text(self) -> Text { @text }
}

pub Reference is FromText {
  misfit = "must be up to 40 letters and digits, with spaces or any of - / . # between them"

  fn read(text: Str) -> Reference? {
    if not text.bytes.all(byte => is_letter_or_digit(byte) or is_separator(byte)) { return none }
    if not (1 <= text.bytes.count(byte => is_letter_or_digit(byte)) <= 40) { return none }
    Reference { text: spell(text) }
  }
}

fn is_letter_or_digit(byte: u8) -> Bool { byte.is_letter() or byte.is_digit() }

fn is_separator(byte: u8) -> Bool { byte is ' ' | '-' | '/' | '.' | '#' }

// What has just been read. A separator only matters after a number, where it keeps 1-23 apart from
// 12-3.
type Place = start | letter | leading_zero | digit | after_number

// Writes each run of letters in capitals, and each number without its leading zeros, with a hyphen
// between them.
fn spell(text: Str) -> Text {
  var spelling = "", place = Place.start
  for byte in text.bytes {
    if byte.is_letter() {
      if place is :leading_zero | :digit | :after_number { spelling.push('-') }
      spelling.push(byte.upper_ascii())
      place = :letter
    } else if byte.is_digit() {
      if place is :letter | :after_number { spelling.push('-') }
      if place == :leading_zero { spelling.truncate(spelling.size - 1) }
      spelling.push(byte)
      place = if byte == '0' and place != :digit { :leading_zero } else { :digit }
    } else if place is :leading_zero | :digit {
      place = :after_number
    }
  }

  spelling
}
