// The number on a receipt or a delivery note. Two people copy it from the same paper, so it's kept
// in one spelling: "r 0042", "R42" and "#R-42" are all R-42, and "M.G. 7" is MG-7.

pub type Reference { text: Text }
pub Reference is Equal

pub Reference is Shown {
  fn text(self) -> Text { @text }
}

pub Reference is FromText {
  misfit = "must be up to 40 letters and digits, with spaces or any of - / . # between them"

  fn read(text: Str) -> Reference? {
    claim (result is not none)
      == (text.bytes.all(byte => is_letter_or_digit(byte) or is_separator(byte))
        and 1 <= text.bytes.count(byte => is_letter_or_digit(byte)) <= 40)
    claim if result is some(found) { found.text.bytes == spelling_of(text.bytes) }

    if not text.bytes.all(byte => is_letter_or_digit(byte) or is_separator(byte)) { return none }
    if not (1 <= text.bytes.count(byte => is_letter_or_digit(byte)) <= 40) { return none }
    Reference { text: spell(text) }
  }
}

fn is_letter_or_digit(byte: u8) -> Bool { byte.is_letter() or byte.is_digit() }

fn is_separator(byte: u8) -> Bool { byte is ' ' | '-' | '/' | '.' | '#' }

// What has just been read. A separator only matters after a number, where it keeps 1-23 apart from
// 12-3.
type Place = start | letter | leading_zero | digit | after_number

// Writes each run of letters in capitals, and each number without its leading zeros, with a hyphen
// between them.
fn spell(text: Str) -> Text {
  claim result.bytes == spelling_of(text.bytes)

  var spelling = "", place = Place.start
  for at, byte in text.bytes {
    invariant place == place_after(text.bytes[..at])
      and spelling.bytes == spelling_of(text.bytes[..at])

    if byte.is_letter() {
      if place is :leading_zero | :digit | :after_number { spelling.push('-') }
      spelling.push(byte.upper_ascii())
      place = :letter
    } else if byte.is_digit() {
      if place is :letter | :after_number { spelling.push('-') }
      if place == :leading_zero { spelling.truncate(spelling.size - 1) }
      spelling.push(byte)
      place = if byte == '0' and place != :digit { :leading_zero } else { :digit }
    } else if place is :leading_zero | :digit {
      place = :after_number
    }
  }

  spelling
}

// ## Which spellings are one receipt

spec fn place_after(text: [u8]) -> Place {
  last = text.last() else return :start
  before = place_after(text[..text.size - 1])
  if last.is_letter() { return :letter }
  if last.is_digit() {
    return if last == '0' and before != :digit { :leading_zero } else { :digit }
  }

  if before is :leading_zero | :digit { :after_number } else { before }
}

spec fn spelling_of(text: [u8]) -> [u8] {
  claim if place_after(text) == :leading_zero { result.last() == '0' }

  last = text.last() else return []
  (before, place) = (spelling_of(text[..text.size - 1]), place_after(text[..text.size - 1]))
  if last.is_letter() {
    before
      + if place is :start | :letter { [last.upper_ascii()] } else { ['-', last.upper_ascii()] }
  } else if last.is_digit() {
    match place {
      :start | :digit => before + [last]
      :letter | :after_number => before + ['-', last]
      :leading_zero => before[..before.size - 1] + [last]
    }
  } else {
    before
  }
}

// The two are spelled alike, and will be whatever follows them.
spec fn are_alike(one: [u8], other: [u8]) -> Bool {
  spelling_of(one) == spelling_of(other) and place_after(one) == place_after(other)
}

spec fn ends_in_digit(text: [u8]) -> Bool { text.last() is some(byte) and byte.is_digit() }

spec fn starts_with_digit(text: [u8]) -> Bool { text.first() is some(byte) and byte.is_digit() }

pub proof fn case_is_ignored(one: [u8], other: [u8]) {
  require one.size == other.size
  require every at in 0..one.size { one[at].upper_ascii() == other[at].upper_ascii() }
  claim are_alike(one, other)

  if one.size > 0 {
    case_is_ignored(one[..one.size - 1], other[..other.size - 1])
  }
}

// A separator can be put in or left out anywhere, except between two digits.
pub proof fn separators_are_ignored(left: [u8], separator: u8, right: [u8]) {
  require is_separator(separator) and not (ends_in_digit(left) and starts_with_digit(right))
  claim spelling_of(left + [separator] + right) == spelling_of(left + right)

  if right.first() is some(next) {
    stay_alike(left + [separator] + [next], left + [next], right[1..])
  }
}

pub proof fn any_separator_will_do(left: [u8], one: u8, other: u8, right: [u8]) {
  require is_separator(one) and is_separator(other)
  claim spelling_of(left + [one] + right) == spelling_of(left + [other] + right)

  stay_alike(left + [one], left + [other], right)
}

pub proof fn leading_zeros_are_ignored(left: [u8], right: [u8]) {
  require not ends_in_digit(left) and starts_with_digit(right)
  claim spelling_of(left + ['0'] + right) == spelling_of(left + right)

  stay_alike(left + ['0'] + [right[0]], left + [right[0]], right[1..])
}

spec fn letters_and_nonzero_digits(text: [u8]) -> [u8] {
  text.filter(byte => byte.is_letter() or byte is '1'..='9').map(byte => byte.upper_ascii())
}

// Two sales are never taken for one if their numbers differ in a letter, or in a digit from 1 to 9.
// That 10 and 100 are kept apart is only tested.
pub proof fn nothing_else_is_lost(text: [u8]) {
  claim letters_and_nonzero_digits(spelling_of(text)) == letters_and_nonzero_digits(text)

  if text.size > 0 {
    nothing_else_is_lost(text[..text.size - 1])
    prove text == text[..text.size - 1] + [text[text.size - 1]]
  }
}

proof fn stay_alike(one: [u8], other: [u8], rest: [u8]) {
  require are_alike(one, other)
  claim are_alike(one + rest, other + rest)

  if rest.size > 0 { stay_alike(one, other, rest[..rest.size - 1]) }
}
