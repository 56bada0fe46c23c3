// The number on a receipt or a delivery note. Two people copy it from the same paper, so it's kept
// in one spelling: "r 0042", "R42" and "#R-42" are all R-42.

pub type Reference { text: Text }
pub Reference is Equal

pub Reference is Shown {
  fn text(self) -> Text { @text }
}

pub Reference is FromText {
  misfit = "must be up to 40 letters and digits, with spaces or any of - / . # between them"

  fn read(text: Str) -> Reference? {
    words = try split_into_words(text)
    if not (1 <= words.sum(word => word.size) <= 40) { return none }
    Reference { text: words.map(word => without_leading_zeros(word)).join("-") }
  }
}

const separators = ascii_set(" -/.#")

// Returns each run of letters, in capitals, and each run of digits.
fn split_into_words(text: Str) -> List<Text>? {
  var words = List<Text>(), previous: u8 = ' '
  for byte in text.upper_ascii().bytes {
    if byte is 'A'..='Z' | '0'..='9' {
      if separators.has(previous) or byte.is_digit() != previous.is_digit() { words.push("") }
      words[words.size - 1].push(byte)
    } else if not separators.has(byte) {
      return none
    }

    previous = byte
  }

  words
}

fn without_leading_zeros(word: Str) -> Str { word[min(word.skip(0, "0"), word.size - 1)..] }
