fn spelled(text: Str) -> Text? { Reference.read(text).map(found => "{found}") }

expect spelled(each("R-42", "r42", " r 0042 ", "#R/42.")) == "R-42"
expect spelled("000") == "0" and spelled("100") == "100"
expect spelled("1-23") != spelled("12-3")
expect spelled(each("", " - ", "4é", "4_2", "4\n")) is none
expect spelled("1".repeat(40)) is not none and spelled("1".repeat(41)) is none

test "a stored reference reads back as itself" (picks: List<u8>) {
  alphabet = "aB01 -"
  var text = ""
  for pick in picks { text.push(alphabet[pick % 6]) }
  if spelled(text) is some(stored) { expect spelled(stored) == stored }
}

expect spelled(each("MG42", "M.G. 42", "m/g-042", "M G #42")) == "MG-42"

// What someone reading a number aloud would say: each letter, and the value of each run of digits.
type Word = letter(u8) | number(Int)

fn aloud(text: Str) -> List<Word> {
  var words = List<Word>(), at = 0
  while at < text.size {
    end = text.skip(at, ascii_set("0123456789"))
    if text[at..end].to_int() is some(value) { words.push(:number(value)) }
    if text[at].is_letter() { words.push(:letter(text[at].lower_ascii())) }
    at = max(end, at + 1)
  }

  words
}

fn texts_up_to(size: Int, alphabet: Str) -> List<Text> {
  if size == 0 { return [""] }
  shorter = texts_up_to(size - 1, alphabet)
  [""] + shorter.flat_map(text => alphabet.char_list().map(last => "{text}{last}"))
}

test "two short numbers are one receipt exactly when they're read aloud alike" {
  set_time_limit(120s)
  var by_sound = Map<List<Word>, Text>(), by_spelling = Map<Text, List<Word>>()
  for text in texts_up_to(7, "a01-") + texts_up_to(4, "aAzZO019 -/.#") {
    words = aloud(text)
    stored = spelled(text) else {
      expect words.is_empty()
      continue
    }

    expect not words.is_empty()
    expect by_sound.get_or_insert(words, stored) == stored
    expect by_spelling.get_or_insert(stored, words) == words
  }
}

test "any other character is refused, and not skipped" {
  for code in 0..300 {
    between = "{Char.of(u32(code)) else panic("these are all characters")}"
    is_known = "abcdefghijklmnopqrstuvwxyz0123456789 -/.#".contains(between.lower_ascii())
    expect (spelled("4{between}2") is not none) == is_known
  }
}
