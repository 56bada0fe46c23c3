fn spelled(text: Str) -> Text? { Reference.read(text).map(found => "{found}") }

expect spelled(each("R-42", "r42", " r 0042 ", "#R/42.")) == "R-42"
expect spelled("000") == "0" and spelled("100") == "100"
expect spelled("1-23") != spelled("12-3")
expect spelled(each("", " - ", "4é", "4_2", "4\n")) is none
expect spelled("1".repeat(40)) is not none and spelled("1".repeat(41)) is none

test "a stored reference reads back as itself" (picks: List<u8>) {
  alphabet = "aB01 -"
  var text = ""
  for pick in picks { text.push(alphabet[pick % 6]) }
  if spelled(text) is some(stored) { expect spelled(stored) == stored }
}
