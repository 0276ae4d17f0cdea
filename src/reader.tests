// Reads a screen's text as a player would. It calls none of the game's functions.

// Returns what a row has in these columns.
pub fn columns(row: Str, from: Size, to: Size) -> Text {
  var text = ""
  for char in row.pad_end(to).char_list()[from..to] { text.push_char(char) }
  text
}

// Reads a word such as "$12.30" or "-$2.00".
pub fn cents(word: Str) -> Int? {
  if word.starts_with("-") { return -(try cents(word[1..])) }
  (dollars, some(rest)) = (try word.strip_prefix("$")).cut('.') else return none
  if rest.size != 2 { return none }
  100 * (try dollars.parse_digits(10)) + try rest.parse_digits(10)
}
