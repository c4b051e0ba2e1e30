// Deals with NaN, Infinity and -Infinity, which common writers put in JSON. `json.make_strict`
// would let in comments and trailing commas too.

const words: List<Text> = ["NaN", "Infinity", "-Infinity"]

// Puts `[]` in place of each that's outside a string, or returns none if there are none. That's
// valid just where a value may stand, is never a time, and doesn't make the text any longer.
pub fn replace_non_finite(text: [u8]) -> List<u8>? {
  if not (text.contains("NaN") or text.contains("Infinity")) { return none }  // This saves time.

  var replaced = List<u8>(), copied = 0, at = 0, is_in_string = false
  while at < text.size {
    match text[at] {
      '"' => is_in_string = not is_in_string
      '\\' if is_in_string => at += 1
      'N' | 'I' | '-' if not is_in_string => {
        if words.first_where(word => text[at..].starts_with(word)) is some(word) {
          replaced.extend(text[copied..at])
          replaced.extend("[]")
          (copied, at) = (at + word.size, at + word.size)
          continue
        }
      }
      else => {}
    }

    at += 1
  }

  if copied == 0 { return none }
  replaced.extend(text[copied..])
  replaced
}
