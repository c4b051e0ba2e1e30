// Finds where a word ends in a line of text.

pub const blank = ascii_set(" \t\r")

// Returns the line's size if there's none.
pub fn next_blank(line: [u8], from: Size) -> Size {
  require from <= line.size

  if line[from..].find_in(blank) is some(index) { from + index } else { line.size }
}
