// How wide text may turn out, since a picture doesn't carry its font.
import ./svg { Font }

// The percentage of its full width at which the text is sure to fit in `room`. It's 100 or more if
// the text fits as it is.
pub fn percent_that_fits(font: Font, words: Str, room: Int) -> Int {
  is_bold = font.weight == "bold"
  hundredths = font.size * words.char_list().sum(letter => greatest_width(letter, is_bold))
  room * 100 * 100 / hundredths
}

// A letter is at most this wide in Helvetica, Arial or DejaVu Sans, as a percentage of the font's
// size.
fn greatest_width(letter: Char, is_bold: Bool) -> Int {
  (normal, bold) = match letter {
    'i' | 'j' | 'l' | 'I' | '\'' => (30, 38)
    ' ' | '.' | ',' => (34, 40)
    'f' | 'r' | 't' | '(' | ')' | '-' => (42, 50)
    'c' | 's' | 'z' | 'J' | 'L' => (56, 64)
    'm' | 'W' => (99, 111)
    'w' | 'M' => (87, 100)
    'A'..='Z' | '&' => (79, 88)
    else => (64, 72)
  }

  if is_bold { bold } else { normal }
}
