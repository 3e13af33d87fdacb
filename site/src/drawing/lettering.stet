// Single-stroke capitals, as from a drafting stencil. Each is drawn 12 units high, from the top
// left.

pub const glyph_height = 12.0
const letter_spacing = 3.6

pub fn advance_of(letter: Char) -> F64 { glyph(letter).0 + letter_spacing }

pub fn width_of(text: Str, size: F64) -> F64 {
  var units = -letter_spacing
  for letter in text.chars { units += advance_of(letter) }
  units * size / glyph_height
}

// A letter's width and outline. The only small letter is the m of meters.
pub table glyph(letter: Char) -> (F64, Str) {
  'A'  => (8.0, "M0 12L4 0L8 12M1.3 8.5H6.7")
  'B'  => (7.0, "M0 5.5H3.5C7.5 5.5 7.5 0 3.5 0H0V12H3.7C8.2 12 8.2 5.5 3.5 5.5")
  'C'  => (7.0, "M7 1Q6 0 4 0Q0 0 0 6T4 12Q6 12 7 11")
  'D'  => (7.0, "M0 0V12H2.5Q7 12 7 6T2.5 0Z")
  'E'  => (6.0, "M6 0H0V12H6M0 5.7H5")
  'F'  => (6.0, "M6 0H0V12M0 5.7H5")
  'G'  => (7.5, "M7 1Q6 0 4 0Q0 0 0 6T4 12Q7.5 12 7.5 9V6.5H4.5")
  'H'  => (7.0, "M0 0V12M7 0V12M0 5.7H7")
  'I'  => (1.0, "M.5 0V12")
  'J'  => (5.0, "M5 0V9Q5 12 2.5 12Q.5 12 0 10")
  'K'  => (7.0, "M0 0V12M6.5 0L0 7.5M2.3 5L7 12")
  'L'  => (6.0, "M0 0V12H6")
  'M'  => (9.0, "M0 12V0L4.5 8.5L9 0V12")
  'N'  => (7.0, "M0 12V0L7 12V0")
  'O'  => (8.0, "M4 0Q0 0 0 6T4 12T8 6T4 0")
  'P'  => (7.0, "M0 12V0H3.5C8 0 8 6.7 3.5 6.7H0")
  'Q'  => (8.0, "M4 0Q0 0 0 6T4 12T8 6T4 0M5 9L8.5 13")
  'R'  => (7.0, "M0 12V0H3.5C8 0 8 6.3 3.5 6.3H0M3.5 6.3L7 12")
  'S'  => (7.0, "M6.5 1C2 -1.8 -3 3.5 3.5 5.8S5.5 14.3 0 10.8")
  'T'  => (8.0, "M0 0H8M4 0V12")
  'U'  => (7.0, "M0 0V8Q0 12 3.5 12T7 8V0")
  'V'  => (8.0, "M0 0L4 12L8 0")
  'W'  => (11.0, "M0 0L2.7 12L5.5 3L8.3 12L11 0")
  'X'  => (7.0, "M0 0L7 12M7 0L0 12")
  'Y'  => (8.0, "M0 0L4 6.5L8 0M4 6.5V12")
  'Z'  => (7.0, "M0 0H7L0 12H7")
  '0'  => (6.5, "M3.25 0Q0 0 0 6T3.25 12T6.5 6T3.25 0")
  '1'  => (4.0, "M0 3L3.5 0V12")
  '2'  => (6.5, "M.2 2C2 -2 9 .5 5.3 5.5L0 12H6.5")
  '3'  => (6.5, "M.5 0H6L2.5 4.8C8.5 4.8 7.5 14.5 0 11.3")
  '4'  => (7.0, "M3.5 0L0 9H7M5.3 5.5V12")
  '5'  => (6.5, "M6 0H1L.5 5C9 2.5 8 15 0 11.3")
  '6'  => (6.5, "M5 0Q0 1.5 0 8Q0 12 3.25 12T6.5 8.4T3.25 4.8Q1.5 4.8 .2 6")
  '7'  => (6.5, "M0 0H6.5L2 12")
  '8'  => (6.5, "M3.25 5.3C-.5 5.3 -.5 0 3.25 0S7 5.3 3.25 5.3C-1.1 5.3 -1.1 12 3.25 12S7.6 5.3 3.25 5.3")
  '9'  => (6.5, "M1.5 12Q6.5 10.5 6.5 4Q6.5 0 3.25 0T0 3.6T3.25 7.2Q5 7.2 6.3 6")
  'm'  => (9.0, "M0 12V4.5H6.5Q9 4.5 9 7V12M4.5 4.5V12")
  '.'  => (1.0, "M.5 11.4V12")
  ','  => (1.0, "M1 11L0 14")
  '+'  => (7.0, "M0 6H7M3.5 2.5V9.5")
  '-'  => (6.0, "M0 6H6")
  '('  => (2.5, "M2.5 -1Q-2 6 2.5 13")
  ')'  => (2.5, "M0 -1Q4.5 6 0 13")
  else => (3.0, "")
}
