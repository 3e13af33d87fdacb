expect width_of("HI", 24.0).is_near(2.0 * (7.0 + 3.6 + 1.0), 0.001)

test "every capital and digit has an outline" {
  for letter in "ABCDEFGHIJKLMNOPQRSTUVWXYZ0123456789".chars { expect glyph(letter).1 != "" }
}
