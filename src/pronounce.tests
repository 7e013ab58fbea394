test "marks are named, and repeated ones are counted" {
  expect named(";“".char_list()) == "semicolon open quote"
  expect named("____.".char_list()) == "underscore 4 times full stop"
  expect named("\r\n".char_list()) == "paragraph break"
  expect named("\u{200b}".char_list()) == "character U+200B"
}

test "no mark is left for the voice to skip" (char: Char) {
  expect is_alphanumeric(char) or named([char]).char_list().count(unicode.is_letter) >= 4
}

test "proofreading tells apart what sounds the same" {
  (text, expected) = each(
    ("buyers", "buyers"),
    ("Buyers", "capitalized Buyers"),
    ("BUYERS", "all caps BUYERS"),
    ("buyErs", "b u y capital E r s"),
    ("buyérs", "b u y e acute accent r s"),
    ("buyer’s", "buyer apostrophe s"),
    ("buy ers", "buy blank space ers"),
  )
  expect proofread(text.char_list()) == expected
  expect sound_key(text.char_list()) == "buyers"
}
