fn words_in(text: Str) -> List<Text> {
  chars = text.char_list()
  find_words(chars).map(word => text_of(chars[word.start..word.end]))
}

test "a word has the punctuation inside it, and none around it" {
  expect words_in("“Seller’s” non-exclusive, and/or U.S.C.")
    == ["Seller’s", "non-exclusive", "and/or", "U.S.C"]
  expect words_in("Buyer—not Seller…ever") == ["Buyer", "not", "Seller", "ever"]
  expect words_in(each("", " ", "?!")).is_empty()
}

test "an accent stays with its letter" {
  expect words_in("fiance\u{301}, Müller") == ["fiance\u{301}", "Müller"]
}

test "a citation keeps its own parentheses" {
  expect words_in("(see 12(b)(6)) or (a)(1)") == ["see", "12(b)(6)", "or", "(a)(1)"]
}
