// Makes up redlines for the tests of the rules.

import random
import ../spoken { Run }
import ../src/markup { Piece }

pub const authors: List<Text> = ["Ann", "Bob", "Cyd"]

pub fn by_ann(run: Run, text: Str) -> Piece { Piece { run, author: "Ann", text } }

// A jumble of the things that words, numbers and sentences begin and end with.
pub fn jumble(seed: Int) -> List<Piece> {
  scraps = " | | | |. |.|,|;|-|—|(|)|[|]|$|%|”|\n|\r\n|\t|1|50|000|two|and|a|pay|The|the|Mr|é|\u{301}|界".split(
    '|'
  ).list()
  var rng = random.new(seed), pieces = List<Piece>()
  author_count = 1 + rng.below(authors.size)
  for _ in 0..rng.below(20) {
    var text = ""
    for _ in 0..rng.below(5) { text.add(scraps[rng.below(scraps.size)]) }
    pieces.push(Piece {
      run: Run.all[rng.below(3)],
      author: authors[rng.below(author_count)],
      text,
    })
  }

  pieces
}

// Turns one text into another a character at a time, in a random order and by random authors.
pub fn scrappy_edit(was: Str, now: Str, edit rng: random.Rng) -> List<Piece> {
  var from = Deque.of(was.char_list()), to = Deque.of(now.char_list()), pieces = List<Piece>()
  while not (from.is_empty() and to.is_empty()) {
    run: Run = if from.first() == to.first() {
      :kept
    } else if rng.below(2) == 0 {
      :deleted
    } else {
      :inserted
    }

    char = (if run == :deleted { from.pop_front() } else { to.pop_front() }) else continue
    if run == :kept { from.pop_front() }
    pieces.push(Piece { run, author: authors[rng.below(2)], text: "{char}" })
  }

  pieces
}

pub const numbers: List<Text> = [
  "5",
  "-5",
  ".5",
  "15",
  "1.5",
  "1.5%",
  "15 %",
  "$1,500",
  "$15,000.00",
  "€1.500",
  "($1,500)",
  "1 500 000",
  "1 1/2",
  "$5 million",
  "$5 billion",
  "12(b)(6)",
  "five",
  "twenty-five",
  "one hundred and five",
  "thirty (30)",
  "10:30",
]

pub fn joined(chars: [Char]) -> Text { chars.map(char => "{char}").join("") }

// Changes that a voice would hide. `clue` is what the listener has to hear, whichever way one goes.
pub table Silent   | one: Str               | other: Str             | clue: Str {
  capital          | "buyer"                | "Buyer"                | "capitalized Buyer"
  two_capitals     | "net price"            | "Net Price"            | "capitalized Price"
  all_caps         | "Goods"                | "GOODS"                | "all caps GOODS"
  inner_capital    | "Macrae"               | "MacRae"               | "capital R"
  foreign_capital  | "état"                 | "État"                 | "capital E acute accent"
  sharp_s          | "Straße"               | "STRASSE"              | "all caps STRASSE"
  accent           | "expose"               | "exposé"               | "s e acute accent"
  apostrophe       | "sellers"              | "seller’s"             | "seller apostrophe s"
  hyphen           | "resign"               | "re-sign"              | "re hyphen sign"
  space            | "anyone"               | "any one"              | "any blank space one"
  doubled_space    | "rent due"             | "rent  due"            | "blank space"
  three_words      | "attorney in fact"     | "attorney-in-fact"     | "in hyphen fact"
  five_words       | "take it or leave it"  | "take-it-or-leave-it"  | "leave hyphen it"
  moved_hyphen     | "small-business owner" | "small business-owner" | "business hyphen owner"
  spaced_dash      | "rent—due"             | "rent — due"           | "blank space em dash"
  spaced_slash     | "buy / sell"           | "buy/ sell"            | "blank space"
  comma            | "pack or ship"         | "pack, or ship"        | "comma"
  decimal_point    | "1,500"                | "1.500"                | "1 full stop 500"
  sign             | "7"                    | "-7"                   | "hyphen 7"
  sign_and_figure  | "5"                    | "-6"                   | "hyphen 6"
  brackets         | "$4"                   | "$[4]"                 | "open bracket"
  bracketed_figure | "2 million"            | "[3] million"          | "open bracket"
  loss             | "$8"                   | "($9)"                 | "open parenthesis dollar sign 9"
}
