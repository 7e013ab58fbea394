// Makes up redlines for the tests of the rules.

import random
import ../spoken { Run }
import ../src/markup { Piece }

pub const authors: List<Text> = ["Ann", "Bob", "Cyd"]

pub fn by_ann(run: Run, text: Str) -> Piece { Piece { run, author: "Ann", text } }

// A jumble of the things that words, numbers and sentences begin and end with.
pub fn jumble(seed: Int) -> List<Piece> {
  scraps = " | | | |. |.|,|;|-|—|(|)|[|]|$|%|”|\n|\r\n|\t|1|50|000|two|and|a|pay|The|the|Mr|é|\u{301}|界".split(
    '|'
  ).list()
  var rng = random.new(seed), pieces = List<Piece>()
  author_count = 1 + rng.below(authors.size)
  for _ in 0..rng.below(20) {
    var text = ""
    for _ in 0..rng.below(5) { text.add(scraps[rng.below(scraps.size)]) }
    pieces.push(Piece {
      run: Run.all[rng.below(3)],
      author: authors[rng.below(author_count)],
      text,
    })
  }

  pieces
}

// Turns one text into another a character at a time, in a random order and by random authors.
pub fn scrappy_edit(was: Str, now: Str, edit rng: random.Rng) -> List<Piece> {
  var from = Deque.of(was.char_list()), to = Deque.of(now.char_list()), pieces = List<Piece>()
  while not (from.is_empty() and to.is_empty()) {
    run: Run = if from.first() == to.first() {
      :kept
    } else if rng.below(2) == 0 {
      :deleted
    } else {
      :inserted
    }

    char = (if run == :deleted { from.pop_front() } else { to.pop_front() }) else continue
    if run == :kept { from.pop_front() }
    pieces.push(Piece { run, author: authors[rng.below(2)], text: "{char}" })
  }

  pieces
}

pub const numbers: List<Text> = [
  "5",
  "-5",
  ".5",
  "15",
  "1.5",
  "1.5%",
  "15 %",
  "$1,500",
  "$15,000.00",
  "€1.500",
  "($1,500)",
  "1 500 000",
  "1 1/2",
  "$5 million",
  "$5 billion",
  "12(b)(6)",
  "five",
  "twenty-five",
  "one hundred and five",
  "thirty (30)",
  "10:30",
]

pub fn joined(chars: [Char]) -> Text { chars.map(char => "{char}").join("") }
