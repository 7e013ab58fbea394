// Checks that no text loses the narrator, however few words it has.

import random
import ../spoken { Narrator, Run }
import ../src/markup { Piece, kept }
import ./listener { heard_of, listen, narrate, texts }
import ./redlines { authors }

const tick = "\u{2714}\u{fe0f}"
const unequal = "=\u{338}"

test "two symbols are both announced, and so is all that follows" {
  heard = heard_of("\{-Ann:{tick}}\n\{+Ann:{unequal}}\nPay \{-Ann:5}\{+Ann:6} now.")
  expect heard == [
    "Ann deleted a sentence: {tick}",
    "Ann inserted a sentence: {unequal} "
      + "Note that the deleted sentence has “character U+2714 character U+FE0F”, "
      + "and the inserted one has “character U+2260”.",
    "1 change. The sentence now reads: Pay 6 now.",
    "After “Pay”, Ann changed “5” to “6”.",
  ]

  var narrator = Narrator.new()
  narrator.push(:deleted, "Ann", tick)
  narrator.finish()
  narrator.push(:inserted, "Ann", unequal)
  narrator.finish()
  expect texts(listen(edit narrator)) == heard[..2]
}

// Symbols, marks with no sound, and characters that change their class or their number when
// they're composed, decomposed or folded.
const oddities: List<Text> = [
  tick,
  unequal,
  "<\u{338}",
  "≠",
  "\u{338}",
  "\u{301}",
  "\u{fe0f}",
  "\u{20e3}",
  "\u{200d}",
  "\u{a8}\u{301}",
  "\u{2adc}",
  "\u{1d15e}",
  "\u{345}",
  "\u{1100}\u{1161}",
  "ß",
  "İ",
  "½",
  "=",
  "(",
  ")",
  "-",
  ".",
  ". ",
  " ",
  "\u{2000}",
  "\n",
  "5",
  "A",
  "a",
]

fn odd_text(edit rng: random.Rng) -> Text {
  List.filled_by(1 + rng.below(3), _ => oddities[rng.below(oddities.size)]).join("")
}

test "every edit is announced, and all that follows, whatever symbols it's made of" {
  var rng = random.new(each(0..4))
  for _ in 0..3000 {
    var pieces = List<Piece>()
    for _ in 0..2 + rng.below(3) {
      pieces.push(Piece {
        run: Run.all[rng.below(3)],
        author: authors[rng.below(2)],
        text: odd_text(edit rng),
      })

      if rng.below(2) == 0 { pieces.push(kept("\n")) }
    }

    pieces.extend([kept("\nPay "), Piece { run: :inserted, author: "Cyd", text: "6" }])
    heard = narrate(pieces)
    expect heard.last()?.text == "After “Pay”, Cyd inserted “6”."

    is_edited = pieces.flat_map(piece => List.filled(piece.text.size, piece.run != :kept))
    for at, is_edit in is_edited {
      expect not is_edit or heard.any(said => said.kind != :context and said.start <= at < said.end)
    }
  }
}
