// Checks that no text loses the narrator, however few words it has.

import ../spoken { Narrator }
import ./listener { heard_of, listen }

const tick = "\u{2714}\u{fe0f}"
const unequal = "=\u{338}"

test "two symbols are both announced, and so is all that follows" {
  heard = heard_of("\{-Ann:{tick}}\n\{+Ann:{unequal}}\nPay \{-Ann:5}\{+Ann:6} now.")
  expect heard == [
    "Ann deleted a sentence: {tick}",
    "Ann inserted a sentence: {unequal} "
      + "Note that the deleted sentence has “character U+2714 character U+FE0F”, "
      + "and the inserted one has “character U+2260”.",
    "1 change. The sentence now reads: Pay 6 now.",
    "After “Pay”, Ann changed “5” to “6”.",
  ]

  var narrator = Narrator.new()
  narrator.push(:deleted, "Ann", tick)
  narrator.finish()
  narrator.push(:inserted, "Ann", unequal)
  narrator.finish()
  expect listen(edit narrator).map(said => said.text) == heard[..2]
}
