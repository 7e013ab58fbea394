// Checks that words which only came or only went aren't said to have become something.

import ./listener { heard_of, narrate }
import ./redlines { jumble }

test "words on both sides of a kept space are just deleted, or just inserted" {
  expect heard_of(
    `Seller{-Ann: also} {-Ann:shall}{+Bob:may} pay. Buyer{+Ann: also} {+Ann:now }ships.`
  )
    == [
      "2 changes. The sentence now reads: Seller may pay.",
      "After “Seller”, Ann deleted “also shall”.",
      "After “Seller”, Bob inserted “may”.",
      "1 change. The sentence now reads: Buyer also now ships.",
      "After “Buyer”, Ann inserted “also now”.",
    ]
}

test "a phrase that comes or goes sounds the same whether or not its spaces were tracked" {
  phrase = each(
    "also shall",
    "also shall now not",
    "five hundred",
    "$ 5 million",
    "1\u{a0}500",
    "about 5 or more",
    "only 5 [million] dollars more",
    "about six (-6) percent",
  )
  (sign, opposite) = each(("-", "+"), ("+", "-"))
  whole = "\{{sign}Ann:{phrase}}"
  parted = whole.replace(" ", "} \{{sign}Ann:").replace("\u{a0}", "}\u{a0}\{{sign}Ann:")
  for behind in ["", "\{{opposite}Bob:may}"] {
    expect described("Seller, {parted}{behind} pay.") == described("Seller, {whole}{behind} pay.")
  }

  // Bob's number answers just the run that it touches, so only Ann's note on brackets is the same.
  bracketed = "\{{opposite}Bob:$[6]} pay."
  expect described("Seller, {parted}{bracketed}")[0].contains("Note that this")
    == described("Seller, {whole}{bracketed}")[0].contains("Note that this")
}

// Leaves out the reading of the sentence, which has the kept spaces.
fn described(redline: Str) -> List<Text> {
  heard_of(redline)[1..].map(said => "{said.cut_text("”, ").1 else said}")
}

test "nothing is said to become a space, or to have been one, unless a space came or went" {
  for seed in 0..3000 {
    pieces = jumble(seed)
    runs = pieces.flat_map(piece => List.filled(piece.text.size, piece.run))
    for said in narrate(pieces) {
      edits = runs[said.start..said.end]
      (was, now) =
        (said.text.cut_text(" changed “").1 else continue).cut_text("”. ").0.cut_text("” to “")
      if is_just_spaces(was) { expect edits.has(:deleted) }
      if is_just_spaces(now else "") { expect edits.has(:inserted) }
    }
  }
}

fn is_just_spaces(form: Str) -> Bool {
  form.trim_suffix("”.").words().all(word => word is "blank" | "space" | "times" | "2" | "3")
}
