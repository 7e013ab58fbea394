// What's heard when whole sentences are replaced.

import random
import ../spoken { Run }
import ../src/markup { Piece, kept }
import ./listener { heard_of, narrate, texts }

test "a replaced clause is read a sentence at a time" {
  struck = `{-Ann:Seller pays all taxes. This duty survives closing.}`
  added = `{+Ann:Buyer pays all taxes, fees and duties. This duty ends at closing.}`
  expect heard_of(struck + added) == [
    "Ann deleted a sentence: Seller pays all taxes.",
    "Ann deleted a sentence: This duty survives closing.",
    "Ann inserted a sentence: Buyer pays all taxes, fees and duties.",
    "Ann inserted a sentence: This duty ends at closing.",
  ]
}

test "the new clause may come first, and be someone else's" {
  expect heard_of(`{+Bob:Buyer pays, at once. Buyer ships. }{-Ann:Seller ships. }Title passes.`)
    == [
      "Bob inserted a sentence: Buyer pays, at once.",
      "Bob inserted a sentence: Buyer ships.",
      "Ann deleted a sentence: Seller ships.",
    ]
}

test "each clause keeps its own paragraph break" {
  expect heard_of(
    "Terms\n\{-Ann:Seller pays. Seller ships.\n}\{+Ann:Buyer collects.\n}Title passes."
  )
    == [
      "Ann deleted a sentence: Seller pays.",
      "Ann deleted a paragraph break and a sentence: Seller ships.",
      "Ann inserted a paragraph break and a sentence: Buyer collects.",
    ]
}

test "the clauses may share their last full stop" {
  expect heard_of(`{-Ann:Seller pays. Seller ships}{+Ann:Buyer pays. Buyer ships}. Title passes.`)
    == [
      "Ann deleted a sentence: Seller pays.",
      "Ann deleted a sentence: Seller ships",
      "Ann inserted a sentence: Buyer pays.",
      "Ann inserted a sentence: Buyer ships",
    ]
}

test "one sentence that replaces one is compared with it" {
  expect heard_of(`{-Ann:We pack or ship. }{+Ann:We pack, or ship. }Title passes.`)
    == ["Ann changed “We pack or ship full stop” to “We pack comma or ship full stop”."]
}

test "sentences that are replaced one for one are still compared" {
  expect heard_of(`{-Ann:We pay}{+Ann:You pay}.{+Ann: You ship.} End.`)
    == ["Ann changed “We pay” to “You pay”.", "Ann inserted a sentence: You ship."]
  expect heard_of(`{-Ann:Pay. }{+Ann:Owe. }{-Ann:Ship. }{+Ann:Pack. }End.`)
    == ["Ann changed “Pay full stop Ship full stop” to “Owe full stop Pack full stop”."]
  expect heard_of(`{-Ann:Pay.} {-Ann:Ship.}{+Ann:Pack.} End.`)
    == ["Ann deleted a sentence: Pay.", "Ann changed “Ship full stop” to “Pack full stop”."]
}

test "a replacement that begins or ends within a sentence is compared" {
  expect heard_of(`Then {-Ann:we pay. We ship.}{+Ann:you pay. You ship.} End.`) == [
    "1 change. The sentence now reads: Then you pay.",
    "After “Then”, Ann changed “we pay full stop We ship full stop” to “you pay full stop”.",
    "Ann inserted a sentence: You ship.",
  ]
  expect heard_of(`{-Ann:We pay. Add 1}{+Ann:You pay. Add 2}.5 more.`) == [
    "Ann deleted a sentence: We pay.",
    "1 change. The sentence now reads: You pay. Add 2.5 more.",
    "Before “more”, Ann changed “Add 1.5” to “You pay full stop Add 2.5”.",
  ]
}

test "the new clause may stand in the middle of the old one" {
  expect heard_of(`{-Ann:We pay. }{+Ann:You pay. }{-Ann:We ship. }End.`) == [
    "Ann deleted a sentence: We pay.",
    "Ann inserted a sentence: You pay.",
    "Ann deleted a sentence: We ship.",
  ]
}

test "an edit right after a replaced clause is heard by itself" {
  (ending, expected) = each(
    (` {-Ann:Title}{+Ann:Risk}.`, "Ann changed “Title” to “Risk”."),
    ("\{-Bob:\n}\{+Bob: }End.", "Bob changed “paragraph break” to “blank space”."),
    (`{-Ann: }`, "Ann deleted “blank space”."),
  )
  expect heard_of(`{-Ann:We pay. We ship.}{+Ann:You pay.}` + ending) == [
    "Ann deleted a sentence: We pay.",
    "Ann deleted a sentence: We ship.",
    "Ann inserted a sentence: You pay.",
    expected,
  ]
}

const sentences: List<Text> = [
  "Seller pays",
  "Buyer packs, ships and insures",
  "The cap is $1.5 million",
  "Mr. Smith signs by May 5",
  "“Goods” means steel",
  "Reserved",
]

// Returns three to six sentences without their full stops, of which some are old and some new.
fn replaced_sentences(edit rng: random.Rng) -> List<Piece> {
  var runs =
    List.filled(2 + rng.below(2), Run.deleted) + List.filled(1 + rng.below(3), Run.inserted)
  if rng.below(2) == 0 {
    runs = runs.map(run => if run == :deleted { Run.inserted } else { Run.deleted })
  }

  if rng.below(2) == 0 { runs.reverse() }

  runs.map(run => Piece {
    run,
    author: if rng.below(3) == 0 { "Bob" } else { "Ann" },
    text: sentences[rng.below(sentences.size)],
  })
}

// What both clauses have at their edge, apart from their sentences.
type Edge = nothing | leading_gap | trailing_gap | shared_stop

fn punctuated(replaced: [Piece], edge: Edge, gap: Str) -> List<Piece> {
  var pieces = List<Piece>()
  for at, piece in replaced {
    is_last = replaced.get(at + 1)?.run != piece.run
    text = match edge {
      :leading_gap => "{gap}{piece.text}."
      :nothing if is_last => "{piece.text}."
      :shared_stop if is_last => "{piece.text}"
      else => "{piece.text}.{gap}"
    }

    pieces.push(Piece { ..piece, text })
  }

  if edge == :shared_stop { pieces.push(kept(".")) }
  pieces
}

// A passage's first sentence may have a break on each side.
const one_break = "a paragraph break and "
const two_breaks = "2 paragraph breaks and "

test "each sentence of any replaced clause is heard once, in order, under its own author" {
  edge = each(Edge.all)
  gap = each(" ", "  ", "\n", "\r\n")
  var rng = random.new(1)
  for _ in 0..60 {
    replaced = replaced_sentences(edit rng)
    var pieces = punctuated(replaced, edge, gap)
    if rng.below(2) == 0 {
      pieces.insert(0, kept(if edge == :leading_gap { "We agree." } else { "We agree.{gap}" }))
    }

    if rng.below(2) == 0 {
      pieces.push(kept(if edge == :trailing_gap { "Title passes." } else { "{gap}Title passes." }))
    }

    heard = texts(narrate(pieces))
    expect heard.sum(text => text.count(one_break) + 2 * text.count(two_breaks))
      == pieces.sum(piece => if piece.run == :kept { 0 } else { piece.text.count("\n") })
    expect heard.map(
      text => "{text.replace(one_break, "").replace(two_breaks, "").trim_suffix(".")}"
    ) == replaced.map(piece => "{piece.author} {piece.run.name} a sentence: {piece.text}")
  }
}

test "a clause is still replaced whole if its label is kept" {
  expect heard_of(`2.1. {-Ann:Seller pays. Seller ships.}{+Ann:Buyer pays. Buyer ships.}`) == [
    "Ann deleted a sentence: Seller pays.",
    "Ann deleted a sentence: Seller ships.",
    "Ann inserted a sentence: Buyer pays.",
    "Ann inserted a sentence: Buyer ships.",
  ]
}

test "a replaced clause may end with an exhibit's letter" {
  expect heard_of(`{-Ann:Seller pays. See Exhibit A.}{+Ann:Buyer pays.} Title passes.`) == [
    "Ann deleted a sentence: Seller pays.",
    "Ann deleted a sentence: See Exhibit A.",
    "Ann inserted a sentence: Buyer pays.",
  ]
}

fn is_read_in_order(pieces: [Piece], replaced: [Piece]) -> Bool {
  narrate(pieces).map(said => "{said.text.trim_suffix(".")}")
    == replaced.map(piece => "{piece.author} {piece.run.name} a sentence: {piece.text}")
}

test "a replaced clause is read the same whatever label or sentence is kept beside it" {
  edge = each(Edge.all)
  leads = "2.1.|2.1|7.|(a)|(iv)|b)|A.|IV.|3(b)|•|-|Section 2.1|§ 4.|We agree. (b)|Terms\n(c)|See Exhibit A.|We are Acme Inc.|It closes at 5 p.m."
  var rng = random.new(2)
  for lead in leads.split('|') {
    for gap in [" ", "\t"] {
      for sequel in ["Title passes.", "30 days apply."] {
        replaced = replaced_sentences(edit rng)
        ahead = kept(if edge == :leading_gap { lead } else { "{lead}{gap}" })
        behind = kept(if edge == :trailing_gap { sequel } else { " {sequel}" })
        expect is_read_in_order([ahead] + punctuated(replaced, edge, " ") + [behind], replaced)
      }
    }
  }
}

test "a replaced clause is read the same however either passage ends" {
  edge = each(Edge.all)
  endings = "We pay|See Exhibit A|See Schedule B|We are Acme Ltd|We are Acme L.L.C|It closes at 5 p.m".split(
    '|'
  ).list()
  var rng = random.new(3)
  for _ in 0..100 {
    var replaced = replaced_sentences(edit rng)
    for at in 0..replaced.size {
      if replaced.get(at + 1)?.run != replaced[at].run {
        replaced[at].text = endings[rng.below(endings.size)]
      }
    }

    behind = kept(if edge == :trailing_gap { "Title passes." } else { " Title passes." })
    expect is_read_in_order(punctuated(replaced, edge, " ") + [behind], replaced)
  }
}

test "the start of a name or a number isn't taken for a label or a sentence" {
  lead = each("Mr.", "Ask John Q.", "See Roe v.", "The U.S.", "30", "Pay 2.1", "Under (a)")
  expect heard_of(lead + ` {-Ann:Lee pays. We ship.}{+Ann:Day pays.}`)
    .any(text => text.contains("changed"))
  expect heard_of(`1.5 {-Ann:Million is due. We ship.}{+Ann:Billion is due.}`)
    .any(text => text.contains("changed “1.5 Million"))
}

test "a parenthesis after a company's name doesn't begin a clause" {
  expect heard_of(`Acme Inc. {-Ann:(Seller) pays. It ships.}{+Ann:(Buyer) pays.}`)
    .any(text => text.contains("changed"))
}

test "a replaced clause's label may be renumbered" {
  expect heard_of(`2.{-Bob:1}{+Bob:2} {-Ann:We pay. We ship.}{+Ann:You pay.}`) == [
    "Bob changed “2.1” to “2.2”.",
    "Ann deleted a sentence: We pay.",
    "Ann deleted a sentence: We ship.",
    "Ann inserted a sentence: You pay.",
  ]
}

test "a replaced clause may follow a heading and a colon" {
  struck = `{-Ann:Seller pays. This duty survives.}`
  added = `{+Ann:Buyer pays. This duty ends.}`
  expect heard_of("2.1 Taxes: {struck}{added}") == [
    "Ann deleted a sentence: Seller pays.",
    "Ann deleted a sentence: This duty survives.",
    "Ann inserted a sentence: Buyer pays.",
    "Ann inserted a sentence: This duty ends.",
  ]
}

const headings: List<Text> = [
  "Taxes:",
  "2.1 Taxes:",
  "(a) TAXES AND FEES:",
  "Section 2:",
  "“Goods”:",
  "Acme Inc.:",
  "Taxes :",
  "We agree. The terms are as follows:",
  "Terms\nNote: Taxes:",
]

test "a replaced clause is read the same after any heading, colon and gap" {
  edge = each(Edge.all)
  gap = each(" ", "\t", "  ", " \t", "\u{a0}")
  var rng = random.new(4)
  for heading in headings {
    for sequel in ["", "Title passes.", "30 days apply."] {
      replaced = replaced_sentences(edit rng)
      var pieces = punctuated(replaced, edge, " ")
      pieces.insert(0, kept(if edge == :leading_gap { heading } else { "{heading}{gap}" }))
      pieces.push(kept(if edge == :trailing_gap { sequel } else { " {sequel}" }))
      expect is_read_in_order(pieces, replaced)
    }
  }
}

test "one sentence that replaces one after a colon is compared, within its heading's sentence" {
  expect heard_of(`2.1 Taxes: {-Ann:Seller pays.}{+Ann:Buyer pays.} Title passes.`) == [
    "1 change. The sentence now reads: 2.1 Taxes: Buyer pays.",
    "After “2.1 Taxes”, Ann changed “Seller pays full stop” to “Buyer pays full stop”.",
  ]
}

test "a colon begins no clause before a small letter, without a gap, or if it's tracked" {
  redline = each(
    `Taxes: {-Ann:we pay. We ship.}{+Ann:you pay.}`,
    `Taxes: {-Ann:we pay. We ship.}{+Ann:You pay.}`,
    `Taxes: {-Ann:We pay. We ship.}{+Ann:you pay.}`,
    `Taxes:{-Ann:We pay. We ship.}{+Ann:You pay.}`,
    `Taxes{-Bob::}{+Bob::} {-Ann:We pay. We ship.}{+Ann:You pay.}`,
  )
  expect heard_of(redline).any(text => text.contains("We ship full stop” to “"))
}
