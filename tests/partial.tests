// Checks that a paste's silent differences are told, wherever it begins and ends.

import ./listener { all_said, heard_of }
import ./redlines { Silent, joined }

test "a paste that ends within a sentence has its difference noted" {
  struck = `{-Ann:The fee is $1,500. Seller ships}`
  added = `{+Ann:The fee is $1.500. Seller ships}`
  expect heard_of("{struck}{added} on time.") == [
    "Ann deleted a sentence: The fee is $1,500.",
    "1 change. The sentence now reads: The fee is $1.500. Seller ships on time.",
    "Before “on time”, Ann changed “Seller ships” to “The fee is $1.500 full stop Seller ships”. "
      + "Note that the old text has “$1,500, written dollar sign 1 comma 500”, "
      + "and the new text has “$1.500, written dollar sign 1 full stop 500”.",
  ]
}

test "a paste that begins within a sentence has its difference noted" {
  expect heard_of(`The {-Ann:fee is due. The buyer pays.}{+Ann:fee is due. The Buyer pays.}`) == [
    "1 change. The sentence now reads: The fee is due.",
    "After “The”, Ann changed “fee is due full stop The buyer pays full stop” "
      + "to “fee is due full stop”.",
    "Ann inserted a sentence: The Buyer pays. "
      + "Note that the old text has “buyer”, and the new text has “capitalized Buyer”.",
  ]
}

// A silent change, and the text that comes ahead of both of its forms.
data Difference { lead: Text = "", silent: Silent }

const differences: List<Difference> = [
  Difference { lead: "the ", silent: :capital },
  Difference { silent: :two_capitals },
  Difference { lead: "an ", silent: :accent },
  Difference { lead: "a ", silent: :hyphen },
  Difference { silent: :space },
  Difference { lead: "$", silent: :decimal_point },
  Difference { silent: :comma },
  Difference { silent: :doubled_space },
]

fn Difference.forms(self) -> (Text, Text) { (@lead + @silent.one, @lead + @silent.other) }

// A note has to say more of the marks between words than a change does.
fn Difference.is_in(self, note: Str) -> Bool {
  note.contains(match @silent {
    :comma => "pack comma or"
    :doubled_space => "blank space 2 times"
    else => @silent.clue
  })
}

// One of these has the difference in place of its "X", and the others have a filler.
const sentences: List<Text> = ["We pay X now.", "You ship X in May.", "It is “X, we say.”"]

fn passage(place: Int, phrase: Str, filler: Str, gap: Str) -> Text {
  List
    .filled_by(sentences.size, at => {
      sentences[at].replace("X", if at == place { phrase } else { filler })
    })
    .join(gap)
}

fn notes_in(redline: Str) -> List<Text> {
  heard_of(redline).flat_map(said => {
    copy said.cut_text(" Within that, ").0.split_text(" Note that ").map(note => "{note}")[1..]
  })
}

// What's kept of the first sentence and of the last.
const starts: List<Text> = ["", "W", "We", "We "]
const ends: List<Text> = ["", "”", ".”", "y.”", " we say.”"]

// Returns each way to paste one text over another that leaves some of their ends alone.
fn partial_pastes(was: Str, now: Str, pasting: Str) -> List<Text> {
  starts.flat_map(start => ends.map(end => {
    struck = was.trim_prefix(start).trim_suffix(end)
    added = now.trim_prefix(start).trim_suffix(end)
    start + pasting.replace("OLD", struck).replace("NEW", added) + end
  }))
}

const pastings: List<Text> = [
  `{-Ann:OLD}{+Ann:NEW}`,
  `{+Ann:NEW}{-Ann:OLD}`,
  `{-Ann:OLD}{+Bob:NEW}`,
]

test "a difference in any sentence of a paste is in just one note, wherever the paste stops" {
  difference = each(differences)
  (one, other) = difference.forms()
  (from, to) = each((one, other), (other, one))
  pasting = each(pastings)
  for place in 0..sentences.size {
    // The other sentences may be reworded, or have either form of their own.
    for (old_filler, new_filler) in [("it", "it"), ("it", "them"), (from, from), (to, to)] {
      for gap in [" ", "\n"] {
        was = passage(place, from, old_filler, gap)
        now = passage(place, to, new_filler, gap)
        for redline in partial_pastes(was, now, pasting) {
          expect (redline, notes_in(redline).count(note => difference.is_in(note))) == (redline, 1)
        }
      }
    }
  }
}

test "a paste that changes nothing has no note, wherever it stops" {
  text = passage(0, "$1,500", "the Buyer", each(" ", "\n"))
  for redline in partial_pastes(text, text, each(pastings)) { expect notes_in(redline) == [] }
}

test "a difference is noted however else the paste was tracked" {
  difference = each(differences)
  redline = each(
    `{-Ann:We pay OLD. We sign}{+Ann:We pay NEW. We sign}; and`,
    `{-Ann:We pay OLD. We sign}{+Ann:We pay NEW. We sign}{-Bob:;}{+Bob:,}`,
    `“{-Ann:We sign. We pay OLD.}{+Ann:We sign. We pay NEW.}`,
    `{-Ann:We sign. We pay OLD}{+Ann:We pay NEW now. We sign it} now.`,
    `{-Ann:We pay OLD now. We sign}{+Ann:We sign it. We pay NEW} now.`,
    `So {-Bob:he}{+Bob:she} and {-Ann:I pay OLD. We sign.}{+Ann:I pay NEW. We sign.}`,
    `{-Ann:We pay OLD}{-Bob: a month}{-Ann:. We ship.}{+Ann:We pay NEW a month. We ship.}`,
    `We {-Ann:pay OLD.}{+Ann:pay NEW. We sign.}`,
    `{-Ann:We sign. We pay OLD}{+Ann:We pay NEW} now.`,
    `2.1 {-Ann:We sign. We pay OLD. We go}{+Ann:We pay NEW. We sign. We go} now.`,
    `2.1 {-Ann:We pay OLD. We go}{+Ann:We sign. We pay NEW. We go} now.`,
    `The {-Ann:fee is due. We pay OLD.} {+Ann:fee is due. We pay NEW.}`,
    "2.1 \{-Ann:We pay OLD.}\n\{+Ann:We pay NEW.}",
    "\{-Ann:We pay OLD}\n\{+Ann:We pay NEW} now.",
  )
  (was, now) = difference.forms()
  expect notes_in(redline.replace("OLD", was).replace("NEW", now))
      .count(note => difference.is_in(note))
    == 1
}

test "a sentence's last mark is noted too" {
  expect notes_in(`The {-Ann:fee is due. We pay.}{+Ann:fee is due. We pay!}`)
    == ["the old text has “pay full stop”, and the new text has “pay exclamation mark”."]
}

test "the note comes with the paste, and not with another person's change" {
  heard = heard_of(`{-Ann:The buyer pays. We go}{+Ann:The Buyer pays. We go} on {+Bob:May }1.`)
  expect heard[2].contains("Ann changed") and heard[2].ends_with("“capitalized Buyer”.")
  expect heard[3].ends_with("Bob inserted “May”.")
}

test "a paste is described for its note, though its sentence is read before and after" {
  reworded = `pays {-Ann:a}{+Ann:b} or {-Ann:c}{+Ann:d} or {-Ann:e}{+Ann:f}.`
  heard = heard_of("\{-Ann:The buyer pays}\n\{+Ann:The Buyer pays} and {reworded}")
  expect heard[1].contains("reworded") and heard[3].ends_with("“capitalized Buyer”.")
}

test "copies that a kept space parts are told apart, but not by that space" {
  (redline, expected) = each(
    (`2.1 {-Ann:The buyer pays.} {+Ann:The Buyer pays.}`, 1),
    (`Pay {-Ann:$1,500} {+Ann:$1.500} now.`, 1),
    (`See {-Ann:the buyer pays rent} {+Ann:the Buyer pays Rent} now.`, 1),
    (`Pay {-Ann:it} {+Bob:it}.`, 0),
  )
  expect notes_in(redline).size == expected
}

test "text isn't compared across a kept word" {
  expect notes_in(
    each(
      `{-Ann:The buyer pays. }We {-Ann:go. We sign}{+Ann:go. The Buyer pays. We sign} now.`,
      `We pack{-Ann:,} or {-Ann:go.}{+Ann:ship.} We pack{+Ann:,} or {-Ann:ship.}{+Ann:go.}`,
    )
  ) == []
}

test "a difference is noted though the paste stops within it, or right beside it" {
  difference = each(differences)
  (one, other) = difference.forms()
  (from, to) = each((one, other), (other, one))
  pasting = each(pastings)
  was = "So pay -30 now. We pay {from} by day 30.".char_list()
  now = "So pay -30 now. We pay {to} by day 30.".char_list()
  var redlines = List<Text>()
  for start in 0..=was.common_prefix(now).size {
    for kept in 0..=was[start..].common_suffix(now[start..]).size {
      edits = pasting
        .replace("OLD", joined(was[start..was.size - kept]))
        .replace("NEW", joined(now[start..now.size - kept]))
      redlines.push(joined(was[..start]) + edits + joined(was.last_items(kept)))
    }
  }

  // A change of nothing but marks or spaces names them without a note.
  clue = difference.silent.clue
  expect redlines.filter(redline => not all_said(redline).contains(clue)) == []
}

test "a paste keeps its note when a later round changes its sentence" {
  struck = `{-Ann 1:fee is due. The buyer pays.}`
  added = `{+Ann 1:fee is due. The Buyer }{+Ann 1 -Bob 2:pays}{+Bob 2:signs}{+Ann 1:.}`
  expect heard_of("The {struck}{added}") == [
    "Round 1. 1 change. The sentence now reads: The fee is due.",
    "After “The”, Ann changed “fee is due full stop The buyer pays full stop” "
      + "to “fee is due full stop”.",
    "Round 2. 1 change. The sentence now reads: The Buyer signs.",
    "After “The Buyer”, Bob changed “pays” to “signs”.",
    "Earlier, in round 1. Ann inserted a sentence: The Buyer pays. "
      + "Note that the old text has “buyer”, and the new text has “capitalized Buyer”.",
  ]
}

test "a sentence that two people struck is compared with its new copy" {
  struck = `{-Ann:The fee is $1,500}{-Bob: a month}{-Ann:. We ship.}`
  added = `{+Ann:The fee is $1.500 a month. We ship.}`
  expect heard_of(struck + added) == [
    "Ann deleted “The fee is $1,500”.",
    "Bob deleted “a month”.",
    "Ann deleted “full stop”.",
    "Ann deleted a sentence: We ship.",
    "Ann inserted a sentence: The fee is $1.500 a month. "
      + "Note that the old text has “$1,500, written dollar sign 1 comma 500”, "
      + "and the new text has “$1.500, written dollar sign 1 full stop 500”.",
    "Ann inserted a sentence: We ship.",
  ]
}

test "two people's copies of a word are told apart across a kept space" {
  expect heard_of(`The{-Ann: buyer} {+Bob:Buyer }pays.`) == [
    "2 changes. The sentence now reads: The Buyer pays.",
    "After “The”, Ann deleted “buyer”.",
    "After “The”, Bob inserted “Buyer”. "
      + "Note that the old text has “buyer”, and the new text has “capitalized Buyer”.",
  ]
}
