// Checks that a change which a voice would hide can be heard, whatever else changed beside it.

import ../spoken { Run }
import ../src/markup { Piece, kept }
import ./listener { all_said, heard_of, transcript, voiced }
import ./redlines { Silent, by_ann, joined }

data Rewrite { was: Text, now: Text }

fn rewrite_of(silent: Silent, is_reversed: Bool) -> Rewrite {
  if is_reversed {
    Rewrite { was: silent.other, now: silent.one }
  } else {
    Rewrite { was: silent.one, now: silent.other }
  }
}

// How much text is struck and typed again for each edit.
type Extent = letters | words | everything

fn replacement(was: [Char], now: [Char], inserter: Str) -> List<Piece> {
  [
    Piece { run: :deleted, author: "Ann", text: joined(was) },
    Piece { run: :inserted, author: inserter, text: joined(now) },
  ]
}

fn tracked(edits: [Rewrite], extent: Extent, inserter: Str) -> List<Piece> {
  if extent == :everything {
    was = edits.map(change => change.was).join(" ")
    now = edits.map(change => change.now).join(" ")
    return replacement(was.char_list(), now.char_list(), inserter)
  }

  var pieces = List<Piece>()
  for change in edits {
    was = change.was.char_list()
    now = change.now.char_list()
    front = if extent == :letters { was.common_prefix(now).size } else { 0 }
    back = if extent == :letters { was[front..].common_suffix(now[front..]).size } else { 0 }
    if not pieces.is_empty() { pieces.push(kept(" ")) }
    pieces.push(kept(joined(was[..front])))
    pieces.append(replacement(was[front..was.size - back], now[front..now.size - back], inserter))
    pieces.push(kept(joined(was.last_items(back))))
  }

  pieces
}

fn can_hear(said: Str, clue: Str) -> Bool { voiced(said).contains(voiced(clue)) }

const rewording = Rewrite { was: "shall", now: "may" }
const repricing = Rewrite { was: "net 30 days", now: "net 45 days" }

// Enough separate rewordings to have a sentence read before and after.
const scattered = Rewrite { was: "his;", now: "her;" }

const neighbors: List<List<Rewrite>> = [
  [],
  [rewording],
  [repricing],
  [scattered, scattered, scattered],
]

test "a silent change can be heard beside other edits, even if two people made it" {
  inserter = each("Ann", "Bob")
  silent = each(Silent.all)
  extent = each(Extent.all)
  change = rewrite_of(silent, each(false, true))
  for ahead in neighbors {
    for behind in neighbors {
      expect can_hear(transcript(tracked(ahead + [change] + behind, extent, inserter)), silent.clue)
    }
  }
}

// "OLD" and "NEW" stand for two sentences, without their full stops.
const pastings: List<Text> = [
  `{-Ann:OLD. Title passes.}{+Ann:NEW. Title passes.}`,
  `{-Ann:Title passes. OLD}{+Bob:Title passes. NEW}.`,
  `{+Bob:NEW. Risk passes}{-Ann:Title passes. OLD}. End.`,
  `2.1 Taxes: {-Ann:OLD.}{+Ann:Title passes. NEW.}`,
  `{-Ann:OLD.} {+Ann:NEW.}`,
  "\{+Bob:NEW.}\n\n\{-Ann:OLD.}",
  `{-Ann:OLD.}{+Ann:NEW.}`,
  `{-Ann:OLD.}{+Bob:NEW.}`,
]

test "a silent change can be heard however its sentence was pasted over" {
  pasting = each(pastings)
  first = each(Silent.all)
  one = rewrite_of(first, each(false, true))
  for second in Silent.all {
    // These change a figure, so their sentences have different words.
    if [first, second].any(silent => silent is :sign_and_figure | :bracketed_figure | :loss) {
      continue
    }

    other = rewrite_of(second, false)
    was = "See {one.was} for {other.was}"
    now = "See {one.now} for {other.now}"
    said = all_said(pasting.replace("OLD", was).replace("NEW", now))
    expect can_hear(said, first.clue) and can_hear(said, second.clue)
  }
}

test "each of two silent changes can be heard" {
  inserter = each("Ann", "Bob")
  first = each(Silent.all)
  extent = each(Extent.all)
  for second in Silent.all {
    for between in [rewording, Rewrite { was: "for", now: "for" }] {
      said = transcript(
        tracked([rewrite_of(first, false), between, rewrite_of(second, true)], extent, inserter)
      )
      expect can_hear(said, first.clue) and can_hear(said, second.clue)
    }
  }
}

test "a silent change can be heard beside an edit that adds or removes either of its forms" {
  silent = each(Silent.all)
  extent = each(Extent.letters, Extent.words)
  change = rewrite_of(silent, each(false, true))
  for form in [silent.one, silent.other] {
    phrase: Text = "or {form} if"
    for other in [Rewrite { was: "", now: phrase }, Rewrite { was: phrase, now: "" }] {
      expect can_hear(transcript(tracked([change, other], extent, "Ann")), silent.clue)
      expect can_hear(transcript(tracked([other, change], extent, "Ann")), silent.clue)
    }
  }
}

test "a word that was edited in place gets its note, after one that two people retyped" {
  said = all_said(`{-Ann:buyer}{+Bob:Buyer} gets {+Ann:goods or }{-Ann:g}{+Ann:G}oods`)
  expect can_hear(said, "capitalized Buyer") and can_hear(said, "capitalized Goods")
  expect said.ends_with("Note that “goods” is now “capitalized Goods”.") and said.count("Note") == 2
}

test "if one person deletes a word and another retypes it, the note comes with the new form" {
  expect heard_of(`Pay the {-Ann:buyer}{+Bob:Buyer}.`)[1..] == [
    "After “Pay the”, Ann deleted “buyer”.",
    "After “Pay the”, Bob inserted “Buyer”. Note that “buyer” is now “capitalized Buyer”.",
  ]
}

test "there's no note about text that was typed again as it was" {
  inserter = each("Ann", "Bob")
  first = each(Silent.all)
  for second in Silent.all {
    edits = [
      Rewrite { was: first.one, now: first.one },
      rewording,
      Rewrite { was: second.other, now: second.other },
    ]
    expect not transcript(tracked([rewording] + edits + [rewording], :everything, inserter))
      .contains("Note")
  }
}

test "a new capital is noted though the old spelling is still used nearby" {
  redline = each(
    `{-Ann:All services include services X}{+Ann:The Services include services Y}`,
    `{-Ann:the services}{+Ann:the Services and related services}`,
    `{-Ann:no services but Services}{+Ann:all Services or services}`,
    `{-Ann:services and Services}{+Ann:Services, more Services or Services}`,
  )
  expect all_said(redline).contains("Note that “services” is now “capitalized Services”.")
}

test "a word that only came or went isn't taken for another's new spelling" {
  redline = each(
    `{-Ann:Buyer pays the fee}{+Ann:The Buyer pays the cost}`,
    `{-Ann:The Buyer pays the fee}{+Ann:The Buyer pays a fee}`,
    `{-Ann:The Buyer pays the fee}{+Ann:Buyer pays the cost}`,
  )
  expect not all_said(redline).contains("Note")
}

test "a new sign is noted, even if the figure changes too" {
  (redline, clue) = each(
    (`{-Ann:5}{+Ann:−6}`, "minus sign 6"),
    (`{-Ann:-5%}{+Ann:-.6%}`, "hyphen full stop 6"),
    (`five percent ({-Ann:5}{+Ann:.6}%)`, "full stop 6"),
    (`{-Ann:≤5}{+Ann:≥6}`, "greater-than-or-equal sign 6"),
  )
  expect can_hear(all_said(redline), clue)
}

test "no two signs sound alike on a changed number, whatever sign it had" {
  signs =
    "|-|−|–|\u{2010}|\u{2011}|\u{2012}|+|±|.|#|<|>|≤|≥|~|≈|-.|<-|<.|+/-|>=|<=|+-".split('|').list()
  (ahead, behind) =
    each(("", ""), ("$", " million"), ("(", ")"), ("≥ ", ""), ("ten percent (", "%)"))
  inserter = each("Ann", "Bob")
  for old_sign in signs {
    was = "{ahead}{old_sign}5{behind}"
    forms = signs.map(sign => "{ahead}{sign}6{behind}") + ["{ahead}6+{behind}"]
    heard = forms.map(now => voiced(transcript(tracked([Rewrite { was, now }], :words, inserter))))
    expect Set.of(heard).size == forms.size
    expect not heard.any(said => said.contains("character"))
  }
}

test "a new capital or mark is noted, even if the word's ending changes too" {
  (redline, clue) = each(
    (`{-Ann:s}{+Ann:S}ervice{+Ann:s}`, "capitalized Services"),
    (`{-Ann:party}{+Ann:Parties}`, "capitalized Parties"),
    (`re{+Ann:-}sign{-Ann:s}{+Ann:ed}`, "re hyphen signed"),
    (`1{-Ann:,}{+Ann:.}50{-Ann:0}{+Ann:5}`, "1 full stop 505"),
  )
  expect can_hear(all_said(redline), clue)
}

test "a silent edit can be heard whatever else is done to its word" {
  (one, other) =
    each(("c", "C"), ("e", "é"), ("", "-"), ("", "’"), (",", "."), ("", " "), ("", "\u{200b}"))
  (was, now) = each((one, other), (other, one))
  word = each("lease", "12345")
  for silent_at in 0..=word.size {
    for sounded_at in 0..=word.size {
      if sounded_at == silent_at { continue }

      for others in neighbors {
        // The two redlines only differ in whether the silent edit was made.
        var edited = tracked(others, :words, "Ann") + [kept("; ")], unedited = copy edited
        for at in 0..=word.size {
          if at == silent_at {
            edited.append(replacement(was.char_list(), now.char_list(), "Ann"))
            unedited.push(kept(was))
          }

          rest = [
            by_ann(:inserted, if at == sounded_at { word[..1] } else { "" }),
            kept(word[at..].first_bytes(1)),
          ]
          edited.extend(rest)
          unedited.extend(rest)
        }

        expect voiced(transcript(edited).replace("é", "e"))
          != voiced(transcript(unedited).replace("é", "e"))
      }
    }
  }
}

test "a word that's retyped in the singular, plural or possessive has its new capital noted" {
  forms = each(
    "service services service’s",
    "party parties party's",
    "fee fees",
    "quarter quarters",
    "loss losses",
    "tax taxes",
    "attorney attorneys",
    "sub-lessee sub-lessees",
  )
    .words()
    .list()
  inserter = each("Ann", "Bob")
  extent = each(Extent.all)
  for small in forms {
    for form in forms {
      capital = form[..1].upper_ascii() + form[1..]
      for change in [Rewrite { was: small, now: capital }, Rewrite { was: capital, now: small }] {
        for others in neighbors {
          expect can_hear(
            transcript(tracked(others + [change], extent, inserter)),
            "capitalized {form[..3]}",
          )
        }
      }
    }
  }

  expect not transcript(tracked([Rewrite { was: forms[0], now: forms[1] }], extent, inserter))
    .contains("Note")
}

test "a page break or a tab that comes with a sentence is named" {
  expect heard_of("\{+Ann:Fees are due.\u{c}}Terms")
    == ["Ann inserted a page break and a sentence: Fees are due."]
  expect heard_of("\{-Ann:Fees are due.\n\n\t}Terms")
    == ["Ann deleted 2 paragraph breaks, a tab character and a sentence: Fees are due."]
}

test "a sentence that comes or goes sounds different with each set of breaks and tabs" {
  run = each(Run.inserted, Run.deleted)
  is_leading = each(false, true)
  var gaps: List<Text> = [" "]
  for mark in [each("\n", "\r\n", "\u{85}"), "\u{b}", "\u{c}", "\t"] {
    gaps = gaps.flat_map(gap => List.filled_by(3, count => gap + mark.repeat(count)))
  }

  heard = gaps.map(
    gap => transcript(
      if is_leading {
        [kept("We agree."), by_ann(run, "{gap}Fees are due.")]
      } else {
        [by_ann(run, "Fees are due.{gap}"), kept("We agree.")]
      }
    )
  )
  expect heard.all(said => said.ends_with(" a sentence: Fees are due.") and not said.contains("U+"))
  expect Set.of(heard.map(said => voiced(said))).size == gaps.size
}
