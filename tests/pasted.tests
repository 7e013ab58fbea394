// What's heard when a sentence is deleted, and one that sounds the same is inserted.

import ../spoken { Narrator }
import ./listener { heard_of, voiced }

test "a comma that's added to a pasted clause is noted" {
  struck = `{-Ann:Seller pays for packing or shipping. Title passes.}`
  added = `{+Ann:Seller pays for packing, or shipping. Title passes.}`
  expect heard_of(struck + added) == [
    "Ann deleted a sentence: Seller pays for packing or shipping.",
    "Ann deleted a sentence: Title passes.",
    "Ann inserted a sentence: Seller pays for packing, or shipping. "
      + "Note that the deleted sentence has “packing or”, "
      + "and the inserted one has “packing comma or”.",
    "Ann inserted a sentence: Title passes.",
  ]
}

test "the note comes with the later sentence, and names nobody" {
  expect heard_of("\{+Bob:Seller provides the Services.}\n\{-Ann:Seller provides the services.}")
    == [
      "Bob inserted a sentence: Seller provides the Services.",
      "Ann deleted a sentence: Seller provides the services. "
        + "Note that the deleted sentence has “services”, "
        + "and the inserted one has “capitalized Services”.",
    ]
}

test "a number is noted whole, and a shared full stop belongs to both passages" {
  expect heard_of(`{-Ann:Pay $1.500 now. We ship}{+Ann:We ship. Pay $1,500 now}.`) == [
    "Ann deleted a sentence: Pay $1.500 now.",
    "Ann deleted a sentence: We ship",
    "Ann inserted a sentence: We ship.",
    "Ann inserted a sentence: Pay $1,500 now "
      + "Note that the deleted sentence has “$1.500, written dollar sign 1 full stop 500”, "
      + "and the inserted one has “$1,500, written dollar sign 1 comma 500”.",
  ]
}

test "sentences with a kept word between them aren't compared" {
  expect heard_of(`{-Ann:Buyer may resign. }Title passes.{+Bob: Buyer may re-sign.}`)
    == ["Ann deleted a sentence: Buyer may resign.", "Bob inserted a sentence: Buyer may re-sign."]
}

// Returns the notes on the last sentence that's heard.
fn last_notes(redline: Str) -> Text {
  said = heard_of(redline).last() else panic("there's a change")
  said.cut_text(" Note that ").1 else ""
}

fn note(was: Str, now: Str) -> Text {
  "the deleted sentence has “{was}”, and the inserted one has “{now}”."
}

test "any mark, at any place in a pasted sentence, is named in the form that has it" {
  (mark, name) = each(
    (",", "comma"),
    (";", "semicolon"),
    ("-", "hyphen"),
    ("’", "apostrophe"),
    ("“", "open quote"),
    (")", "close parenthesis"),
    ("]", "close bracket"),
    ("—", "em dash"),
    (" ", "blank space"),
    ("\t", "tab character"),
    ("\u{301}", "acute accent"),
    ("\u{200b}", "U+200B"),
  )
  (earlier, later) = each(("-", "+"), ("+", "-"))
  plain = "The Buyer pays $1,500 (or two hundred) under 12(b) now"
  for at in 0..=plain.size {
    marked = "{plain[..at]}{mark}{plain[at..]}"
    notes = last_notes("\{{earlier}Ann:{plain}}\n\{{later}Bob:{marked}}")
    if marked.trim() == plain {
      expect notes == ""
      continue
    }

    var deleted = "", inserted = ""
    for rest in notes.split_text("the deleted sentence has ").list()[1..] {
      (was, now) = rest.cut_text(", and the inserted one has ")
      deleted.add(was)
      inserted.add(now else panic("a note has both forms"))
    }

    (with_mark, without) = if later == "+" { (inserted, deleted) } else { (deleted, inserted) }
    expect with_mark.contains(name) and voiced(with_mark) != voiced(without)
    expect not notes.contains("Ann") and not notes.contains("Bob")
  }
}

test "each difference is noted in order, with its whole word or the words beside it" {
  expect last_notes(
    `{-Ann:Non-exclusive use fees are $5 million or more.} {+Ann:“Nonexclusive use Fees are $5 million, or more!}`
  )
    == [
      note("Non-exclusive", "open quote Nonexclusive"),
      note("capitalized Non hyphen exclusive", "capitalized Nonexclusive"),
      note("fees", "capitalized Fees"),
      note("$5 million or", "$5 million comma or"),
      note("more full stop", "more exclamation mark"),
    ].join(" Note that ")
}

test "neighboring words that all differ share one note" {
  expect last_notes(`{-Ann:It is sold as is.} {+Ann:It is sold AS IS.}`)
    == note("as blank space is", "all caps AS blank space all caps IS")
}

const comma_note = note("pack or", "pack comma or")

test "only a kept word or number parts two sentences" {
  (between, expected) = each(
    (" ", comma_note),
    ("\r\n\r\n\t", comma_note),
    ("\n* * *\n", comma_note),
    ("\n\{+Cyd:Title passes.}\n", comma_note),
    ("\n\{-Cyd:Title}\{+Cyd:Risk}.\n", comma_note),
    ("\nTitle\n", ""),
    ("\n2\n", ""),
    ("\n\{-Cyd:Title}\{+Cyd:Risk} passes.\n", ""),
  )
  expect last_notes("\{-Ann:We pack or ship.}{between}\{+Ann:We pack, or ship.}") == expected
}

test "the end of a table's cell doesn't part them" {
  var narrator = Narrator.new()
  narrator.push(:deleted, "Ann", "We pack or ship")
  narrator.finish()
  narrator.push(:inserted, "Ann", "We pack, or ship")
  narrator.finish()
  expect narrator.done((narrator.next() else panic("it's announced")).ticket)
  expect narrator.next() is some(cue) and cue.utterance.text.ends_with(comma_note)
}

test "the first earlier match is used, unless one is written exactly the same" {
  (redline, expected) = each(
    (`{-Ann:We pack or ship. We pack; or ship.}{+Ann:We pack, or ship.}`, comma_note),
    (`{-Ann:We pack or ship.}{+Ann:We pack, or ship. We pack, or ship.}`, comma_note),
    (`{-Ann:We pack or ship. We pack, or ship.}{+Ann:We pack, or ship.}`, ""),
    (`{-Ann:We pack, or ship. We pack or ship.}{+Ann:We pack, or ship.}`, ""),
    (`{+Ann:We pack or ship. We pack, or ship.}`, ""),
    (`{-Ann:We pack or ship. Title passes.}{+Ann:We pack, or send.}`, ""),
  )
  expect last_notes(redline) == expected
}

test "a sentence's end counts just as it stands in its own version" {
  (redline, expected) = each(
    ("\{-Ann:\tPay. We ship.  \n}\{+Ann: We ship.\r\n}", ""),
    (`{-Ann:Pay. We ship}{+Ann:Owe. We ship}. End.`, ""),
    (`{-Ann:We ship. Pay}{+Ann:Owe. We ship}.`, ""),
    (`{-Ann:We ship! Pay}{+Ann:Owe. We ship}.`, note("ship exclamation mark", "ship full stop")),
    ("\{-Ann:We ship}\n\{+Ann:We ship.}", note("ship", "ship full stop")),
    ("\{+Ann:We ship.}\n\{-Ann:We ship. }.5 is due.", ""),
  )
  expect last_notes(redline) == expected
}

test "an accent that's only encoded another way is no difference" {
  expect last_notes("\{-Ann:See café.} \{+Ann:See cafe\u{301}.}") == ""
}

test "a pasted sentence has the notes on its signs first" {
  expect last_notes(`{-Ann:We pack or ship -5.} {+Ann:We pack, or ship -5.}`)
    == "“-5” is written “hyphen 5”. Note that {comma_note}"
}
