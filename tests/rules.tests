// Checks the rules in NOTES.md on the words that reach the voice. What's expected is worked out
// here, with none of the library's own ideas of a word, a number or a sentence.

import random
import ../spoken { Run }
import ../src/markup { Piece, kept }
import ./listener { has_both_forms, narrate, texts, told_of, transcript, voiced }
import ./redlines { authors, by_ann, jumble, numbers, scrappy_edit }

test "every edit is announced, with its author's name and no one else's" {
  for seed in 0..1500 {
    pieces = jumble(seed)
    editors = pieces.flat_map(
      piece => List.filled(piece.text.size, if piece.run == :kept { "" } else { "{piece.author}" })
    )
    told = narrate(pieces).filter(said => said.kind is :change | :before)

    for at, editor in editors {
      expect editor == "" or told.any(said => said.start <= at < said.end)
    }

    for said in told {
      expect not said.text.contains("“”")
      for author in authors {
        expect said.text.contains(author) == editors[said.start..said.end].has(author)
      }
    }
  }
}

test "it makes no difference how the text is cut into runs" {
  for seed in 0..300 {
    pieces = jumble(seed)
    scraps = pieces.flat_map(piece => piece.text.char_list()
      .map(char => Piece { ..piece, text: "{char}" }))
    expect narrate(scraps) == narrate(pieces)
  }
}

test "a changed number is said whole in both forms, however it was edited" {
  var rng = random.new(each(0..4))
  for was in numbers {
    for now in numbers.filter(number => number != was) {
      expect has_both_forms(told_of(scrappy_edit(was, now, edit rng)), was, now)
    }
  }
}

data Bracketed { left: Text, inside: Text, right: Text }

fn Bracketed.written(self) -> Text { "{@left}[{@inside}]{@right}" }

// Returns every way to put square brackets around a part of a number.
fn bracketings(number: Str) -> List<Bracketed> {
  chars = number.char_list().map(char => "{char}")
  var ways = List<Bracketed>()
  for start in 0..chars.size {
    for end in start + 1..=chars.size {
      ways.push(Bracketed {
        left: chars[..start].join(""),
        inside: chars[start..end].join(""),
        right: chars[end..].join(""),
      })
    }
  }

  ways.filter(way => way.inside != number)
}

test "a changed number is said whole, wherever it has square brackets" {
  var rng = random.new(1)
  bracketed = numbers.flat_map(number => bracketings(number)).map(way => way.written())
  others = each(numbers, bracketed)
  for number in bracketed {
    other = others[rng.below(others.size)]
    if other == number { continue }

    for (was, now) in [(number, other), (other, number)] {
      expect has_both_forms(told_of(scrappy_edit(was, now, edit rng)), was, now)
    }
  }
}

test "brackets that come to any part of a number, or leave it, are named" {
  run = each(Run.inserted, Run.deleted)
  for number in numbers {
    for way in bracketings(number) {
      told = told_of([
        kept(way.left),
        by_ann(run, "["),
        kept(way.inside),
        by_ann(run, "]"),
        kept(way.right),
      ])
      (was, now) = if run == :inserted { (number, way.written()) } else { (way.written(), number) }
      expect has_both_forms(told, was, now)
      expect told.contains("open bracket") and told.contains("close bracket")
    }
  }
}

test "brackets around all of any number are changes of their own" {
  run = each(Run.inserted, Run.deleted)
  for number in numbers {
    told = texts(narrate([by_ann(run, "["), kept(number), by_ann(run, "]")]))
    expect told[1..] == [
      "Before “{number}”, Ann {run.name} “open bracket”.",
      "After “{number}”, Ann {run.name} “close bracket”.",
    ]
  }
}

const marks: List<(Text, Text)> = [
  (",", "comma"),
  (".", "full stop"),
  ("-", "hyphen"),
  ("’", "apostrophe"),
  (" ", "blank space"),
  ("(", "open parenthesis"),
  ("$", "dollar sign"),
  ("\n", "paragraph break"),
]

test "any one mark, anywhere in a sentence, can be heard from a voice that skips marks" {
  (mark, name) = each(marks)
  run = each(Run.inserted, Run.deleted)
  text = "The Buyer pays $1,500 (or two hundred) under 12(b). It is due."
  for at in 0..=text.size {
    told = narrate([kept(text[..at]), by_ann(run, mark), kept(text[at..])])
    expect told.any(said => voiced(said.text).contains(voiced(name)))
  }
}

test "several marks and a capital, anywhere among other edits, can all be heard" {
  // Each word or number gets one edit, and silent.tests tries two in one word.
  words = "the|buyer|pays|$1,500|(or|two hundred)|under|12(b)|when|it|is|due".split('|').list()
  for seed in 0..3000 {
    var rng = random.new(seed), chosen = copy marks, roles = List.filled_by(words.size, at => at)
    rng.shuffle(edit chosen)
    rng.shuffle(edit roles)

    // That mark would join a number beside it, and be its second edit.
    has_dollar_sign = chosen[..3].any(((mark, _)) => mark == "$")

    // Three words get a mark, one gets a capital, and up to six are replaced.
    var pieces = List<Piece>(), clues = List<Text>()
    for at, word in words {
      run: Run = if rng.below(2) == 0 { :inserted } else { :deleted }
      if roles[at] < 3 {
        (mark, name) = chosen[roles[at]]
        cut = rng.below(word.size + 1)
        pieces.extend([kept(word[..cut]), by_ann(run, mark), kept(word[cut..])])
        clues.push(name)
      } else if roles[at] == 3 and word[0].is_letter() {
        opposite: Run = if run == :inserted { :deleted } else { :inserted }
        pieces.extend([
          by_ann(run, word[..1]),
          by_ann(opposite, word[..1].upper_ascii()),
          kept(word[1..]),
        ])
        clues.push("capitalized {word.cut(' ').0}")
      } else if roles[at] < 4 + seed % 7
          and not (has_dollar_sign and word is "$1,500" | "two hundred)" | "12(b)") {
        pieces.extend([by_ann(:deleted, word), by_ann(:inserted, "else")])
      } else {
        pieces.push(kept(word))
      }

      pieces.push(kept(" "))
    }

    for edit piece in pieces { piece.author = authors[rng.below(1 + seed % 2)] }
    told = transcript(pieces)
    for clue in clues { expect voiced(told).contains(voiced(clue)) }
  }
}
