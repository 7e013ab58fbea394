// Checks the rules in NOTES.md on the words that reach the voice. What's expected is worked out
// here, with none of the library's own ideas of a word, a number or a sentence.

import random
import ../spoken { Run }
import ./listener { Piece, kept, narrate }

const authors: List<Text> = ["Ann", "Bob", "Cyd"]

fn by_ann(run: Run, text: Str) -> Piece { Piece { run, author: "Ann", text } }

// A jumble of the things that words, numbers and sentences begin and end with.
fn jumble(seed: Int) -> List<Piece> {
  scraps =
    " | | | |. |.|,|;|-|—|(|)|$|%|”|\n|\r\n|\t|1|50|000|two|and|a|pay|The|Mr|é|\u{301}|界".split(
      '|'
    ).list()
  var rng = random.new(seed), pieces = List<Piece>()
  author_count = 1 + rng.below(authors.size)
  for _ in 0..rng.below(20) {
    var text = ""
    for _ in 0..rng.below(5) { text.add(scraps[rng.below(scraps.size)]) }
    pieces.push(Piece {
      run: Run.all[rng.below(3)],
      author: authors[rng.below(author_count)],
      text,
    })
  }

  pieces
}

test "every edit is announced, with its author's name and no one else's" {
  for seed in 0..1500 {
    pieces = jumble(seed)
    editors = pieces.flat_map(
      piece => List.filled(piece.text.size, if piece.run == :kept { "" } else { "{piece.author}" })
    )
    told = narrate(pieces).filter(said => said.kind is :change | :before)

    for at, editor in editors {
      expect editor == "" or told.any(said => said.start <= at < said.end)
    }

    for said in told {
      expect not said.text.contains("“”")
      for author in authors {
        expect said.text.contains(author) == editors[said.start..said.end].has(author)
      }
    }
  }
}

test "it makes no difference how the text is cut into runs" {
  for seed in 0..300 {
    pieces = jumble(seed)
    scraps = pieces.flat_map(piece => piece.text.char_list()
      .map(char => Piece { ..piece, text: "{char}" }))
    expect narrate(scraps) == narrate(pieces)
  }
}

// Turns one text into another a character at a time, in a random order and by random authors.
fn scrappy_edit(was: Str, now: Str, edit rng: random.Rng) -> List<Piece> {
  var from = Deque.of(was.char_list()), to = Deque.of(now.char_list()), pieces = List<Piece>()
  while not (from.is_empty() and to.is_empty()) {
    run: Run = if from.first() == to.first() {
      :kept
    } else if rng.below(2) == 0 {
      :deleted
    } else {
      :inserted
    }

    char = (if run == :deleted { from.pop_front() } else { to.pop_front() }) else continue
    if run == :kept { from.pop_front() }
    pieces.push(Piece { run, author: authors[rng.below(2)], text: "{char}" })
  }

  pieces
}

const numbers: List<Text> = [
  "5",
  "-5",
  ".5",
  "15",
  "1.5",
  "1.5%",
  "15 %",
  "$1,500",
  "$15,000.00",
  "€1.500",
  "($1,500)",
  "1 500 000",
  "1 1/2",
  "$5 million",
  "$5 billion",
  "12(b)(6)",
  "five",
  "twenty-five",
  "one hundred and five",
  "thirty (30)",
  "10:30",
]

// Puts a number's pieces in a sentence, and returns what's said of its changes.
fn told_of(number: [Piece]) -> Text {
  pieces = [kept("It is ")] + number + [kept(". Done.")]
  narrate(pieces).filter(said => said.kind == :change).map(said => said.text).join(" ")
}

fn has_both_forms(told: Str, was: Str, now: Str) -> Bool {
  told.contains("changed “{was}” to “{now}”")
    or (told.contains("deleted “{was}”.") and told.contains("inserted “{now}”."))
}

test "a changed number is said whole in both forms, however it was edited" {
  var rng = random.new(each(0..4))
  for was in numbers {
    for now in numbers.filter(number => number != was) {
      expect has_both_forms(told_of(scrappy_edit(was, now, edit rng)), was, now)
    }
  }
}

data Bracketed { left: Text, inside: Text, right: Text }

fn Bracketed.written(self) -> Text { "{@left}[{@inside}]{@right}" }

// Returns every way to put square brackets around a part of a number.
fn bracketings(number: Str) -> List<Bracketed> {
  chars = number.char_list().map(char => "{char}")
  var ways = List<Bracketed>()
  for start in 0..chars.size {
    for end in start + 1..=chars.size {
      ways.push(Bracketed {
        left: chars[..start].join(""),
        inside: chars[start..end].join(""),
        right: chars[end..].join(""),
      })
    }
  }

  ways.filter(way => way.inside != number)
}

test "a changed number is said whole, wherever it has square brackets" {
  var rng = random.new(1)
  bracketed = numbers.flat_map(number => bracketings(number)).map(way => way.written())
  others = each(numbers, bracketed)
  for number in bracketed {
    other = others[rng.below(others.size)]
    if other == number { continue }

    for (was, now) in [(number, other), (other, number)] {
      expect has_both_forms(told_of(scrappy_edit(was, now, edit rng)), was, now)
    }
  }
}

test "brackets that come to any part of a number, or leave it, are named" {
  run = each(Run.inserted, Run.deleted)
  for number in numbers {
    for way in bracketings(number) {
      told = told_of([
        kept(way.left),
        by_ann(run, "["),
        kept(way.inside),
        by_ann(run, "]"),
        kept(way.right),
      ])
      (was, now) = if run == :inserted { (number, way.written()) } else { (way.written(), number) }
      expect has_both_forms(told, was, now)
      expect told.contains("open bracket") and told.contains("close bracket")
    }
  }
}

test "brackets around all of any number are changes of their own" {
  run = each(Run.inserted, Run.deleted)
  for number in numbers {
    told = narrate([by_ann(run, "["), kept(number), by_ann(run, "]")]).map(said => said.text)
    expect told[1..] == [
      "Before “{number}”, Ann {run.name} “open bracket”.",
      "After “{number}”, Ann {run.name} “close bracket”.",
    ]
  }
}

// What's left of a text by a voice that skips all punctuation.
fn voiced(text: Str) -> List<u8> {
  text.lower_ascii().bytes.filter(b => b.is_letter() or b.is_digit())
}

test "any one mark, anywhere in a sentence, can be heard from a voice that skips marks" {
  (mark, name) = each(
    (",", "comma"),
    (".", "full stop"),
    ("-", "hyphen"),
    ("’", "apostrophe"),
    (" ", "blank space"),
    ("(", "open parenthesis"),
    ("$", "dollar sign"),
    ("\n", "paragraph break"),
  )
  run = each(Run.inserted, Run.deleted)
  text = "The Buyer pays $1,500 (or two hundred) under 12(b). It is due."
  for at in 0..=text.size {
    told = narrate([kept(text[..at]), by_ann(run, mark), kept(text[at..])])
    expect told.any(said => voiced(said.text).contains(voiced(name)))
  }
}
