// Checks which old numbers are said to have become which new ones, in text that was typed again.

import random
import ./listener { all_said, heard_of }

test "a number isn't said to have become one that was only inserted beside it" {
  first = `The {-Ann:rate is -1%}{+Ann:cap is 5% and the rate is 1%}.`
  second = `Pay {-Ann:$500}{+Ann:under clause (2) the sum of $600}.`
  expect heard_of("{first} {second}") == [
    "1 change. The sentence now reads: The cap is 5% and the rate is 1%.",
    "After “The”, Ann changed “rate is -1%” to “cap is 5% and the rate is 1%”. "
      + "Note that “hyphen 1 percent sign” is now “1 percent sign”.",
    "1 change. The sentence now reads: Pay under clause (2) the sum of $600.",
    "After “Pay”, Ann changed “$500” to “under clause (2) the sum of $600”.",
  ]
}

data Number { sign: Text, figure: Int }

fn Number.written(self) -> Text { "{@sign}{@figure}" }

fn Number.spelled(self) -> Text {
  match @sign {
    "-" => "hyphen {@figure}"
    "+" => "plus sign {@figure}"
    else => "{@figure}"
  }
}

// No two are written the same, but they may sound the same.
fn drawn_numbers(edit rng: random.Rng) -> List<Number> {
  var all = ["", "-", "+"].flat_map(sign => [1, 2, 3].map(figure => Number { sign, figure }))
  rng.shuffle(edit all)
  copy all[..1 + rng.below(3)]
}

fn phrase_of(numbers: [Number], edit rng: random.Rng) -> Text {
  words = ["cap", "rate", "fee"]
  numbers.map(number => "{words[rng.below(3)]} {number.written()} {words[rng.below(3)]}").join(" ")
}

// Returns each old number with a new one that it's said to have become.
fn told_pairs(said: Str, was: [Number], now: [Number]) -> List<(Number, Number)> {
  was.flat_map(from => {
    now
      .filter(to => said.contains("“{from.spelled()}” is now “{to.spelled()}”"))
      .map(to => (from, to))
  })
}

test "retyped numbers are matched by order if there are as many, and otherwise just by sound" {
  retyping = each(
    `{-Ann:OLD}{+Ann:NEW}`,
    `{-Ann:OLD}{+Bob:NEW}`,
    `{+Bob:NEW}{-Ann:OLD}`,
    `{-Ann:OLD} {+Ann:NEW}`,
  )
  var rng = random.new(1)
  for _ in 0..600 {
    was = drawn_numbers(edit rng)
    now = drawn_numbers(edit rng)
    edits =
      retyping.replace("OLD", phrase_of(was, edit rng)).replace("NEW", phrase_of(now, edit rng))
    said = all_said("See {edits}.")
    pairs = told_pairs(said, was, now)
    expect Set.of(pairs.map(pair => pair.0)).size == pairs.size
    expect Set.of(pairs.map(pair => pair.1)).size == pairs.size

    if was.size == now.size {
      for at, from in was {
        expect from.sign == now[at].sign or pairs.has((from, now[at]))
      }

      expect not said.contains("is written")
      continue
    }

    expect pairs.all(pair => pair.0.figure == pair.1.figure)
    for (own, other) in [(was, now), (now, was)] {
      for number in own.filter(number => number.sign != "" and not other.has(number)) {
        is_paired = pairs.any(pair => pair.0 == number or pair.1 == number)
        expect said.contains("“{number.written()}” is written") == not is_paired
      }
    }
  }
}

test "no number is said to have become two, however the edits around it were tracked" {
  var rng = random.new(1), noted = 0
  for _ in 0..4000 {
    var was = drawn_numbers(edit rng), now = drawn_numbers(edit rng), redline = "See "
    for piece in 0..was.size + now.size {
      is_old = now.is_empty() or (not was.is_empty() and rng.below(2) == 0)
      number = (if is_old { was.pop() } else { now.pop() }) else panic("one is left")
      label = (if is_old { "-" } else { "+" }) + ["Ann", "Ann", "Bob"][rng.below(3)]
      if piece > 0 and rng.below(3) == 0 { redline.add(" ") }
      redline.add(
        "\{{label}:{["", "at "][rng.below(2)]}{number.written()} {["or ", "a "][rng.below(2)]}}"
      )
    }

    notes = heard_of(redline).flat_map(said => said.split_text(" Note that ").map(note => "{note}"))
    old_forms = notes.filter(note => note.contains("” is now “")).map(note => note.cut_text("”").0)
    expect Set.of(old_forms.map(form => "{form}")).size == old_forms.size
    noted += old_forms.size
  }

  expect noted > 1000
}
