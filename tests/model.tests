// Compares negotiations with a slow model. It gives each round's redline to a narrator of its own,
// with no rounds, and then regroups and rewords what they say.

import random
import ../spoken { Narrator, Run }
import ../src/markup { Piece, by, kept }
import ../src/queue { Utterance }
import ../src/redline { Cell, Mark }
import ../src/sentences { Sentence, Splitter }
import ../src/tracking { Round }
import ./drafts { Draft }
import ./listener { has_both_forms, listen, narrate, push_all }
import ./redlines { authors, jumble, numbers, scrappy_edit }

const rounds: List<Round> = [0, 1, 2, 5, 99]

// Spreads a redline's edits over the rounds, or the last few. Some deletions are of new text.
fn negotiation(seed: Int) -> List<Piece> {
  var rng = random.new(seed)
  pieces = match seed % 5 {
    0 => Draft.new(seed).pieces
    1 | 2 => jumble(seed)
    else => clause_scraps(edit rng)
  }

  first = max(rng.below(rounds.size + 2) - 2, 0)
  pieces.map(piece => {
    at = first + rng.below(rounds.size - first)
    match piece.run {
      :kept => piece
      :deleted if at > 1 and rng.below(2) == 0 => Piece {
        run: :inserted,
        author: "Cyd",
        text: piece.text,
        round: rounds[1 + rng.below(at - 1)],
        struck: by(piece.author, rounds[at]),
      }
      else => Piece { ..piece, round: rounds[at] }
    }
  })
}

// Whole sentences that sound alike, and the labels and breaks that come between them.
fn clause_scraps(edit rng: random.Rng) -> List<Piece> {
  scraps = "We pay. |We, pay. |We Pay|Go. Go on. |2. |A1. |.| |\n".split('|').list()
  List.filled_by(rng.below(16), _ => Piece {
    run: Run.all[rng.below(3)],
    author: authors[rng.below(2)],
    text: scraps[rng.below(scraps.size)],
  })
}

// `offsets` says where each of its bytes is in all that was pushed.
data Redline { pieces: List<Piece> = [], offsets: List<Int> = [] }

// A sentence that ended before the first numbered edit was pushed has ended for every round.
fn ended_before_rounds(parts: [Piece]) -> Int {
  first = parts.find_where(part => part.text != "" and part.round > 0)
  ended_in(parts[..(first else parts.size)], 0)
}

// Returns where the sentence that a round has yet to end begins.
fn ended_in(parts: [Piece], round: Int) -> Int {
  var splitter = Splitter.new()
  _ = sentences_of(redline_in(parts, round), edit splitter)
  splitter.held.first()?.offset else parts.sum(part => part.text.size)
}

fn redline_in(parts: [Piece], round: Int) -> Redline {
  start = if round == 0 { 0 } else { ended_before_rounds(parts) }
  var redline = Redline {}, offset = 0
  for part in parts {
    tracking = part.tracking()
    text = part.text
    came = tracking.insertion?.round else -1
    went = tracking.deletion?.round else 100
    if came <= round <= went {
      run: Run = if came == round { :inserted } else if went == round { :deleted } else { :kept }
      made = if came == round { tracking.insertion } else { tracking.deletion }
      skipped = (start - offset).clamp(0, text.size)
      redline.pieces.push(Piece { run, author: made?.author.value else "", text: text[skipped..] })
      for at in skipped..text.size { redline.offsets.push(offset + at) }
    }

    offset += text.size
  }

  redline
}

// Returns the sentences that have ended, and leaves the rest in the splitter.
fn sentences_of(redline: Redline, edit splitter: Splitter) -> List<Sentence> {
  var sentences = List<Sentence>(), at = 0
  for piece in redline.pieces {
    mark: Mark = match piece.run {
      :kept => :kept
      :inserted => :inserted(Frozen.of(piece.author))
      :deleted => :deleted(Frozen.of(piece.author))
    }

    for char in piece.text.chars {
      sentences.append(splitter.push(Cell { char, mark, offset: redline.offsets[at] }))
      at += char.utf8_size()
    }
  }

  sentences
}

data Changed { round: Int, start: Int, end: Int, heard: List<Utterance> }

fn changed_in(parts: [Piece], round: Int) -> List<Changed> {
  redline = redline_in(parts, round)
  heard = narrate(redline.pieces).map(said => Utterance {
    ..said,
    round,
    start: redline.offsets[said.start],
    end: redline.offsets[said.end - 1] + 1,
  })

  var splitter = Splitter.new(), changed = List<Changed>()
  ended = sentences_of(redline, edit splitter)
  for at, cells in (ended + splitter.flush()).filter(cells => cells.any(cell => cell.is_edit())) {
    visible = cells.filter(cell => not cell.char.is_space())
    changed.push(Changed {
      round,
      start: (visible.first() else cells[0]).offset,
      end: (visible.last() else cells[0]).offset + 1,
      heard: heard.filter(said => said.sentence == at + 1),
    })
  }

  changed
}

fn overlaps(history: [Changed], one: Changed) -> Bool {
  history.any(other => one.start < other.end and other.start < one.end)
}

fn histories_of(parts: [Piece]) -> List<List<Changed>> {
  var histories = List<List<Changed>>()
  for changed in rounds.flat_map(round => changed_in(parts, round)) {
    joined = histories.filter(history => overlaps(history, changed)).flat_map(history => history)
    histories.retain(history => not overlaps(history, changed))
    histories.push((joined + [changed]).sorted_by(other => (-other.round, other.start)))
  }

  histories.sorted_by(history => history[0].start)
}

// No generated text has these phrases of its own.
fn as_earlier(heard: [Utterance]) -> List<Utterance> {
  heard.filter(said => not said.text.contains("The sentence now reads")).map(said => Utterance {
    ..said,
    text: said.text.replace("It now reads", "It then read").replace("” is now “", "” became “"),
  })
}

fn told(histories: [List<Changed>]) -> List<Utterance> {
  var all = List<Utterance>()
  for at, history in histories {
    for changed in history {
      var heard = changed.heard, lead = ""
      if history.any(other => other.round > changed.round) {
        heard = as_earlier(heard)
        lead = if changed.round > 0 { "Earlier, in round {changed.round}. " } else { "Earlier. " }
      } else if changed.round > 0 {
        lead = "Round {changed.round}. "
      }

      heard[0].text.insert(0, lead)
      all.append(heard.map(said => Utterance { ..said, sentence: at + 1 }))
    }
  }

  all
}

test "a negotiation is heard as its rounds' own redlines, gathered into histories" {
  var chains = 0, pasted = 0
  for seed in 0..2000 {
    parts = negotiation(seed)
    histories = histories_of(parts)
    heard = narrate(parts)
    expect heard == told(histories)

    chains += histories.count(history => history.chunks_by(one => one.round).size < history.size)
    pasted += heard.count(said => said.round > 1 and said.text.contains("the deleted sentence"))
  }

  // The negotiations have to reach chained overlaps, and notes that span sentences.
  expect chains > 100 and pasted > 10
}

test "it makes no difference how a negotiation is cut into runs" {
  for seed in 0..500 {
    parts = negotiation(seed)
    scraps =
      parts.flat_map(part => part.text.char_list().map(char => Piece { ..part, text: "{char}" }))
    expect narrate(scraps) == narrate(parts)

    cast = cast_for(seed)
    expect narrate(recast(scraps, cast), Narrator.with_first_names())
      == narrate(recast(parts, cast), Narrator.with_first_names())
  }
}

test "a history can be heard as soon as every round has ended it" {
  for seed in 0..300 {
    parts = negotiation(seed).first_items(30)
    histories = histories_of(parts)
    var narrator = Narrator.new(), heard = List<Utterance>()
    for at, part in parts {
      push_all(edit narrator, [part])
      heard.append(listen(edit narrator))

      // Rounds 3 and 6 stand for those with no edits.
      ends = (rounds + [3, 6]).map(round => ended_in(parts[..=at], round))
      end = ends.min() else panic("there are rounds")
      expect heard.starts_with(
        told(histories.filter(history => history.all(one => one.end <= end)))
      )
    }
  }
}

// Has a round turn the text that stands into `now`. Each part is one character.
fn revised(parts: [Piece], now: Str, round: Round, edit rng: random.Rng) -> List<Piece> {
  was = parts.filter(part => part.tracking().deletion is none).map(part => part.text).join("")
  var edited = List<Piece>(), at = 0
  for piece in scrappy_edit(was, now, edit rng) {
    if piece.run == :inserted {
      edited.push(Piece { ..piece, round })
      continue
    }

    while parts[at].tracking().deletion is not none {
      edited.push(parts[at])
      at += 1
    }

    edited.push(match (piece.run, parts[at].run) {
      (:deleted, :kept) => Piece { ..piece, round }
      (:deleted, _) => Piece { ..parts[at], struck: by(piece.author, round) }
      else => parts[at]
    })

    at += 1
  }

  edited + parts[at..]
}

test "each offer is heard whole and in its own round, however the figures were edited" {
  var rng = random.new(1)
  for _ in 0..300 {
    var offers = copy numbers
    rng.shuffle(edit offers)
    var parts = offers[0].char_list().map(char => kept("{char}"))
    for round in 1..=4 { parts = revised(parts, offers[round], round, edit rng) }

    heard = narrate([kept("It is ")] + parts)
    for round in 1..=4 {
      words = heard.filter(said => said.round == round).map(said => said.text).join(" ")
      expect has_both_forms(words, offers[round - 1], offers[round])
    }
  }
}

data Person { pushed: Text, short: Text }

const people: List<Person> = [
  Person { pushed: "Dee Lee", short: "Dee" },
  Person { pushed: "Park, Dee, Jr.", short: "Dee" },
  Person { pushed: "Dee", short: "Dee" },
  Person { pushed: "Dr. Dee Roy", short: "Dr. Dee Roy" },
  Person { pushed: " Eve  Moss ", short: "Eve" },
  Person { pushed: "Stone, Flo T.", short: "Flo" },
]

// Who stands in for each of the generated authors.
type Cast = Map<Text, Person>

fn cast_for(seed: Int) -> Cast {
  var rng = random.new(seed), drawn = copy people
  rng.shuffle(edit drawn)
  Map.of_pairs(List.filled_by(authors.size, at => (authors[at], drawn[at])))
}

fn recast(parts: [Piece], cast: Cast) -> List<Piece> {
  parts.map(part => {
    if part.run == :kept { return part }

    struck = part.struck.map(made => by(cast[made.author.value].pushed, made.round))
    Piece { ..part, author: cast[part.author].pushed, struck }
  })
}

fn has_edited(parts: [Piece], author: Text) -> Bool {
  parts.any(part => {
    part.text != ""
      and part.run != :kept
      and (part.author == author or part.struck?.author.value == author)
  })
}

// Rewords a cue that became ready once `parts` had been pushed. `shortened` has the first names
// that have been said. No generated text has an author's name of its own.
fn with_first_names(
  said: Utterance,
  parts: [Piece],
  cast: Cast,
  edit shortened: Set<Text>,
) -> Utterance {
  var text = said.text
  for author in said.authors {
    Person { pushed, short } = cast[author]
    is_shared = authors.count(other => has_edited(parts, other) and cast[other].short == short) > 1
    if not is_shared and short != pushed { shortened.add(short) }
    name: Text = if not is_shared {
      short
    } else if shortened.has(pushed) {
      "Another {pushed}"
    } else {
      pushed
    }

    text = text.replace(author, name)
  }

  Utterance { ..said, text, authors: said.authors.map(author => cast[author].pushed) }
}

test "first names change nothing but the names, and hold no cue back" {
  var others = 0
  for seed in 0..1000 {
    parts = negotiation(seed)
    cast = cast_for(seed)
    renamed = recast(parts, cast)
    var plain = Narrator.new(), brief = Narrator.with_first_names(), shortened = Set<Text>()
    for at in 0..=parts.size {
      if at < parts.size {
        push_all(edit plain, [parts[at]])
        push_all(edit brief, [renamed[at]])
      } else {
        plain.finish()
        brief.finish()
      }

      heard = listen(edit brief)
      expect heard == listen(edit plain)
        .map(said => with_first_names(said, parts.first_items(at + 1), cast, edit shortened))
      others += heard.count(said => said.text.contains("Another Dee"))
    }
  }

  // The negotiations have to reach a namesake who comes after a first name was said.
  expect others > 10
}
