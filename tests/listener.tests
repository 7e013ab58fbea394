// Pushes runs through a Narrator, and collects all that it says.

import ../spoken { Narrator }
import ../src/markup { Piece, kept, pieces_of }
import ../src/queue { Utterance }

// Pushes each run by whichever call a reader would use for it.
pub fn push_all(edit narrator: Narrator, pieces: [Piece]) {
  for Piece { run, author, text, round, struck } in pieces {
    if struck is some(later) {
      narrator.push_inserted_then_deleted(round, author, later.round, later.author.value, text)
    } else if round > 0 {
      narrator.push_in_round(run, round, author, text)
    } else {
      narrator.push(run, author, text)
    }
  }
}

pub fn listen(edit narrator: Narrator) -> List<Utterance> {
  var heard = List<Utterance>()
  while narrator.next() is some(cue) {
    _ = narrator.done(cue.ticket)
    heard.push(cue.utterance)
  }

  heard
}

pub fn narrate(pieces: [Piece], take narrator: Narrator = Narrator.new()) -> List<Utterance> {
  push_all(edit narrator, pieces)
  narrator.finish()
  listen(edit narrator)
}

pub fn texts(heard: [Utterance]) -> List<Text> { heard.map(said => said.text) }

pub fn heard_of(markup: Str) -> List<Text> { texts(narrate(pieces_of(markup))) }

pub fn transcript(pieces: [Piece]) -> Text { texts(narrate(pieces)).join(" ") }

pub fn all_said(markup: Str) -> Text { transcript(pieces_of(markup)) }

// What's left of a text by a voice that skips all punctuation.
pub fn voiced(text: Str) -> List<u8> {
  text.lower_ascii().bytes.filter(b => b.is_letter() or b.is_digit())
}

// Puts a number's pieces in a sentence, and returns what's said of its changes.
pub fn told_of(number: [Piece]) -> Text {
  pieces = [kept("It is ")] + number + [kept(". Done.")]
  narrate(pieces).filter(said => said.kind == :change).map(said => said.text).join(" ")
}

pub fn has_both_forms(told: Str, was: Str, now: Str) -> Bool {
  told.contains("changed “{was}” to “{now}”")
    or (told.contains("deleted “{was}”.") and told.contains("inserted “{now}”."))
}
