// Pushes runs through a Narrator, and collects all that it says.

import ../spoken { Narrator, Run }
import ../src/queue { Utterance }

pub data Piece { run: Run, author: Text, text: Text }

pub fn kept(text: Str) -> Piece { Piece { run: :kept, author: "", text } }

pub fn narrate(pieces: [Piece]) -> List<Utterance> {
  var narrator = Narrator.new(), heard = List<Utterance>()
  for piece in pieces { narrator.push(piece.run, piece.author, piece.text) }
  narrator.finish()
  while narrator.next() is some(cue) {
    _ = narrator.done(cue.ticket)
    heard.push(cue.utterance)
  }

  heard
}

// Takes a redline as in `$[{-Ann:5}{+Bob:6}]`, where square brackets are ordinary text.
pub fn heard_of(redline: Str) -> List<Text> {
  var pieces = List<Piece>()
  for part in redline.split('}') {
    (plain, tracked) = part.cut('{')
    pieces.push(kept(plain))

    (label, text) = (tracked else continue).cut(':')
    run: Run = if label.starts_with("+") { :inserted } else { :deleted }
    pieces.push(Piece { run, author: label[1..], text: text else panic("an edit needs a colon") })
  }

  narrate(pieces).map(said => said.text)
}

// What's left of a text by a voice that skips all punctuation.
pub fn voiced(text: Str) -> List<u8> {
  text.lower_ascii().bytes.filter(b => b.is_letter() or b.is_digit())
}

// Puts a number's pieces in a sentence, and returns what's said of its changes.
pub fn told_of(number: [Piece]) -> Text {
  pieces = [kept("It is ")] + number + [kept(". Done.")]
  narrate(pieces).filter(said => said.kind == :change).map(said => said.text).join(" ")
}

pub fn has_both_forms(told: Str, was: Str, now: Str) -> Bool {
  told.contains("changed “{was}” to “{now}”")
    or (told.contains("deleted “{was}”.") and told.contains("inserted “{now}”."))
}
