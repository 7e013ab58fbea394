// Records which old numbers answer which new ones in a sentence. Every note that pairs two forms
// goes through here, so that no number is said to have become two.

import ./pairing { Pair }
import ./redline { Span }
import ./wording { Wording }

// `was` and `now` give the pair that each number is in, by its place among its version's terms.
pub type Matches {
  was: Map<Size, Pair> = Map(),
  now: Map<Size, Pair> = Map(),
  pub readonly noted: Set<Pair> = Set(),
}

pub fn Matches.new() -> Matches { Matches {} }

// Says whether a pair has all of each earlier one that it shares a number with.
pub fn Matches.agrees_with(self, pair: Pair) -> Bool {
  @sharing_a_number(pair).all(earlier => pair.contains(earlier))
}

// Matches a pair that needs no note.
pub fn Matches.add(edit self, before: Wording, after: Wording, pair: Pair) {
  if @sharing_a_number(pair).is_empty() { @assign(before, after, pair) }
}

// Gives a pair a note, unless that would contradict another. It takes the place of any within it.
pub fn Matches.note(edit self, before: Wording, after: Wording, pair: Pair) {
  rivals = @sharing_a_number(pair).filter(earlier => @noted.has(earlier))
  if not rivals.all(rival => pair.contains(rival)) { return }

  for rival in rivals { @noted.swap_remove(rival) }
  @noted.add(pair)
  @assign(before, after, pair)
}

// Returns the numbers in a span of the redline that have only this version's form.
pub fn Matches.lone_numbers(self, wording: Wording, span: Span) -> List<Span> {
  wording.numbers_in(span).filter(number => {
    not if wording.version == :before { @was.has(number.start) } else { @now.has(number.start) }
  })
}

fn Matches.assign(edit self, before: Wording, after: Wording, pair: Pair) {
  for at in pair.was.start..pair.was.end {
    if before.terms[at].is_number { @was[at] = pair }
  }

  for at in pair.now.start..pair.now.end {
    if after.terms[at].is_number { @now[at] = pair }
  }
}

fn Matches.sharing_a_number(self, pair: Pair) -> List<Pair> {
  var found = List<Pair>()
  for at in pair.was.start..pair.was.end {
    if @was.get(at) is some(earlier) { found.push(earlier) }
  }

  for at in pair.now.start..pair.now.end {
    if @now.get(at) is some(earlier) { found.push(earlier) }
  }

  found
}
