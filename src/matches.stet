// Works out which old words and numbers answer which new ones in a sentence. The notes that say one
// form is now another are chosen here, so that no number is said to have become two. A note on
// pasted text says no such thing, and isn't.

import ./brackets { brackets_gained }
import ./figures { have_same_signs }
import ./pairing { Pair, numbers_by_order, numbers_by_sound, respelled_phrases, respelled_plurals }
import ./pronounce { differ_silently, sound_the_same }
import ./redline { Cell, Span, reading }
import ./replacements { edited_pieces, find_replacements, has_span }
import ./soundalikes { Core }
import ./wording { Wording }

// `was` and `now` give the pair that each number is in, by its place among its version's terms.
pub type Matches {
  was: Map<Size, Pair> = Map(),
  now: Map<Size, Pair> = Map(),
  pub readonly noted: Set<Pair> = Set(),
}

pub fn find_matches(cells: [Cell], before: Wording, after: Wording, changes: [Span]) -> Matches {
  var matches = Matches {}
  for change in changes {
    core = Core.new(before, after, change)
    if core.soundalike is not none { matches.note(before, after, core.terms) }
  }

  pieces = changes.flat_map(change => edited_pieces(cells, before, after, change))
  for piece in pieces {
    if masked_pair(cells, before, after, piece) is some(pair) { matches.note(before, after, pair) }
  }

  spans = changes + find_replacements(cells, pieces).filter(span => not has_span(changes, span))

  // Text that sounds as it did leaves no doubt, so it decides first. Then the narrowest span does.
  ranked = spans.map(span => (not is_same_phrase(before, after, span), span))
  for (may_differ, span) in ranked.sorted_by(((may_differ, span)) => (may_differ, span.size())) {
    match_within(edit matches, before, after, span, tries_order: may_differ)
  }

  matches
}

// Says whether a span has more than one term, and sounds the same in both versions.
fn is_same_phrase(before: Wording, after: Wording, span: Span) -> Bool {
  max(before.terms_in(span).size, after.terms_in(span).size) > 1
    and sound_the_same(before.chars_in(span), after.chars_in(span))
}

// Matches a span's numbers, and notes the phrases that only a proofreader could tell apart.
fn match_within(
  edit matches: Matches,
  before: Wording,
  after: Wording,
  span: Span,
  tries_order: Bool,
) {
  respelled = (
    respelled_phrases(before, after, span) + respelled_plurals(before, after, span)
  ).filter(pair => matches.agrees_with(pair))

  ordered = numbers_by_order(before, after, span)
  if tries_order and ordered.all(pair => matches.agrees_with(pair)) {
    for pair in ordered { match_numbers(edit matches, before, after, pair) }
  }

  for pair in respelled { matches.note(before, after, pair) }

  was = matches.lone_numbers(before, span)
  now = matches.lone_numbers(after, span)
  for pair in numbers_by_sound(before, after, was, now) {
    match_numbers(edit matches, before, after, pair)
  }
}

// A number needs a note if it sounds as it did, or if its signs or square brackets changed.
fn match_numbers(edit matches: Matches, before: Wording, after: Wording, pair: Pair) {
  was = before.phrase_at(pair.was)
  now = after.phrase_at(pair.now)
  if not have_same_signs(was, now) or brackets_gained(was, now) != 0 or differ_silently(was, now) {
    matches.note(before, after, pair)
  } else {
    matches.add(before, after, pair)
  }
}

// Finds a word or a number with one edit that can be heard and another that can't.
fn masked_pair(cells: [Cell], before: Wording, after: Wording, piece: Span) -> Pair? {
  pair = Pair { was: before.term_range(piece), now: after.term_range(piece) }
  if pair.was.size() == 0 or pair.now.size() == 0 { return none }

  whole = cells[piece.start..piece.end]
  if whole.chunks_by(cell => cell.is_edit()).any(is_silent) and not is_silent(whole) {
    pair
  } else {
    none
  }
}

fn is_silent(cells: [Cell]) -> Bool {
  differ_silently(reading(cells, :before), reading(cells, :after))
}

// Says whether a pair has all of each earlier one that it shares a number with.
fn Matches.agrees_with(self, pair: Pair) -> Bool {
  @sharing_a_number(pair).all(earlier => pair.contains(earlier))
}

// Matches a pair that needs no note.
fn Matches.add(edit self, before: Wording, after: Wording, pair: Pair) {
  if @sharing_a_number(pair).is_empty() { @assign(before, after, pair) }
}

// Gives a pair a note, unless that would contradict another. It takes the place of any within it.
fn Matches.note(edit self, before: Wording, after: Wording, pair: Pair) {
  rivals = @sharing_a_number(pair).filter(earlier => @noted.has(earlier))
  if not rivals.all(rival => pair.contains(rival)) { return }

  for rival in rivals { @noted.swap_remove(rival) }
  @noted.add(pair)
  @assign(before, after, pair)
}

// Returns the numbers in a span of the redline that have only this version's form.
pub fn Matches.lone_numbers(self, wording: Wording, span: Span) -> List<Span> {
  wording.numbers_in(span).filter(number => {
    not if wording.version == :before { @was.has(number.start) } else { @now.has(number.start) }
  })
}

fn Matches.assign(edit self, before: Wording, after: Wording, pair: Pair) {
  for at in pair.was.start..pair.was.end {
    if before.terms[at].is_number { @was[at] = pair }
  }

  for at in pair.now.start..pair.now.end {
    if after.terms[at].is_number { @now[at] = pair }
  }
}

fn Matches.sharing_a_number(self, pair: Pair) -> List<Pair> {
  var found = List<Pair>()
  for at in pair.was.start..pair.was.end {
    if @was.get(at) is some(earlier) { found.push(earlier) }
  }

  for at in pair.now.start..pair.now.end {
    if @now.get(at) is some(earlier) { found.push(earlier) }
  }

  found
}
