// Finds the parts of a change that a voice would hide, such as "buyer" becoming "Buyer".

import ./figures { have_same_signs, is_bracket }
import ./matches { Matches }
import ./pairing { Pair, numbers_by_order, numbers_by_sound, respelled_phrases, respelled_plurals }
import ./pronounce { proofread, sound_key }
import ./redline { Cell, Span, Version, reading }
import ./wording { Wording }

// Both forms are as a proofreader would say them.
pub data Soundalike { was: Text, now: Text }

pub fn Soundalike.new(was: [Char], now: [Char]) -> Soundalike {
  Soundalike { was: proofread(was), now: proofread(now) }
}

// `noted` has the pairs that `find_matches` noted in the sentence, in the order of their new forms.
pub fn find_soundalikes(
  cells: [Cell],
  before: Wording,
  after: Wording,
  change: Span,
  noted: [Pair],
) -> List<Soundalike> {
  all = Pair { was: before.term_range(change), now: after.term_range(change) }
  core = without_shared_ends(before, after, all)

  // A change of nothing but spaces is dictated with their names.
  if core.was.size() == 0
      and core.now.size() == 0
      and before.dictate(change) == after.dictate(change) {
    return []
  }

  first = noted.partition_point(pair => pair.now.start < all.now.start)
  end = noted.partition_point(pair => pair.now.start < all.now.end)
  var pairs = copy noted[first..end], found = Set<Soundalike>()
  if not pairs.is_empty() {
    span = if before.lacks(cells, change) { with_counterpart(cells, change) } else { change }
    net_gain = brackets_gained(before.chars_in(span), after.chars_in(span))
    pairs.retain(pair => not has_only_lone_brackets(before, after, pair, net_gain))
  }

  if as_one_soundalike(before, after, change, core) is some(alike) {
    found.add(alike)
    pairs.retain(pair => pair.now.start < core.now.start or core.now.end < pair.now.end)
  }

  for pair in pairs {
    found.add(Soundalike.new(before.phrase_at(pair.was), after.phrase_at(pair.now)))
  }

  found.keys()
}

// The tracking says which text took which one's place, where a change alone can't: it may join
// several replacements, or be only one person's half of one.
pub fn find_matches(cells: [Cell], before: Wording, after: Wording, changes: [Span]) -> Matches {
  var matches = Matches.new()
  pieces = changes.flat_map(change => edited_pieces(cells, before, after, change))
  for pair in changes.filter_map(change => terms_noted_as_one(before, after, change))
      + pieces.filter_map(piece => masked_pair(cells, before, after, piece)) {
    matches.note(before, after, pair)
  }

  spans = changes + find_replacements(cells, pieces).filter(span => not has_span(changes, span))

  // Text that sounds as it did leaves no doubt, so it decides first. Then the narrowest span does.
  ranked = spans.map(span => (not is_same_phrase(before, after, span), span))
  for (may_differ, span) in ranked.sorted_by(((may_differ, span)) => (may_differ, span.size())) {
    match_within(edit matches, before, after, span, tries_order: may_differ)
  }

  matches
}

// Says whether a span has more than one term, and sounds the same in both versions.
fn is_same_phrase(before: Wording, after: Wording, span: Span) -> Bool {
  max(before.terms_in(span).size, after.terms_in(span).size) > 1
    and sound_key(before.chars_in(span)) == sound_key(after.chars_in(span))
}

// Matches a span's numbers, and notes the phrases that only a proofreader could tell apart.
fn match_within(
  edit matches: Matches,
  before: Wording,
  after: Wording,
  span: Span,
  tries_order: Bool,
) {
  respelled = (
    respelled_phrases(before, after, span) + respelled_plurals(before, after, span)
  ).filter(pair => matches.agrees_with(pair))

  ordered = numbers_by_order(before, after, span)
  if tries_order and ordered.all(pair => matches.agrees_with(pair)) {
    for pair in ordered { match_numbers(edit matches, before, after, pair) }
  }

  for pair in respelled { matches.note(before, after, pair) }

  was = matches.lone_numbers(before, span)
  now = matches.lone_numbers(after, span)
  for pair in numbers_by_sound(before, after, was, now) {
    match_numbers(edit matches, before, after, pair)
  }
}

// A number needs a note if it sounds as it did, or if its signs or square brackets changed.
fn match_numbers(edit matches: Matches, before: Wording, after: Wording, pair: Pair) {
  was = before.phrase_at(pair.was)
  now = after.phrase_at(pair.now)
  if not have_same_signs(was, now)
      or brackets_gained(was, now) != 0
      or (was != now and sound_key(was) == sound_key(now)) {
    matches.note(before, after, pair)
  } else {
    matches.add(before, after, pair)
  }
}

// Finds a word or a number with one edit that can be heard and another that can't.
fn masked_pair(cells: [Cell], before: Wording, after: Wording, piece: Span) -> Pair? {
  pair = Pair { was: before.term_range(piece), now: after.term_range(piece) }
  if pair.was.size() == 0 or pair.now.size() == 0 { return none }

  whole = cells[piece.start..piece.end]
  if whole.chunks_by(cell => cell.is_edit()).any(is_silent) and not is_silent(whole) {
    pair
  } else {
    none
  }
}

fn is_silent(cells: [Cell]) -> Bool {
  was = reading(cells, :before)
  now = reading(cells, :after)
  was != now and sound_key(was) == sound_key(now)
}

fn has_span(sorted: [Span], span: Span) -> Bool {
  sorted.get(sorted.partition_point(other => other.start < span.start)) == span
}

// Returns each stretch of edits that touch, and within it each term that was edited in place, and
// the retyped text between such terms.
fn find_replacements(cells: [Cell], pieces: [Span]) -> List<Span> {
  stretches = join_touching(pieces, _ => true)
  join_retyped(cells, pieces).filter(part => not has_span(stretches, part)) + stretches
}

fn join_retyped(cells: [Cell], pieces: [Span]) -> List<Span> {
  join_touching(pieces, piece => cells[piece.start..piece.end].all(cell => cell.is_edit()))
}

fn join_touching(pieces: [Span], may_join: fn(Span) -> Bool) -> List<Span> {
  var joined = List<Span>()
  for at, piece in pieces {
    if pieces.get(at - 1) is some(last)
        and last.end == piece.start
        and may_join(last)
        and may_join(piece) {
      joined[joined.size - 1].end = piece.end
    } else {
      joined.push(piece)
    }
  }

  joined
}

// Cuts a change wherever that leaves its terms whole, and returns the pieces that have an edit.
fn edited_pieces(cells: [Cell], before: Wording, after: Wording, change: Span) -> List<Span> {
  var pieces = List<Span>(), start = change.start
  for end in change.start + 1..=change.end {
    if before.is_inside_term(end) or after.is_inside_term(end) { continue }
    if cells[start..end].any(cell => cell.is_edit()) { pieces.push(Span { start, end }) }
    start = end
  }

  pieces
}

// Says whether the note from `lone_brackets` has all that's silent about a number. It doesn't if
// other brackets in the change cancel out this number's.
fn has_only_lone_brackets(before: Wording, after: Wording, pair: Pair, net_gain: Int) -> Bool {
  was = before.phrase_at(pair.was)
  now = after.phrase_at(pair.now)
  are_numbers = before.terms[pair.was.start].is_number and after.terms[pair.now.start].is_number
  if not are_numbers or brackets_gained(was, now).sign() * net_gain <= 0 { return false }

  old_bare = was.filter(char => not is_bracket(char))
  new_bare = now.filter(char => not is_bracket(char))
  old_bare == new_bare or (have_same_signs(was, now) and sound_key(was) != sound_key(now))
}

// Terms that both forms begin or end with needn't be heard again.
fn without_shared_ends(before: Wording, after: Wording, all: Pair) -> Pair {
  var was = all.was, now = all.now
  while was.size() > 0
      and now.size() > 0
      and before.phrase([before.terms[was.start]]) == after.phrase([after.terms[now.start]]) {
    was.start += 1
    now.start += 1
  }

  while was.size() > 0
      and now.size() > 0
      and before.phrase([before.terms[was.end - 1]]) == after.phrase([after.terms[now.end - 1]]) {
    was.end -= 1
    now.end -= 1
  }

  Pair { was, now }
}

// Returns one note for all of the terms that changed, if one will do.
fn as_one_soundalike(before: Wording, after: Wording, change: Span, core: Pair) -> Soundalike? {
  was = before.terms[core.was.start..core.was.end]
  now = after.terms[core.now.start..core.now.end]
  if was.is_empty() or now.is_empty() { return none }

  old_phrase = before.phrase_with_marks(was, change)
  new_phrase = after.phrase_with_marks(now, change)
  may_change_sign = was.size == 1
    and now.size == 1
    and now[0].is_number
    and not have_same_signs(old_phrase, new_phrase)
  if not may_change_sign and sound_key(old_phrase) != sound_key(new_phrase) { return none }
  Soundalike.new(old_phrase, new_phrase)
}

// Returns the terms that such a note spells out, as when "nil" becomes "-5".
fn terms_noted_as_one(before: Wording, after: Wording, change: Span) -> Pair? {
  all = Pair { was: before.term_range(change), now: after.term_range(change) }
  core = without_shared_ends(before, after, all)
  as_one_soundalike(before, after, change, core).map(_ => core)
}

fn brackets_gained(was: [Char], now: [Char]) -> Int {
  now.count(is_bracket) - was.count(is_bracket)
}

// Returns the square brackets that a change's numbers have in `own` and lack in `other`. If both
// forms sound the same, their soundalike already names those.
pub fn lone_brackets(cells: [Cell], own: Wording, other: Wording, change: Span) -> List<Char> {
  silent = ['[', ']'].filter(bracket => own.has_in_number(change, bracket))
  if silent.is_empty() or sound_key(own.chars_in(change)) == sound_key(other.chars_in(change)) {
    return []
  }

  span = if other.lacks(cells, change) { with_counterpart(cells, change) } else { change }
  if other.lacks(cells, span) { return [] }

  silent.flat_map(bracket => {
    extra = own.chars_in(span).count(char => char == bracket)
      - other.chars_in(span).count(char => char == bracket)
    List.filled(max(extra, 0), bracket)
  })
}

// Widens a deletion to the insertions that touch it, or the reverse. They're separate changes when
// two people made them.
fn with_counterpart(cells: [Cell], change: Span) -> Span {
  version: Version = if cells[change.start].is_in(:after) { :after } else { :before }
  var start = change.start, end = change.end
  while cells.get(start - 1) is some(cell) and not cell.is_in(version) { start -= 1 }
  while cells.get(end) is some(cell) and not cell.is_in(version) { end += 1 }
  Span { start, end }
}
