// Finds the parts of a change that a voice would hide, such as "buyer" becoming "Buyer".

import ./brackets { without_lone_brackets }
import ./figures { have_same_signs }
import ./pairing { Pair }
import ./pronounce { proofread, sound_the_same }
import ./redline { Cell, Span }
import ./wording { Wording }

// Both forms are as a proofreader would say them.
pub data Soundalike { was: Text, now: Text }

pub fn Soundalike.new(was: [Char], now: [Char]) -> Soundalike {
  Soundalike { was: proofread(was), now: proofread(now) }
}

// `noted` has the pairs that `find_matches` noted in the sentence, in the order of their new forms.
pub fn find_soundalikes(
  cells: [Cell],
  before: Wording,
  after: Wording,
  change: Span,
  noted: [Pair],
) -> List<Soundalike> {
  core = Core.new(before, after, change)

  // A change of nothing but spaces is dictated with their names.
  if core.terms.was.size() == 0
      and core.terms.now.size() == 0
      and before.dictate(change) == after.dictate(change) {
    return []
  }

  first = noted.partition_point(pair => pair.now.start < core.all.now.start)
  end = noted.partition_point(pair => pair.now.start < core.all.now.end)
  var pairs = without_lone_brackets(cells, before, after, change, noted[first..end])
  var found = Set<Soundalike>()
  if core.soundalike is some(alike) {
    found.add(alike)
    pairs.retain(pair => not core.terms.now.contains(pair.now))
  }

  for pair in pairs {
    found.add(Soundalike.new(before.phrase_at(pair.was), after.phrase_at(pair.now)))
  }

  found.keys()
}

// `terms` has `all` of a change's, less those that both forms begin or end with, which needn't be
// heard again. `soundalike` is one note for those that are left if one will do, as when "nil"
// becomes "-5".
pub data Core { all: Pair, terms: Pair, soundalike: Soundalike? }

pub fn Core.new(before: Wording, after: Wording, change: Span) -> Core {
  all = Pair { was: before.term_range(change), now: after.term_range(change) }
  var was = all.was, now = all.now
  while was.size() > 0
      and now.size() > 0
      and before.phrase([before.terms[was.start]]) == after.phrase([after.terms[now.start]]) {
    was.start += 1
    now.start += 1
  }

  while was.size() > 0
      and now.size() > 0
      and before.phrase([before.terms[was.end - 1]]) == after.phrase([after.terms[now.end - 1]]) {
    was.end -= 1
    now.end -= 1
  }

  terms = Pair { was, now }
  Core { all, terms, soundalike: as_one_soundalike(before, after, change, terms) }
}

fn as_one_soundalike(before: Wording, after: Wording, change: Span, core: Pair) -> Soundalike? {
  was = before.terms[core.was.start..core.was.end]
  now = after.terms[core.now.start..core.now.end]
  if was.is_empty() or now.is_empty() { return none }

  old_phrase = before.phrase_with_marks(was, change)
  new_phrase = after.phrase_with_marks(now, change)
  may_change_sign = was.size == 1
    and now.size == 1
    and now[0].is_number
    and not have_same_signs(old_phrase, new_phrase)
  if not may_change_sign and not sound_the_same(old_phrase, new_phrase) { return none }
  Soundalike.new(old_phrase, new_phrase)
}
