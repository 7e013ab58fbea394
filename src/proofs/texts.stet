// Facts about one text being a part of another.

pub proof fn contains_middle(ahead: [u8], middle: [u8], behind: [u8]) {
  claim (ahead + middle + behind).contains(middle)

  prove appears_at(ahead + middle + behind, middle, ahead.size)
}

pub proof fn contains_inner(outer: [u8], middle: [u8]) {
  claim every inner: Text {
    if outer.contains(middle) and middle.contains(inner) { outer.contains(inner) }
  } by {
    contains_is_transitive(outer, middle, inner)
  }
}

proof fn contains_is_transitive(outer: [u8], middle: [u8], inner: [u8]) {
  claim if outer.contains(middle) and middle.contains(inner) { outer.contains(inner) }

  prove every first in 0..=outer.size {
    every second in 0..=middle.size {
      if appears_at(outer, middle, first) and appears_at(middle, inner, second) {
        appears_at(outer, inner, first + second)
      }
    }
  }
}

pub proof fn join_contains_each(parts: [Text], separator: Str) {
  claim every part in parts { parts.join(separator).contains(part) }
}
