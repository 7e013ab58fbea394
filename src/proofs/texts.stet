// Facts about one text being a part of another.

pub proof fn contains_middle(ahead: [u8], middle: [u8], behind: [u8]) {
  claim (ahead + middle + behind).contains(middle)
}

pub proof fn join_contains_each(parts: [Text], separator: Str) {
  claim every part in parts { parts.join(separator).contains(part) }
}
