import ./markup { by }

// Says what a character is in each of the rounds from 0 to 4.
fn life_of(tracking: Tracking) -> Text {
  List.filled_by(5, round => word_for(tracking.mark_in(round))).join(" ")
}

fn word_for(mark: Mark?) -> Text {
  match mark else return "absent" {
    :kept => "kept"
    :inserted(author) => "+{author}"
    :deleted(author) => "-{author}"
  }
}

test "an edit is accepted in later rounds, and hasn't happened in earlier ones" {
  expect life_of(Tracking {}) == "kept kept kept kept kept"
  expect life_of(Tracking { insertion: by("Ann", 2) }) == "absent absent +Ann kept kept"
  expect life_of(Tracking { deletion: by("Ann", 2) }) == "kept kept -Ann absent absent"
  expect life_of(Tracking { insertion: by("Cyd", 0) }) == "+Cyd kept kept kept kept"
}

test "text that came and went is an edit in two rounds, and is kept between them" {
  expect life_of(Tracking { insertion: by("Ann", 1), deletion: by("Bob", 3) })
    == "absent +Ann kept -Bob absent"
}
