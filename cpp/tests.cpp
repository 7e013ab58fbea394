// Tests the built library through spoken.hpp.
#include "spoken.hpp"

#include <algorithm>
#include <atomic>
#include <cstdlib>
#include <iostream>
#include <thread>

#define EXPECT(condition)                                                       \
  do {                                                                          \
    if (!(condition)) {                                                         \
      std::cerr << __FILE__ << ':' << __LINE__ << ": failed: " #condition "\n"; \
      std::exit(1);                                                             \
    }                                                                           \
  } while (false)

using spoken::Cue;
using spoken::Narrator;
using spoken::Status;

static std::vector<Cue> listen(Narrator& narrator) {
  std::vector<Cue> heard;
  while (auto cue = narrator.next()) {
    EXPECT(narrator.done(cue->ticket));
    heard.push_back(*cue);
  }
  return heard;
}

static void push_price_change(Narrator& narrator) {
  narrator.kept("Pay €1");
  narrator.inserted("Zoë", "5");
  narrator.kept(",00");
  narrator.deleted("Bob", "0");
  narrator.inserted("Bob", "9");
  narrator.kept(".\n");
}

static void a_cue_arrives_with_all_its_fields() {
  Narrator narrator;
  push_price_change(narrator);
  auto heard = listen(narrator);
  EXPECT(heard.size() == 2);
  EXPECT(heard[0].text == "1 change. The sentence now reads: Pay €15,009.");
  EXPECT(heard[1].text ==
         "After “Pay”, Zoë and Bob changed “€1,000” to “€15,009”. Within that, "
         "Zoë inserted “5”, Bob deleted “0” and Bob inserted “9”.");
  EXPECT(heard[0].kind == spoken::Kind::context && heard[1].kind == spoken::Kind::change);
  EXPECT((heard[1].authors == std::vector<std::string>{"Zoë", "Bob"}));
  EXPECT(heard[1].sentence == 1 && heard[1].start == 4 && heard[1].end == 14);
  EXPECT(heard[1].round == 0);
}

static void a_canceled_voice_that_reports_back_skips_nothing() {
  Narrator narrator;
  push_price_change(narrator);
  Cue first = narrator.next().value();
  narrator.pause();
  EXPECT(!narrator.done(first.ticket));
  EXPECT(narrator.status() == Status::paused && !narrator.next());
  narrator.resume();
  EXPECT(listen(narrator).at(0).text == first.text);
  EXPECT(narrator.replay(spoken::Rewind::sentence));
  EXPECT(listen(narrator).size() == 2);
}

static void bad_and_empty_runs_leave_no_trace() {
  Narrator narrator;
  try {
    narrator.inserted("Ann", "caf\xe9");
    EXPECT(false);
  } catch (const std::invalid_argument& error) {
    EXPECT(std::string(error.what()) == "the text isn't UTF-8");
  }
  narrator.deleted({}, {});
  narrator.finish();
  EXPECT(narrator.status() == Status::caught_up);
}

template <typename Push>
static std::string refusal_of(Push push) {
  try {
    push();
  } catch (const std::invalid_argument& error) {
    return error.what();
  }
  return "";
}

static void a_negotiation_is_heard_round_by_round_without_its_refused_runs() {
  Narrator narrator;
  narrator.kept("Pay within ");
  for (std::int64_t round : {0LL, 100LL, (1LL << 32) + 1}) {
    const std::string reason = "a round isn't from 1 to 99";
    EXPECT(refusal_of([&] { narrator.inserted_in(round, "Ann", "x"); }) == reason);
    EXPECT(refusal_of([&] { narrator.deleted_in(round, "Ann", "x"); }) == reason);
  }
  for (int round : {2, 3}) {
    EXPECT(refusal_of([&] { narrator.inserted_then_deleted(round, "Ann", 2, "Bob", "x"); }) ==
           "the deletion isn't later than the insertion");
  }
  EXPECT(refusal_of([&] { narrator.inserted_then_deleted(1, "\xff", 2, "Bob", "x"); }) ==
         "the insertion's author isn't UTF-8");
  EXPECT(refusal_of([&] { narrator.inserted_then_deleted(1, "Ann", 2, "\xff", "x"); }) ==
         "the deletion's author isn't UTF-8");
  EXPECT(refusal_of([&] { narrator.deleted_in(1, "\xff", "x"); }) == "the author isn't UTF-8");

  narrator.deleted_in(1, "Ann", "30");
  narrator.inserted_then_deleted(1, "Ann", 2, "Bob", "60");
  narrator.inserted_in(2, "Bob", "45");
  narrator.kept(" days.");
  narrator.finish();

  auto heard = listen(narrator);
  EXPECT(heard.size() == 3);
  EXPECT(heard[0].text == "Round 2. 1 change. The sentence now reads: Pay within 45 days.");
  EXPECT(heard[1].text == "After “Pay within”, Bob changed “60” to “45”.");
  EXPECT(heard[2].text == "Earlier, in round 1. After “Pay within”, Ann changed “30” to “60”.");
  EXPECT(heard[1].round == 2 && heard[1].start == 13 && heard[1].end == 17);
  EXPECT(heard[2].round == 1 && heard[2].start == 11 && heard[2].end == 15);
}

static void only_a_narrator_that_was_asked_says_first_names() {
  Narrator first(spoken::Names::first), full(spoken::Names::full), unasked = {};
  for (Narrator* narrator : {&first, &full, &unasked}) {
    narrator->inserted("Stone, Bob T.", "Buyer pays.");
    narrator->kept("\n");
    Cue cue = listen(*narrator).at(0);
    std::string name = narrator == &first ? "Bob" : "Stone, Bob T.";
    EXPECT(cue.text == name + " inserted a sentence: Buyer pays.");
    EXPECT(cue.authors == std::vector<std::string>{"Stone, Bob T."});
  }
}

static void a_call_that_stops_loses_only_its_own_narrator() {
  Narrator broken, other;
  push_price_change(broken);
  push_price_change(other);
  for (auto rewind : {spoken::Rewind{99}, spoken::Rewind::sentence}) {
    try {
      broken.replay(rewind);
      EXPECT(false);
    } catch (const std::runtime_error&) {
    }
  }
  EXPECT(listen(other).size() == 2);
}

static void a_lost_narrator_says_so_on_another_thread() {
  Narrator narrator;
  try {
    narrator.replay(spoken::Rewind{99});
  } catch (const std::runtime_error&) {
  }
  std::thread([&] {
    try {
      narrator.pause();
      EXPECT(false);
    } catch (const std::runtime_error& error) {
      EXPECT(std::string(error.what()) == "this narrator was lost in an earlier call");
    }
  }).join();
}

static void the_document_the_voice_and_the_keys_can_each_have_a_thread() {
  constexpr int sentences = 2000;
  Narrator narrator;
  std::atomic<bool> is_pushed = false;
  std::thread document([&] {
    for (int i = 0; i < sentences; i++) {
      narrator.inserted("Ann", "Pay now.");
      narrator.kept("\n");
    }
    is_pushed = true;
  });
  std::thread keys([&] {
    while (!is_pushed) {
      narrator.pause();
      narrator.replay();
      narrator.resume();
      std::this_thread::yield();
    }
  });

  for (std::int64_t furthest = 0; furthest < sentences;) {
    auto cue = narrator.next();
    if (!cue || !narrator.done(cue->ticket)) continue;
    EXPECT(cue->sentence <= furthest + 1);
    furthest = std::max(furthest, cue->sentence);
  }
  document.join();
  keys.join();
}

int main() {
  a_cue_arrives_with_all_its_fields();
  a_canceled_voice_that_reports_back_skips_nothing();
  bad_and_empty_runs_leave_no_trace();
  a_negotiation_is_heard_round_by_round_without_its_refused_runs();
  only_a_narrator_that_was_asked_says_first_names();
  a_call_that_stops_loses_only_its_own_narrator();
  a_lost_narrator_says_so_on_another_thread();
  the_document_the_voice_and_the_keys_can_each_have_a_thread();
}
