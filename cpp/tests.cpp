// Tests the built library through spoken.hpp.
#include "spoken.hpp"

#include <algorithm>
#include <atomic>
#include <cstdlib>
#include <iostream>
#include <thread>

#define EXPECT(condition)                                                       \
  do {                                                                          \
    if (!(condition)) {                                                         \
      std::cerr << __FILE__ << ':' << __LINE__ << ": failed: " #condition "\n"; \
      std::exit(1);                                                             \
    }                                                                           \
  } while (false)

using spoken::Cue;
using spoken::Narrator;
using spoken::Status;

static std::vector<Cue> listen(Narrator& narrator) {
  std::vector<Cue> heard;
  while (auto cue = narrator.next()) {
    EXPECT(narrator.done(cue->ticket));
    heard.push_back(*cue);
  }
  return heard;
}

static void push_price_change(Narrator& narrator) {
  narrator.kept("Pay €1");
  narrator.inserted("Zoë", "5");
  narrator.kept(",00");
  narrator.deleted("Bob", "0");
  narrator.inserted("Bob", "9");
  narrator.kept(".\n");
}

static void a_cue_arrives_with_all_its_fields() {
  Narrator narrator;
  push_price_change(narrator);
  auto heard = listen(narrator);
  EXPECT(heard.size() == 2);
  EXPECT(heard[0].text == "1 change. The sentence now reads: Pay €15,009.");
  EXPECT(heard[1].text ==
         "After “Pay”, Zoë and Bob changed “€1,000” to “€15,009”. Within that, "
         "Zoë inserted “5”, Bob deleted “0” and Bob inserted “9”.");
  EXPECT(heard[0].kind == spoken::Kind::context && heard[1].kind == spoken::Kind::change);
  EXPECT((heard[1].authors == std::vector<std::string>{"Zoë", "Bob"}));
  EXPECT(heard[1].sentence == 1 && heard[1].start == 4 && heard[1].end == 14);
}

static void a_canceled_voice_that_reports_back_skips_nothing() {
  Narrator narrator;
  push_price_change(narrator);
  Cue first = narrator.next().value();
  narrator.pause();
  EXPECT(!narrator.done(first.ticket));
  EXPECT(narrator.status() == Status::paused && !narrator.next());
  narrator.resume();
  EXPECT(listen(narrator).at(0).text == first.text);
  EXPECT(narrator.replay(spoken::Rewind::sentence));
  EXPECT(listen(narrator).size() == 2);
}

static void bad_and_empty_runs_leave_no_trace() {
  Narrator narrator;
  try {
    narrator.inserted("Ann", "caf\xe9");
    EXPECT(false);
  } catch (const std::invalid_argument& error) {
    EXPECT(std::string(error.what()) == "the text isn't UTF-8");
  }
  narrator.deleted({}, {});
  narrator.finish();
  EXPECT(narrator.status() == Status::caught_up);
}

static void a_call_that_stops_loses_only_its_own_narrator() {
  Narrator broken, other;
  push_price_change(broken);
  push_price_change(other);
  for (auto rewind : {spoken::Rewind{99}, spoken::Rewind::sentence}) {
    try {
      broken.replay(rewind);
      EXPECT(false);
    } catch (const std::runtime_error&) {
    }
  }
  EXPECT(listen(other).size() == 2);
}

static void a_lost_narrator_says_so_on_another_thread() {
  Narrator narrator;
  try {
    narrator.replay(spoken::Rewind{99});
  } catch (const std::runtime_error&) {
  }
  std::thread([&] {
    try {
      narrator.pause();
      EXPECT(false);
    } catch (const std::runtime_error& error) {
      EXPECT(std::string(error.what()) == "this narrator was lost in an earlier call");
    }
  }).join();
}

static void the_document_the_voice_and_the_keys_can_each_have_a_thread() {
  constexpr int sentences = 2000;
  Narrator narrator;
  std::atomic<bool> is_pushed = false;
  std::thread document([&] {
    for (int i = 0; i < sentences; i++) {
      narrator.inserted("Ann", "Pay now.");
      narrator.kept("\n");
    }
    is_pushed = true;
  });
  std::thread keys([&] {
    while (!is_pushed) {
      narrator.pause();
      narrator.replay();
      narrator.resume();
      std::this_thread::yield();
    }
  });

  for (std::int64_t furthest = 0; furthest < sentences;) {
    auto cue = narrator.next();
    if (!cue || !narrator.done(cue->ticket)) continue;
    EXPECT(cue->sentence <= furthest + 1);
    furthest = std::max(furthest, cue->sentence);
  }
  document.join();
  keys.join();
}

int main() {
  a_cue_arrives_with_all_its_fields();
  a_canceled_voice_that_reports_back_skips_nothing();
  bad_and_empty_runs_leave_no_trace();
  a_call_that_stops_loses_only_its_own_narrator();
  a_lost_narrator_says_so_on_another_thread();
  the_document_the_voice_and_the_keys_can_each_have_a_thread();
}
