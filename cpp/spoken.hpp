// The library as a C++17 class. spoken.h, which is built with the library, describes each call.
#pragma once

#include "spoken.h"

#include <cstdint>
#include <mutex>
#include <optional>
#include <stdexcept>
#include <string>
#include <string_view>
#include <vector>

namespace spoken {

enum class Kind : spoken_Kind {
  context = spoken_Kind_context,
  change = spoken_Kind_change,
  before = spoken_Kind_before,
  after = spoken_Kind_after,
};

enum class Rewind : spoken_Rewind {
  utterance = spoken_Rewind_utterance,
  previous_utterance = spoken_Rewind_previous_utterance,
  sentence = spoken_Rewind_sentence,
  previous_sentence = spoken_Rewind_previous_sentence,
  everything = spoken_Rewind_everything,
};

enum class Status : spoken_Status {
  ready = spoken_Status_ready,
  speaking = spoken_Status_speaking,
  paused = spoken_Status_paused,
  caught_up = spoken_Status_caught_up,
};

// How a cue's text says its authors. Those who share a first name are still said in full.
enum class Names { full, first };

struct Cue {
  std::int64_t ticket;  // Pass this to `done` when the voice has said all of `text`.
  std::string text;
  Kind kind;
  std::vector<std::string> authors;  // As they were pushed, even with first names.
  std::int64_t sentence;    // Counts the sentences that have changes, from 1. A history is one.
  std::int64_t start, end;  // Byte offsets in all that was pushed, deletions included.
  std::int64_t round;       // The round of its edits, or 0 if they have none.
};

// Any thread may call any method, since a voice usually reports back on a thread of its own.
// If the library runs out of memory or meets a bug, that call and all later ones throw
// std::runtime_error. The reader stays alive, and can say so.
//
// The attribute keeps GCC from warning that the type of `handle_` is hidden.
class [[gnu::visibility("default")]] Narrator {
 public:
  Narrator() : Narrator(Names::full) {}

  explicit Narrator(Names names) {
    auto make = names == Names::first ? spoken_Narrator_with_first_names : spoken_Narrator_new;
    call([&] { make(&handle_); });
  }

  ~Narrator() { (void)spoken_TRY(&heap_, spoken_drop_Narrator(&handle_)); }
  Narrator(const Narrator&) = delete;
  Narrator& operator=(const Narrator&) = delete;

  // These three throw std::invalid_argument, and take none of the run, if it isn't UTF-8.
  void kept(std::string_view text) { push(spoken_Run_kept, "", text); }

  void inserted(std::string_view author, std::string_view text) {
    push(spoken_Run_inserted, author, text);
  }

  void deleted(std::string_view author, std::string_view text) {
    push(spoken_Run_deleted, author, text);
  }

  // These three are for a negotiation. They also refuse a round that isn't from 1 to 99, and a
  // deletion that isn't later than its insertion.
  void inserted_in(std::int64_t round, std::string_view author, std::string_view text) {
    push_in(round, spoken_Run_inserted, author, text);
  }

  void deleted_in(std::int64_t round, std::string_view author, std::string_view text) {
    push_in(round, spoken_Run_deleted, author, text);
  }

  void inserted_then_deleted(std::int64_t insertion_round, std::string_view inserter,
                             std::int64_t deletion_round, std::string_view deleter,
                             std::string_view text) {
    push_or_throw([&] {
      return spoken_Narrator_push_inserted_then_deleted(
          &handle_, insertion_round, bytes(inserter), deletion_round, bytes(deleter), bytes(text));
    });
  }

  void finish() { call([&] { spoken_Narrator_finish(&handle_); }); }

  [[nodiscard]] std::optional<Cue> next() {
    // Hold the lock while the cue is copied, since a call that stops on another thread frees it.
    std::lock_guard lock(mutex_);
    spoken_CueOrNone found{};
    call([&] { found = spoken_Narrator_next(&handle_); });
    if (!found.is_some) return std::nullopt;

    const auto& [ticket, said] = found.value;
    Cue cue{ticket, copy(said.text), Kind{said.kind}, {}, said.sentence, said.start, said.end,
            said.round};
    for (std::size_t i = 0; i < said.authors.size; i++) {
      cue.authors.push_back(copy(said.authors.data[i]));
    }
    call([&] { spoken_drop_CueOrNone(&found); });
    return cue;
  }

  bool done(std::int64_t ticket) {
    bool is_accepted = false;
    call([&] { is_accepted = spoken_Narrator_done(&handle_, ticket); });
    return is_accepted;
  }

  void pause() { call([&] { spoken_Narrator_pause(&handle_); }); }
  void resume() { call([&] { spoken_Narrator_resume(&handle_); }); }

  bool replay(Rewind rewind = Rewind::utterance) {
    bool went_back = false;
    call([&] { went_back = spoken_Narrator_replay(&handle_, static_cast<spoken_Rewind>(rewind)); });
    return went_back;
  }

  Status status() const {
    spoken_Status status{};
    call([&] { status = spoken_Narrator_status(&handle_); });
    return Status{status};
  }

 private:
  // A call that stops leaves `work` by a long jump, so nothing in it may have a destructor.
  template <typename Work>
  void call(Work work) const {
    std::lock_guard lock(mutex_);
    auto outcome = spoken_TRY(&heap_, work());

    // Only the thread whose call stopped knows why it did.
    if (outcome == spoken_HEAP_LOST) {
      throw std::runtime_error("this narrator was lost in an earlier call");
    }
    if (outcome != spoken_RETURNED) throw std::runtime_error(spoken_stopped());
  }

  static std::string copy(const spoken_Text& text) { return {text.data, text.data + text.size}; }

  static spoken_Bytes bytes(std::string_view text) {
    return {reinterpret_cast<const std::uint8_t*>(text.data()), text.size()};
  }

  void push(spoken_Run run, std::string_view author, std::string_view text) {
    push_or_throw([&] { return spoken_Narrator_push(&handle_, run, bytes(author), bytes(text)); });
  }

  void push_in(std::int64_t round, spoken_Run run, std::string_view author, std::string_view text) {
    push_or_throw([&] {
      return spoken_Narrator_push_in_round(&handle_, run, round, bytes(author), bytes(text));
    });
  }

  template <typename Push>
  void push_or_throw(Push push_run) {
    spoken_NothingOrProblem result{};
    call([&] { result = push_run(); });
    if (result.kind == spoken_NothingOrProblem_ok) return;
    throw std::invalid_argument(reason_for(result.failed));
  }

  static const char* reason_for(spoken_Problem problem) {
    switch (problem) {
      case spoken_Problem_text_not_utf8: return "the text isn't UTF-8";
      case spoken_Problem_author_not_utf8: return "the author isn't UTF-8";
      case spoken_Problem_inserter_not_utf8: return "the insertion's author isn't UTF-8";
      case spoken_Problem_deleter_not_utf8: return "the deletion's author isn't UTF-8";
      case spoken_Problem_round_out_of_range: return "a round isn't from 1 to 99";
      case spoken_Problem_deletion_not_later: return "the deletion isn't later than the insertion";
      default: return "the run was refused";
    }
  }

  mutable std::recursive_mutex mutex_;
  mutable spoken_Heap heap_{};
  spoken_Narrator handle_;
};

}  // namespace spoken
