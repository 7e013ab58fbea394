// The library as a C++17 class. spoken.h, which is built with the library, describes each call.
#pragma once

#include "spoken.h"

#include <cstdint>
#include <memory>
#include <mutex>
#include <optional>
#include <stdexcept>
#include <string>
#include <string_view>
#include <vector>

namespace spoken {

enum class Kind : spoken_Kind {
  context = spoken_Kind_context,
  change = spoken_Kind_change,
  before = spoken_Kind_before,
  after = spoken_Kind_after,
};

enum class Rewind : spoken_Rewind {
  utterance = spoken_Rewind_utterance,
  previous_utterance = spoken_Rewind_previous_utterance,
  sentence = spoken_Rewind_sentence,
  previous_sentence = spoken_Rewind_previous_sentence,
  everything = spoken_Rewind_everything,
};

enum class Status : spoken_Status {
  ready = spoken_Status_ready,
  speaking = spoken_Status_speaking,
  paused = spoken_Status_paused,
  caught_up = spoken_Status_caught_up,
};

struct Cue {
  std::int64_t ticket;  // Pass this to `done` when the voice has said all of `text`.
  std::string text;
  Kind kind;
  std::vector<std::string> authors;
  std::int64_t sentence;    // Counts the sentences that have changes, from 1.
  std::int64_t start, end;  // Byte offsets in all that was pushed, deletions included.
};

// Any thread may call any method, since a voice usually reports back on a thread of its own.
// The attribute keeps GCC from warning that the type of `handle_` is hidden.
class [[gnu::visibility("default")]] Narrator {
 public:
  Narrator() { spoken_Narrator_new(&handle_); }
  ~Narrator() { spoken_drop_Narrator(&handle_); }
  Narrator(const Narrator&) = delete;
  Narrator& operator=(const Narrator&) = delete;

  // These three throw std::invalid_argument, and take none of the run, if it isn't UTF-8.
  void kept(std::string_view text) { push(spoken_Run_kept, "", text); }

  void inserted(std::string_view author, std::string_view text) {
    push(spoken_Run_inserted, author, text);
  }

  void deleted(std::string_view author, std::string_view text) {
    push(spoken_Run_deleted, author, text);
  }

  void finish() {
    std::lock_guard lock(mutex_);
    spoken_Narrator_finish(&handle_);
  }

  [[nodiscard]] std::optional<Cue> next() {
    std::lock_guard lock(mutex_);
    spoken_CueOrNone found = spoken_Narrator_next(&handle_);
    if (!found.is_some) return std::nullopt;

    std::unique_ptr<spoken_Cue, void (*)(spoken_Cue*)> owned(&found.value, spoken_drop_Cue);
    const spoken_Utterance& said = owned->utterance;
    Cue cue{owned->ticket, copy(said.text), Kind{said.kind}, {}, said.sentence, said.start, said.end};
    for (std::size_t i = 0; i < said.authors.size; i++) {
      cue.authors.push_back(copy(said.authors.data[i]));
    }
    return cue;
  }

  bool done(std::int64_t ticket) {
    std::lock_guard lock(mutex_);
    return spoken_Narrator_done(&handle_, ticket);
  }

  void pause() {
    std::lock_guard lock(mutex_);
    spoken_Narrator_pause(&handle_);
  }

  void resume() {
    std::lock_guard lock(mutex_);
    spoken_Narrator_resume(&handle_);
  }

  bool replay(Rewind rewind = Rewind::utterance) {
    std::lock_guard lock(mutex_);
    return spoken_Narrator_replay(&handle_, static_cast<spoken_Rewind>(rewind));
  }

  Status status() const {
    std::lock_guard lock(mutex_);
    return Status{spoken_Narrator_status(&handle_)};
  }

 private:
  static std::string copy(const spoken_Text& text) { return {text.data, text.data + text.size}; }

  static spoken_Bytes bytes(std::string_view text) {
    return {reinterpret_cast<const std::uint8_t*>(text.data()), text.size()};
  }

  void push(spoken_Run run, std::string_view author, std::string_view text) {
    std::lock_guard lock(mutex_);
    spoken_NothingOrProblem result = spoken_Narrator_push(&handle_, run, bytes(author), bytes(text));
    if (result.kind == spoken_NothingOrProblem_ok) return;

    bool is_text = result.failed == spoken_Problem_text_not_utf8;
    throw std::invalid_argument(is_text ? "the text isn't UTF-8" : "the author isn't UTF-8");
  }

  mutable std::mutex mutex_;
  spoken_Narrator handle_;
};

}  // namespace spoken
