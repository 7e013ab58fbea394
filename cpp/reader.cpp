// A tiny reader. Its voice prints each utterance, and is still saying it until you press Enter.
#include "spoken.hpp"

#include <iostream>

static void push_contract(spoken::Narrator& narrator) {
  narrator.kept("4. Payment\nThe Buyer shall pay $1");
  narrator.inserted("Ann Lee", "5");
  narrator.kept(",");
  narrator.deleted("Ann Lee", "5");
  narrator.inserted("Ann Lee", "0");
  narrator.kept("00 for packing");
  narrator.inserted("Bob Ruiz", ",");
  narrator.kept(" or shipping. Title passes on delivery. ");

  narrator.deleted("Bob Ruiz", "Seller");
  narrator.inserted("Bob Ruiz", "Either party");
  narrator.kept(" may ");
  narrator.deleted("Bob Ruiz", "not ");
  narrator.kept("give ");
  narrator.inserted("Bob Ruiz", "ir");
  narrator.kept("revocable notice under this ");
  narrator.deleted("Bob Ruiz", "a");
  narrator.inserted("Bob Ruiz", "A");
  narrator.kept("greement.");

  narrator.inserted("Ann Lee", " Time is of the essence.");
  narrator.finish();
}

int main() {
  spoken::Narrator narrator;
  push_contract(narrator);
  std::cerr << "Press Enter to go on. Or first type p to pause or resume, r to repeat, "
               "s to hear the sentence again, or b for the one before.\n";

  std::int64_t ticket = 0;
  while (narrator.status() != spoken::Status::caught_up) {
    if (auto cue = narrator.next()) {
      std::cout << cue->text << '\n';
      ticket = cue->ticket;
    }

    bool is_paused = narrator.status() == spoken::Status::paused;
    if (is_paused) std::cout << "Paused.\n";

    std::string key;
    if (!std::getline(std::cin, key) && is_paused) return 0;

    if (key.empty()) narrator.done(ticket);
    else if (key == "p" && is_paused) narrator.resume();
    else if (key == "p") narrator.pause();
    else if (key == "r") narrator.replay();
    else if (key == "s") narrator.replay(spoken::Rewind::sentence);
    else if (key == "b") narrator.replay(spoken::Rewind::previous_sentence);
    else std::cerr << "The keys are p, r, s and b.\n";
  }

  std::cout << "No more changes.\n";
}
