// Pushes a very long contract, and then single sentences that are far longer than any real one.
// Work that grew with the square of a sentence's length would take many minutes here.
#include "spoken.hpp"

#include <chrono>
#include <cstdlib>
#include <iostream>

using spoken::Narrator;

constexpr int repeats = 100'000;
constexpr int pastes = 25'000;  // Each is several sentences.

static void run(const char* name, int expected, void (*push_part)(Narrator&),
                spoken::Names names = spoken::Names::full, int parts = repeats) {
  auto start = std::chrono::steady_clock::now();
  Narrator narrator(names);
  for (int i = 0; i < parts; i++) push_part(narrator);
  narrator.finish();

  int heard = 0;
  while (auto cue = narrator.next()) heard += narrator.done(cue->ticket);

  std::chrono::duration<double> taken = std::chrono::steady_clock::now() - start;
  std::cout << name << ": " << heard << " of " << expected << " in " << taken.count() << " s\n";
  if (heard != expected) std::exit(1);
}

int main() {
  run("many sentences", 2 * repeats, [](Narrator& narrator) {
    narrator.kept("The Buyer shall pay the Seller, within thirty (30) days of delivery, $1");
    narrator.inserted("Ann", "5");
    narrator.kept(",000 in cleared funds. ");
  });
  run("many changes", 2 * repeats + 1, [](Narrator& narrator) {
    narrator.kept(" word");
    narrator.inserted("Ann", ",");
    narrator.deleted("Bob", ";");
  });
  run("one long insertion", repeats, [](Narrator& narrator) {
    narrator.inserted("Ann", "Pay now. ");
  });
  run("one long replacement", 1, [](Narrator& narrator) {
    narrator.deleted("Ann", "old");
    narrator.inserted("Ann", "new");
    narrator.kept(" ");
  });
  run("one long respelling", 1, [](Narrator& narrator) {
    narrator.deleted("Ann", "the buyer 5 or ");
    narrator.inserted("Ann", "a Buyer -6 or ");
  });
  run("many shared respellings", 2 * repeats + 1, [](Narrator& narrator) {
    narrator.deleted("Ann", "buyer ");
    narrator.inserted("Bob", "Buyer ");
  });
  run("many replaced clauses", 3 * repeats, [](Narrator& narrator) {
    narrator.deleted("Ann", "We pay. We ship. ");
    narrator.inserted("Bob", "You collect. ");
  });
  run("many pasted sentences", 2 * repeats, [](Narrator& narrator) {
    narrator.deleted("Ann", "We pay -5 or ship.");
    narrator.kept("\n");
    narrator.inserted("Bob", "We pay -5, or Ship.");
    narrator.kept("\n");
  });
  run("many partial pastes", 3 * pastes, [](Narrator& narrator) {
    narrator.deleted("Ann", "The buyer pays. We ship");
    narrator.inserted("Ann", "The Buyer pays. We ship");
    narrator.kept(" on time. ");
  }, spoken::Names::full, pastes);
  run("one long partial paste", 2, [](Narrator& narrator) {
    static int count = 0;
    std::string number = std::to_string(count);
    if (count++ == 0) narrator.kept("Then ");
    narrator.deleted("Ann", "a " + number + " or. No");
    narrator.inserted("Ann", "A " + number + ", or. No");
    narrator.kept(count < pastes ? " " : " end.");
  }, spoken::Names::full, pastes);
  run("many parted copies in one sentence", 2 * repeats + 1, [](Narrator& narrator) {
    narrator.kept(" x ");
    narrator.deleted("Ann", "a");
    narrator.kept(" ");
    narrator.inserted("Bob", "b");
  });
  run("many signed figures", 1, [](Narrator& narrator) {
    narrator.deleted("Ann", "100 (200) ");
    narrator.inserted("Ann", "-300 ");
  });
  run("many new signs", 1, [](Narrator& narrator) {
    narrator.deleted("Ann", "-5 or ");
    narrator.inserted("Ann", "-6 or (700) or ");
  });
  run("one long number", 1, [](Narrator& narrator) {
    narrator.inserted("Ann", "1");
    narrator.deleted("Bob", "2");
    narrator.kept("0 ");
  });
  run("one long bracketed number", 1, [](Narrator& narrator) {
    narrator.kept("$[");
    narrator.inserted("Ann", "1");
    narrator.kept("0] ");
  });
  run("only spaces", repeats, [](Narrator& narrator) {
    narrator.inserted("Ann", " ");
    narrator.kept(" ");
  });
  run("many histories, in 99 rounds", 3 * repeats, [](Narrator& narrator) {
    static int round = 0;
    round = round % 98 + 1;
    narrator.kept("The Buyer shall pay the Seller, within thirty (30) days of delivery, $1");
    narrator.inserted_then_deleted(round, "Ann", round + 1, "Bob", "5");
    narrator.kept(",000 in cleared funds. ");
  });
  run("one long chain of overlaps", 3 * repeats, [](Narrator& narrator) {
    narrator.kept("we pay,");
    narrator.inserted_in(1, "Ann", "\n");
    narrator.kept(" you ship,");
    narrator.deleted_in(2, "Bob", "\n");
    narrator.kept(" ");
  });
  run("one long insertion, changed throughout", 3 * repeats, [](Narrator& narrator) {
    narrator.inserted_in(1, "Ann", "Pay ");
    narrator.inserted_in(2, "Bob", "us ");
    narrator.inserted_in(1, "Ann", "now. ");
  });
  run("many authors, half of them with one first name", 2 * repeats, [](Narrator& narrator) {
    static int count = 0;
    std::string number = std::to_string(count++);
    narrator.inserted("Ann Lee" + number, "We pay. ");
    narrator.inserted("Bob" + number + " Stone", "You ship.");
    narrator.kept("\n");
  }, spoken::Names::first);
}
