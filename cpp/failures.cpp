// Has a narrator fail on one thread while another is using it. The library's memory can't be read
// once it's freed, so any use of it after that crashes this program.
#include "spoken.hpp"

#include <sys/mman.h>

#include <algorithm>
#include <chrono>
#include <cstddef>
#include <cstdlib>
#include <cstring>
#include <future>

using spoken::Narrator;

// Each block has pages of its own, which begin with its size.
struct alignas(std::max_align_t) Header { std::size_t size; };

static Header* header_of(void* block) { return static_cast<Header*>(block) - 1; }

static void* allocate(std::size_t size) {
  void* pages = mmap(nullptr, sizeof(Header) + size, PROT_READ | PROT_WRITE,
                     MAP_PRIVATE | MAP_ANONYMOUS, -1, 0);
  if (pages == MAP_FAILED) std::abort();
  return new (pages) Header{size} + 1;
}

static void release(void* block) {
  if (block && mprotect(header_of(block), sizeof(Header) + header_of(block)->size, PROT_NONE)) {
    std::abort();
  }
}

static void* resize(void* block, std::size_t size) {
  void* moved = allocate(size);
  if (block) std::memcpy(moved, block, std::min(size, header_of(block)->size));
  release(block);
  return moved;
}

static Narrator* victim;
static std::future<void> failure;
static thread_local int allocations_until_failure = -1;

// The other thread may have to wait for this one's call to end, so it only gets a moment.
static void fail_on_another_thread() {
  failure = std::async(std::launch::async, [] { victim->replay(spoken::Rewind{99}); });
  failure.wait_for(std::chrono::milliseconds(100));
}

void* operator new(std::size_t size) {
  if (allocations_until_failure >= 0 && allocations_until_failure-- == 0) fail_on_another_thread();
  if (void* block = std::malloc(size)) return block;
  throw std::bad_alloc();
}

[[gnu::noinline]] void operator delete(void* block) noexcept { std::free(block); }
[[gnu::noinline]] void operator delete(void* block, std::size_t) noexcept { std::free(block); }

// Makes the call again and again, with the failure at each of its allocations in turn. It may
// return or throw, but afterward the narrator has to say that it's lost.
static void fail_at_every_point(void (*call)(Narrator&)) {
  for (int point = 0;; point++) {
    Narrator narrator;
    narrator.deleted("Ann Lee, for the Seller", "Time is of the essence.");
    narrator.finish();

    victim = &narrator;
    failure = {};
    allocations_until_failure = point;
    try {
      call(narrator);
    } catch (const std::exception&) {
    }
    allocations_until_failure = -1;
    if (!failure.valid()) return;

    failure.wait();
    try {
      narrator.status();
      std::abort();
    } catch (const std::runtime_error&) {
    }
  }
}

int main() {
  static const spoken_Allocator allocator{allocate, allocate, resize, release};
  spoken_use_allocator(&allocator);

  fail_at_every_point([](Narrator& narrator) {
    auto cue = narrator.next();
    if (!cue || cue->text.find("Time is of the essence") == std::string::npos) std::abort();
    if (cue->authors.size() != 1 || cue->authors[0] != "Ann Lee, for the Seller") std::abort();
  });
  fail_at_every_point([](Narrator& narrator) {
    narrator.kept("The Buyer shall pay ");
    narrator.deleted("Ann Lee, for the Seller", "within thirty days");
    narrator.inserted("Bob Ruiz, for the Buyer", "within ninety days");
    narrator.finish();
    while (auto cue = narrator.next()) narrator.done(cue->ticket);
    narrator.pause();
    narrator.replay();
    narrator.resume();
  });
  fail_at_every_point([](Narrator& narrator) { narrator.kept("caf\xe9"); });
  fail_at_every_point([](Narrator& narrator) { narrator.replay(spoken::Rewind{99}); });
}
