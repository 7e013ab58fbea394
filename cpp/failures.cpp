// Has a narrator fail on one thread while another is using it. The library's memory can't be read
// once it's freed, so any use of it after that crashes this program.
#include "spoken.hpp"

#include <sys/mman.h>

#include <algorithm>
#include <chrono>
#include <cstddef>
#include <cstdlib>
#include <cstring>
#include <future>

using spoken::Narrator;

// Each block has pages of its own, which begin with its size.
struct alignas(std::max_align_t) Header { std::size_t size; };

static Header* header_of(void* block) { return static_cast<Header*>(block) - 1; }

static void* allocate(std::size_t size) {
  void* pages = mmap(nullptr, sizeof(Header) + size, PROT_READ | PROT_WRITE,
                     MAP_PRIVATE | MAP_ANONYMOUS, -1, 0);
  if (pages == MAP_FAILED) std::abort();
  return new (pages) Header{size} + 1;
}

static void release(void* block) {
  if (block && mprotect(header_of(block), sizeof(Header) + header_of(block)->size, PROT_NONE)) {
    std::abort();
  }
}

static void* resize(void* block, std::size_t size) {
  void* moved = allocate(size);
  if (block) std::memcpy(moved, block, std::min(size, header_of(block)->size));
  release(block);
  return moved;
}

static Narrator* victim;
static std::future<void> failure;
static thread_local int allocations_until_failure = -1;

// The other thread may have to wait for this one's call to end, so it only gets a moment.
static void fail_on_another_thread() {
  failure = std::async(std::launch::async, [] { victim->replay(spoken::Rewind{99}); });
  failure.wait_for(std::chrono::milliseconds(100));
}

void* operator new(std::size_t size) {
  if (allocations_until_failure >= 0 && allocations_until_failure-- == 0) fail_on_another_thread();
  if (void* block = std::malloc(size)) return block;
  throw std::bad_alloc();
}

[[gnu::noinline]] void operator delete(void* block) noexcept { std::free(block); }
[[gnu::noinline]] void operator delete(void* block, std::size_t) noexcept { std::free(block); }

int main() {
  static const spoken_Allocator allocator{allocate, allocate, resize, release};
  spoken_use_allocator(&allocator);

  Narrator narrator;
  narrator.inserted("Ann", "Time is of the essence.");
  narrator.finish();

  victim = &narrator;
  allocations_until_failure = 0;
  try {
    (void)narrator.next();
  } catch (const std::runtime_error&) {
  }
  failure.wait();
}
