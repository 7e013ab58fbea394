#!/bin/sh
set -eu
# Builds the library for C++, and runs its callers.

stet build --lib c spoken.stet -o dist/test

compile() {
  c++ -std=c++17 -O1 -Wall -Wextra -Werror -Idist/test "cpp/$1.cpp" dist/test/libspoken.a \
    -pthread -o "dist/test/$1"
}

compile tests
dist/test/tests

compile failures
dist/test/failures

# The keys go on once, pause, press Enter in vain, resume, repeat, and go back to the sentence.
compile reader
printf '\np\n\np\nr\ns\n' | dist/test/reader | diff cpp/reader.expected -

compile large
timeout 120 dist/test/large
