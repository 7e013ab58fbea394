#!/bin/sh
set -eu
# Builds the library for C++, and runs its callers.

stet build --lib c spoken.stet -o dist/test

compile() {
  c++ -std=c++17 -O1 -Wall -Wextra -Werror -Idist/test "cpp/$1.cpp" dist/test/libspoken.a \
    -pthread -o "dist/test/$1"
}

compile tests
dist/test/tests
