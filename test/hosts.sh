#!/bin/sh
# Builds the library, and runs the C++ programs against it. It runs in the package's folder.
set -eu

stet build --lib c twinyard.stet -o dist/c

compile() {
  c++ -std=c++20 -O2 -Wall -Wextra -Werror -Idist/c "hosts/cpp/$1.cpp" dist/c/libtwinyard.a -pthread -o "dist/$1"
}

compile tests
dist/tests

compile demo
dist/demo

# README.md's example has to print what it shows.
awk '/^```/ { fences++; next } fences == 1' README.md > dist/example.cpp
c++ -std=c++20 -Idist/c -Ihosts/cpp dist/example.cpp dist/c/libtwinyard.a -pthread -o dist/example
test "$(dist/example)" = "$(sed -n 's/^    \([a-z]* crane, track \)/\1/p' README.md)"

compile largest
dist/largest
