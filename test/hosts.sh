#!/bin/sh
# Builds the library for C++, and runs the C++ tests. It runs in the package's folder.
set -e

stet build --lib c rollback.stet -o dist/c
make --silent --jobs 4 all check
dist/demo

# Builds README.md's example by README.md's own command, in a folder of its own, and runs it.
# README.md says that a game needs no exceptions, so this one has none.
work=$(mktemp -d)
trap 'rm -r "$work"' EXIT
ln -s "$PWD/hosts" "$PWD/dist" "$work"
cp demo/*.hpp test/cpp/*.hpp "$work"
cp test/cpp/readme_test.cpp "$work/game.cpp"
sed -n '/^```cpp$/,/^```$/p' README.md | grep -v '^```' > "$work/readme_example.hpp"
link=$(grep '^    c++ ' README.md)
(cd "$work" && sh -c "$link -Wall -Wextra -Werror -fno-exceptions" && ./a.out)
