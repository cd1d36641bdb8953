#!/bin/sh
# Builds the library for C++, and runs the C++ tests. It runs in the package's folder.
set -e

stet build --lib c rollback.stet -o dist/c
make --silent --jobs 4 all check

work=$(mktemp -d)
trap 'rm -r "$work"' EXIT

# The demo has to end as it always has, and README.md has to show that.
cat > "$work/ending" <<'END'
Player 1  ... [        x_     \2         ] ..#  2 wins after 152 frames (rewinds: 9, waits: 2)
Player 2  ... [        x_     \2         ] ..#  2 wins after 152 frames (rewinds: 12, waits: 2)
No lag    ... [        x_     \2         ] ..#  2 wins after 152 frames
END
dist/demo > "$work/shown"
tail -n 3 "$work/shown" | diff "$work/ending" -
sed -n 's/^    \(.* wins after .*\)/\1/p' README.md | diff "$work/ending" -

# Builds README.md's example by README.md's own command, in a folder of its own, and runs it.
# README.md says that a game needs no exceptions, so this one has none.
ln -s "$PWD/hosts" "$PWD/dist" "$work"
cp demo/*.hpp test/cpp/*.hpp "$work"
cp test/cpp/readme_test.cpp "$work/game.cpp"
sed -n '/^```cpp$/,/^```$/p' README.md | grep -v '^```' > "$work/readme_example.hpp"
link=$(grep '^    c++ ' README.md)
(cd "$work" && sh -c "$link -Wall -Wextra -Werror -fno-exceptions" && ./a.out)
