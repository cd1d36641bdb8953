#!/bin/sh
# Builds the library for C++, and runs the C++ tests. It runs in the package's folder.
set -e

stet build --lib c rollback.stet -o dist/c
make --silent --jobs 4
dist/session_test
dist/duel_test
dist/limits_test
dist/demo
