#!/bin/sh
# Runs test/run.stet with a game of 20,000 moves, which is too slow for the gate.
set -e
cd "$(dirname "$0")/.."
work=$(mktemp -d)
trap 'rm -rf "$work"' EXIT
stet build -o "$work/game"
stet build test/run.stet -o "$work/run"
cd "$work"
PROGRAM="$work/game" MOVES=20000 ./run
echo "The long game passed."
