#!/bin/sh
# Checks by the clock, up to 1024 by 1024, that no scene of thick liquid in bench/main.stet takes
# longer than the scene with every cell drawn at random. It takes a few minutes on an idle machine.
set -eu
cd "$(dirname "$0")/.."
mkdir -p tmp
stet build bench/main.stet -o tmp/bench
tmp/bench
