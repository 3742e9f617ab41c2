#!/bin/sh
# Runs test/loading.mjs on the real clock, which takes about 6 minutes. Run `stet build` first.
cd "$(dirname "$0")/.." || exit
REAL_TIME=1 PROGRAM="$PWD/tmp/main" PORT="${PORT:-8090}" SKIP_FILE=/dev/stderr exec test/loading.mjs
