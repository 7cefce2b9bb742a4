#!/bin/sh
# Runs test/posting_at_all_limits.py on larger servers, which takes minutes.
# Run `stet build` first.
cd "$(dirname "$0")/.." || exit
PROGRAM=tmp/main PORT=${PORT:-9000} exec test/posting_at_all_limits.py 64 256
