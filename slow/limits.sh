#!/bin/sh
# Runs test/limits.py on larger servers, which takes minutes. Run `stet build` first.
cd "$(dirname "$0")/.." || exit
PROGRAM=tmp/main PORT=${PORT:-9000} exec test/limits.py 64 256
