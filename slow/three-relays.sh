#!/bin/sh
# Passes 64 MiB through three relays a byte at a time, in each way, which takes over a minute. Run it
# as `PROGRAM=tmp/pipelab slow/three-relays.sh`. Each run should need less than 200 MB.
set -eu

# Takes the way, and what the last line of the output should be.
three_relays() {
  last=$(printf '%s\n' 'pagesize 4096' 'file f "x"*67108864' 'file g' 'process a' 'a pipe p 16' \
    'a pipe q 16' 'a fork b' 'a fork c' "a relay f p 1 by $1" "b relay p q 1 by $1" \
    "c relay q g 1 by $1" | "$PROGRAM" --show totals | tail -n 1)
  [ "$last" = "  $2" ] || { echo "expected '$2', but got '$last'"; exit 1; }
}

three_relays splice \
  'bytes: 67,108,864 copied, 67,108,864 moved, 67,108,864 shared; pages: 32,768 held, 32,768 at most'
three_relays copy 'bytes: 402,653,184 copied, 0 moved, 0 shared; pages: 32,768 held, 32,769 at most'
