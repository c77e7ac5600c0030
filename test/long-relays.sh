#!/bin/sh
# Runs scripts of few lines, whose relays take up to millions of steps, through the built program,
# $PROGRAM.
set -eu
. "$(dirname "$0")/helpers.sh"

# Three relays pass 1 MiB a byte at a time. slow/three-relays.sh passes 64 MiB.
printf '%s\n' 'pagesize 4096' 'file f "x"*1048576' 'file g' 'process a' 'a pipe p 16' 'a pipe q 16' \
  'a fork b' 'a fork c' 'a relay f p 1 by splice' 'b relay p q 1 by splice' \
  'c relay q g 1 by splice' | "$PROGRAM" --show totals > out
diff - out <<'END'
end of script
  b is stuck at line 10, waiting for data in p (writers: a, b, c)
  c is stuck at line 11, waiting for data in q (writers: a, b, c)
  line 9: a relayed 1,048,576 bytes in 1,048,577 calls: 0 copied, 0 moved, 1,048,576 shared
  line 10: b relayed 1,048,576 bytes in 1,048,577 calls: 0 copied, 1,048,576 moved, 0 shared
  line 11: c relayed 1,048,576 bytes in 1,048,577 calls: 1,048,576 copied, 0 moved, 0 shared
  bytes: 1,048,576 copied, 1,048,576 moved, 1,048,576 shared; pages: 512 held, 512 at most
END

# 8 MiB go through 200 splices between the same two pipes.
awk 'BEGIN {
  print "file f \"x\"*8388608\nfile g\nprocess a\na pipe p\na pipe q 1\na fork b"
  for (i = 0; i < 200; i++) print "a fork u" i "\nu" i " relay p q 16 by splice"
  print "b relay q g 16 by splice\na relay f p 64 by splice"
}' | expect_totals totals \
  'bytes: 0 copied, 16,777,216 moved, 8,388,608 shared; pages: 524,288 held, 524,288 at most'

# 4 MiB go down a chain of twenty copies, whose writes are just under a page and nearly always wait.
awk 'BEGIN {
  print "file p0 \"x\"*4194304\nfile p20\nprocess a"
  for (i = 1; i < 20; i++) print "a pipe p" i " 1"
  for (i = 0; i < 20; i++) print "a fork u" i "\nu" i " relay p" i " p" i + 1 " 15 by copy"
}' | expect_totals totals \
  'bytes: 167,772,160 copied, 0 moved, 0 shared; pages: 524,288 held, 524,289 at most'

# A write of 4 MiB, spelled out, resumes 65,535 times. Printing it each time would take 275 GB.
awk 'BEGIN {
  printf "file g\nprocess a\na pipe p\na fork b\nb relay p g 64 by splice\na write p \""
  for (i = 0; i < 262144; i++) printf "0123456789abcdef"
  print "\""
}' | "$PROGRAM" --show steps | head -c 100000000 | tail -n 1 > out
grep -qF '4,194,304 copied, 4,194,304 moved' out || { echo "printed over 100 MB"; exit 1; }
