#!/bin/sh
# Runs the most lines, the largest crowds and the largest texts, counts and disks through the built
# program, $PROGRAM, and checks their totals.
set -eu
. "$(dirname "$0")/helpers.sh"

# A million small writes and reads.
awk 'BEGIN {
  print "process a\na pipe p"
  for (i = 0; i < 500000; i++) print "a write p \"hello\"\na read p 5"
}' | expect_totals totals 'bytes: 5,000,000 copied, 0 moved, 0 shared; pages: 0 held, 1 at most'

# 256 MiB from one file to another, through the largest ring of the largest pages.
awk 'BEGIN {
  print "pagesize 65536\nfile in \"0123456789abcdef\"*16777216\nfile out\nprocess a\na pipe p 256"
  for (i = 0; i < 16; i++) printf "a splice in@%d p 16777216\na splice p out 16777216\n", i * 16777216
}' | expect_totals rings \
  'bytes: 0 copied, 268,435,456 moved, 268,435,456 shared; pages: 4,096 held, 4,096 at most'

# 50,000 writers wait on one pipe. Waking them all for each free slot would take minutes.
awk 'BEGIN {
  print "pagesize 4\nprocess a\na pipe p 1"
  for (i = 0; i < 50000; i++) print "a fork w" i "\nw" i " write p \"abcd\"\nw" i " exit"
  for (i = 0; i < 50000; i++) print "a read p 4"
}' | expect_totals rings 'bytes: 400,000 copied, 0 moved, 0 shared; pages: 0 held, 1 at most'

# 100,000 writers wait whose bytes never fit the last page, and then as many who join it one by one.
awk 'BEGIN {
  print "pagesize 8\nprocess a\na pipe p 1"
  for (i = 0; i < 200000; i++) print "a fork w" i "\nw" i " write p \"x\"*" (i < 100000 ? 7 : 1)
  for (i = 0; i < 100000; i++) print "a read p 8"
}' | expect_totals totals 'bytes: 1,600,000 copied, 0 moved, 0 shared; pages: 0 held, 1 at most'

# 100,000 writers wait at as many pipes, each behind a shared page, until the file gives them up.
awk 'BEGIN {
  print "pagesize 4\nfile f \"abcd\"*100000\nprocess a"
  for (i = 0; i < 100000; i++) {
    print "process w" i "\nw" i " pipe p" i " 1\nw" i " splice f@" 4 * i " p" i " 1"
    print "w" i " write p" i " \"x\""
  }
  print "a write f@0 \"z\"*400000"
}' | expect_totals totals \
  'bytes: 900,000 copied, 0 moved, 100,000 shared; pages: 200,000 held, 200,000 at most'

# 100,000 pipes stay open while as many processes exit, so an exit must not search the pipes.
awk 'BEGIN {
  print "process a"
  for (i = 0; i < 100000; i++) print "a pipe p" i "\na write p" i " \"x\"\nprocess b" i "\nb" i " exit"
}' | expect_totals steps \
  'bytes: 100,000 copied, 0 moved, 0 shared; pages: 100,000 held, 100,000 at most'

# 1,000 writers wait in the longest text, and are then refused. Writing it out would take 2 GB each.
awk 'BEGIN {
  print "process a\na pipe p"
  for (i = 0; i < 1000; i++) {
    print "a fork w" i "\nw" i " close p.read\nw" i " write p \"y\"*2147479552"
  }
  print "a read p 64\na exit"
}' | expect_totals steps 'bytes: 192 copied, 0 moved, 0 shared; pages: 4 held, 4 at most'

# The largest disk is filled, is written over, and then takes no more.
printf '%s\n' 'pagesize 1024' 'file f "x"*1073741824' 'process a' 'a write f@0 "y"*1073741824' \
  'a write f "z"' | expect_totals rings \
  'bytes: 1,073,741,824 copied, 0 moved, 0 shared; pages: 1,048,576 held, 1,048,576 at most'

# Prints a script in which five relays pass 4 MiB along, with this count and in this way.
five_relays() {
  awk -v count="$1" -v way="$2" 'BEGIN {
    print "file p0 \"0123456789abcdef\"*262144\nfile p5"
    print "process u0"
    for (i = 1; i < 5; i++) {
      print "u" i - 1 " pipe p" i "\nu" i - 1 " fork u" i "\nu" i " close p" i ".write"
      if (i > 1) print "u" i " close p" i - 1 ".read"
    }
    for (i = 0; i < 5; i++) print "u" i " relay p" i " p" i + 1 " " count " by " way "\nu" i " exit"
  }'
}

# With the largest count, 4 MiB wait in a hand, which mustn't be copied each time the write resumes.
for count in 16 2147479552; do
  five_relays $count copy | expect_totals totals \
    'bytes: 41,943,040 copied, 0 moved, 0 shared; pages: 524,288 held, 524,288 at most'
  five_relays $count splice | expect_totals totals \
    'bytes: 0 copied, 16,777,216 moved, 4,194,304 shared; pages: 262,144 held, 262,144 at most'
done

# 100,000 relays form a chain from its far end, and a byte goes down it. It can't be made a circle.
awk 'BEGIN {
  print "process u0"
  for (i = 0; i <= 100000; i++) {
    print "u" i " pipe p" i "\nu" i " fork u" i + 1
    if (i > 0) print "u" i + 1 " close p" i - 1 ".read\nu" i + 1 " close p" i - 1 ".write"
  }
  for (i = 100000; i > 0; i--) print "u" i " relay p" i - 1 " p" i " 9 by splice"
  print "file f\nu100001 relay p100000 f 9 by copy\nu0 relay f p0 9 by copy\nu0 write p0 \"x\""
}' | expect_totals totals 'bytes: 3 copied, 100,000 moved, 0 shared; pages: 1 held, 1 at most'
grep -q 'u0 relayed' out && { echo "a relay closed the circle"; exit 1; }

# Half of the largest disk is copied in one call, which fills it.
printf '%s\n' 'pagesize 1024' 'file f "x"*536870912' 'file g' 'process a' \
  'a relay f g 2147479552 by copy' 'a relay f g 2147479552 by copy' | expect_totals totals \
  'bytes: 1,073,741,824 copied, 0 moved, 0 shared; pages: 1,048,576 held, 1,048,576 at most'

# The longest text fills the largest ring, and a relay hands that on to another. Then 300,000 lines
# that ask for as much fail with EAGAIN, which mustn't cost what they ask for.
awk 'BEGIN {
  most = "2147479552"
  print "pagesize 65536\nfile f \"x\"*268435456\nprocess a\na pipe p 256\na pipe q 256"
  write = "a write p \"y\"*" most " nowait"
  relay = "a relay p q " most " by copy nowait"
  print write "\n" relay "\n" write
  for (i = 0; i < 100000; i++) print write "\n" relay "\na relay f q " most " by copy nowait"
}' | expect_totals steps 'bytes: 67,108,864 copied, 0 moved, 0 shared; pages: 4,608 held, 4,608 at most'
[ "$(grep -c 'fails with EAGAIN' out)" = 300001 ] || { echo "expected 300,001 EAGAINs"; exit 1; }
