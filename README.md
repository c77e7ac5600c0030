# pipelab

pipelab is for students of operating systems who want to see how a pipe can pass data without
copying it. You give it a script of simulated processes that write, read, splice, tee and relay
among pipes and files. Each pipe is a short ring of slots, and each slot refers to a fragment of a
page. After each step, pipelab says what was copied, moved or shared, draws the rings, and totals
the bytes and pages. The files are simulated too, so a script never touches your own.

## Running a script

Build the program with `stet build -o tmp/pipelab`. Then run this script, which lends a file's page
to a pipe and then writes to the pipe:

```sh
tmp/pipelab <<'END'
file passwd "root:x:0:0"
process eve
eve pipe p 2
eve splice passwd p 5
eve write p ":"
END
```

It prints this:

```text
start: a page has 16 bytes, which is the guaranteed size
  file passwd: 10 bytes
         #0 │root:x:0:0······│

line 3: eve pipe p 2
  → holds both ends of p
  pipe p: 0 of 2 slots; writers: eve; readers: eve
   ╭→ 0  empty
   ╰─ 1  empty
  bytes: 0 copied, 0 moved, 0 shared; pages: 1 held, 1 at most

line 4: eve splice passwd p 5
  shared 5 bytes of page #0
  → spliced 5 bytes
  pipe p: 1 of 2 slots; writers: eve; readers: eve
   ╭→ 0  #0 │root:···········│ read next, shared by 2
   ╰─ 1  empty
  file passwd: 10 bytes
         #0 │root:x:0:0······│ shared by 2
  bytes: 0 copied, 0 moved, 5 shared; pages: 1 held, 1 at most

line 5: eve write p ":"
  copied 1 byte into new page #1, because the last page is shared
  → wrote 1 byte, guaranteed whole
  pipe p: 2 of 2 slots; writers: eve; readers: eve
   ╭→ 0  #0 │root:···········│ read next, shared by 2
   ╰─ 1  #1 │:···············│ room for 15 more bytes
  bytes: 1 copied, 0 moved, 5 shared; pages: 2 held, 2 at most

end of script
  bytes: 1 copied, 0 moved, 5 shared; pages: 2 held, 2 at most
```

There was room in page #0 for the write at line 5, but joining that page would have changed the
file, so the byte got a page of its own.

In a drawing of a pipe, each row is a slot, with the page that it refers to. `·` is a byte outside
the slot's fragment, `↵` is a newline, and `¤` is any other byte that isn't printable ASCII.

You can also name a script's file, as in `tmp/pipelab examples/1-join.lab`. That's the first of
seven lessons in examples/. `--show steps` leaves out the drawings, and `--show totals` prints only
the ending.

The program exits with 1 for a mistake in the script, 2 if it can't read the script or an option is
wrong, 3 if output was lost, and 141 if its output pipe is closed, as by `| head`.

The next four sections describe scripts, and NOTES.md has the finer rules, such as the order in
which processes wake. The last section says [what's proved](#whats-proved-and-whats-only-tested).

## Scripts

`#` begins a comment. A name has to be made on an earlier line than those that use it. Lines
end with LF or CR LF. In a comment, a carriage return, U+000B, U+000C, U+0085, U+2028 or U+2029 is a
mistake if anything follows it but blanks and more of those six.

| Line | What it does |
|-|-|
| `pagesize N` | Sets the page size, from 1 to 65,536. It's 16 if you don't. This comes first, and only once. |
| `file F` or `file F TEXT` | Makes a file, which any process may use. |
| `process A` | Makes a process that holds no pipes. |
| `A pipe P` or `A pipe P SLOTS` | Makes a pipe of 1 to 256 slots, or else 4. A holds both ends. |
| `A fork B` | Makes a process that holds the same ends as A. |
| `A close P.read`, `A close P.write` | Gives up an end. |
| `A exit` | Gives up all its ends. |
| `A write TO TEXT` | Copies the text to a pipe or a file. |
| `A read FROM N` | Copies out up to N bytes. |
| `A splice FROM TO N` | Passes up to N bytes. At least one side is a pipe. |
| `A tee P Q N` | Duplicates up to N bytes of pipe P into pipe Q, and leaves them in P. |
| `A relay FROM TO N by copy` | Reads up to N bytes, writes just those in one call, and repeats. |
| `A relay FROM TO N by splice` | Repeats a splice of up to N bytes. At least one side is a pipe. |

TEXT is `"hello\n"`, or `"ab"*1000` to repeat it. The escapes are `\n`, `\t`, `\\`, `\"` and `\xff`.
A file is read from its start and written at its end, unless you give an offset, as in `notes@8`.
A read needs memory for all that it prints, which can be several times the bytes that it gets.

A process waits at an empty pipe that still has writers, and at a full one that still has readers.
Its later lines are held up until it goes on, while the others carry on down the script. A write
waits until all of it is in. The other calls take what they can, once that's at least a byte. One
that waits for a slot also goes on if it no longer needs one, because what's left of its write can
join the last page, or its source has ended.

A step that's marked `(resumed)` or `(continued)` shows only the first 80 characters of a longer
line, and then `…`. Those are Unicode code points, not counting the line's number or its comment.

The files share a disk of 1,048,576 pages, or as many as fit in 1 GiB if that's fewer. Each file
counts all its own pages, even those that are partly filled or shared, and pipes don't count. It's a
mistake if the files' starting texts don't fit. A write that doesn't all fit changes nothing, and
fails with ENOSPC. A splice into a file passes the bytes that fit, and fails with ENOSPC if none do.
Every file exists from the start of the run, so it takes its room on the disk even before its own
line.

## Relays

A relay finishes when one of its calls sees the end or fails, and it closes nothing. Its two sides
can't be the same pipe or file. In a file it goes on from where it got to, except that a target with
no offset is always written at its present end. Its process keeps its turn between calls, and its
later lines are held up until it finishes. Each call is a step, and those after the first are marked
`(continued)`, or `(resumed)` after a wait.

When its turn first comes, a relay is refused with EBADF for its source, EBADF for its target,
EINVAL for its target's offset, or ELOOP, in that order. ELOOP means that unfinished relays already
lead from its target to its source. A refused relay makes no call and changes nothing.

Bytes that were read and aren't yet written are "in hand", in no page. If the write fails with
EPIPE, they're lost, as with `cat`. A splice loses none. A copy into a file reads only as many bytes
as will fit on the disk. If there's data and none fits, that read fails with ENOSPC, and the data
stays. Bytes in hand need real memory, which the disk doesn't limit.

The ending has a line for each relay that made a call. These are from examples/6-copy-or-splice.lab:

    line 12: saver relayed 70 bytes in 7 calls: 140 copied, 0 moved, 0 shared
    line 20: keeper relayed 70 bytes in 4 calls: 6 copied, 64 moved, 0 shared

The bytes are those that reached the target. Each call counts once, however often it waits, even if
it saw the end, failed or still waits. The last three numbers are what the relay added to the
totals. They're followed by `; 4 lost` or `; 4 in hand` if there are any.

## Lines that won't wait

A write, read, splice, tee or relay line may end with `nowait`. It's a mistake after any other line,
or twice, but it can still be a name. Where the line would wait, it fails, and its process carries
on. These are from examples/7-nowait.lab:

    line 7: a read p 4 nowait
      → fails with EAGAIN: p is empty
    line 8: a write p "abcdefghij" nowait
      copied 4 bytes into new page #0
      copied 4 bytes into new page #1
      → wrote only 8 of 10 bytes: p has no free slot
    line 9: a write p "ij" nowait
      → fails with EAGAIN: p has no free slot

EAGAIN only takes the place of a wait. It changes no pipe, file or total, though it can affect which
waiting process wakes first. The other errors and the end of the data come as they do without the
word, so it has no effect on a line that names only files. The line is still held up while its
process waits on an earlier one.

A write of up to a page goes in whole or fails, and may still join the last page of a full ring. A
larger one puts in what it would have before waiting, and is then over. If that's nothing, it fails.

A relay finishes at EAGAIN, and that call counts in the ending. So `a relay p log 16 by copy nowait`
saves what's in p now. A copy into a pipe reads only the bytes that its write will put in without a
wait. If there's data and none would go in, that read fails with EAGAIN, and the data stays. So a
relay from a pipe can be tried again, and leaves no gap.

## Copied, moved or shared

| Call | What happens |
|-|-|
| write to a pipe | The bytes are copied. They join the last page if they all fit there and nothing else refers to that page. Otherwise they take new pages. A write of up to one page is guaranteed to stay whole. |
| write to a file | The bytes are copied. If a page that they change is shared, the file first copies that page. |
| read | The bytes are copied. |
| splice, file to pipe | The file's pages are shared. |
| splice, pipe to pipe | The fragments are moved, but one that N cuts in two is shared. |
| splice, pipe to file | A full page that lines up with one of the file's is moved. Anything else is copied. |
| tee | The pages are shared. |

## What's proved, and what's only tested

A rule that's proved holds for every call in every script. One that's only tested held for the
scripts that were tried. `stet prove --thorough` checks the proofs, and
`stet test --thorough --scripts` runs the tests.

### The three promises

All three of SPEC.md's promises are proved.

1. **Appending never alters a page that's shared with a file or another pipe.** No other write
   alters one either. A page is shared if it has more than one holder, and its count of holders is
   exactly the number of fragments that refer to it in all the rings and files.
2. **A write within the guaranteed size is never interleaved with another.** A write of up to a page
   goes in whole or not at all, and no process ever waits in the middle of one.
3. **A reader sees the end only after all writers close and the data runs out.** A read, a splice or
   a tee from a pipe sees the end exactly when the pipe has no data and no process holds its write
   end, unless the call fails with EBADF or EINVAL.

### Where the proofs stop

The proofs cover a script from after it's parsed to before anything is printed. They don't show that
a run ends or never panics. Ranges, sums and indexes that the compiler couldn't prove safe are
checked as the program runs, and it panics if one is wrong. Two rules are checked in that way too:
the files fit on the disk at the start, and no error but EPIPE stops a relay that has bytes in hand.

### What else is proved

- **The right bytes pass.** A call passes the first bytes of its source, or of what's left of a
  write, and no more than its count. They leave a source pipe, unless the call is a tee. They go at
  the end of a target pipe, at the offset in a target file, or to the reader. No other byte in any
  pipe or file changes, except that a pipe that's closed at both ends loses its data.
- **A call that can pass data does.** It passes at least a byte if it has any to pass, its process
  holds the ends, and its target can take it. A pipe can if it has a reader and a free slot. A file
  can if the offset is within it and the disk has room.
- **A write that reports full success has put in all its bytes.**
- **A read gets all that's there, up to its count,** with two exceptions. A relay's read for a file
  stops at what fits on the disk. A `nowait` relay's read for a pipe gets no more than could go in
  without a wait, and at least a byte of any data unless that pipe is full.
- **The right processes hold each end.** A new pipe's ends go to its maker, a fork gives the child
  its parent's, a close gives up one, and an exit gives up all. Nothing else changes who holds one.
- **No call overfills the disk.** A call that would otherwise pass data fails with ENOSPC exactly
  when there's too little room, and then no byte changes anywhere. A write needs room for all its
  bytes. A splice, or a relay's read for a file, needs room for one.
- **The script never moves on or ends while a process waits for something that has come.** Each one
  that waits is still at an empty pipe that has writers, or at a full one that has readers. None
  waits for a slot when the rest of its write could join the last page, or when the source pipe of
  its splice or tee has ended. No pipe has two places in the lineup that NOTES.md describes.
- **The pages held are exactly those that have a holder.**
- **The byte totals add up, for any call that doesn't write to a file.** A read, or a write to a
  pipe, adds its bytes to those copied. A tee, or a splice from a file, adds them to those shared. A
  splice from pipe to pipe adds them to those moved and shared together. Nothing else is counted.
- **A relay accounts for every byte.** It takes its source's bytes in order. Each one has reached
  the right place in the target, is in hand, or is counted as lost to EPIPE.
- **Unfinished relays never form a circle.** That a file is the same place in a circle whatever its
  offset is only tested.
- **A `nowait` line never waits.** A call that fails with EAGAIN changes no pipe, file, page or
  total.

The main claims are on `Machine` and `Machine.attempt` in src/machine.stet, in terms that
src/rules.stet defines. The others are on `Memory`, `Scheduler`, `Scheduler.step`, `Relay.attempt`,
`Routes` and `Lineup`.

### What's only tested

Most of these are tested by running random scripts beside a plain model, and comparing the two after
every step.

- **Pages and totals.** The tests check when a write joins the last page, what a write or a splice
  to a file counts, which bytes are moved and which are shared, and the most pages held.
- **Calls.** They check that a splice, a tee or a `nowait` relay's read for a pipe takes all that it
  can. They also check which error a failed call gets, and that a call on an end that isn't held
  does nothing.
- **Files.** They check the size of the disk, and that a file starts with its text.
- **Turns.** They check that each line is run once, that a waiting write goes on from where it
  stopped, and the order in which processes run and wake. They also check that a wait can't be over
  in any way but those above, and that a process that no longer needs a slot is never woken only to
  wait again.
- **Relays.** They check that a relay is refused only when it should be, and with which error. They
  also check that it passes data in its line's way and with its count, keeps its turn, goes on to
  the end, and counts its calls and its part of the totals.
- **`nowait`.** They check that only a `nowait` line fails with EAGAIN or has its write cut short
  for lack of a slot, that this happens just where the line would have waited, and that the word
  changes nothing else.
- **What's printed.** They check every word, with each `--show`. The model leaves open which free
  page is used next, and which six of a crowd are named, so those are only checked to be possible.

The rest is tested without the model.

- **The script language.** Its messages and the exit codes have example tests. The lines that set up
  a lab have random ones too, which try the size of the disk and each of Unicode's line endings.
- **Time and memory.** src/costs.tests runs fixed and random scripts under limits. It checks that a
  call costs little if it passes few bytes, however long its text or large its count, and that a run
  needs no memory for calls or waits that are over.
- **Large runs.** test/large-inputs.sh runs a full disk, crowds of waiting writers, 4 MiB through
  five relays, a chain of 100,000 relays, and the largest `nowait` calls. test/long-relays.sh and
  slow/three-relays.sh make millions of calls. These check what's printed, and don't measure memory.
