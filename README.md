# pipelab

A teaching command that shows how pipes pass data without copying it. It runs a script of simulated
processes that write, read, splice, tee and relay among pipes and files. Each pipe is a short ring
of page fragments. After each step, it says what was copied, moved or shared, draws the rings, and
totals the bytes and pages.

    stet build -o tmp/pipelab
    tmp/pipelab examples/3-dirty-pipe.lab

That script lends a file's page to a pipe, and then writes to the pipe:

    file passwd "root:x:0:0"
    process eve
    eve pipe p 2
    eve splice passwd p 5
    eve write p ":"
    eve read passwd 99

There's room in the page, but the write mustn't join it:

    line 7: eve write p ":"
      copied 1 byte into new page #1, because the last page is shared
      → wrote 1 byte, guaranteed whole
      pipe p: 2 of 2 slots; writers: eve; readers: eve
       ╭→ 0  #0 │root:···········│ read next, shared by 2
       ╰─ 1  #1 │:···············│ room for 15 more bytes
      bytes: 1 copied, 0 moved, 5 shared; pages: 2 held, 2 at most

Each row is a slot, with the page that it refers to. `·` is a byte outside the slot's fragment, `↵`
is a newline, and `¤` is any other byte that isn't printable ASCII. examples/ has seven lessons.

`--show steps` leaves out the drawings, and `--show totals` prints only the ending. With no script,
it reads standard input. It exits with 1 for a mistake in the script, 2 if it can't read the script
or an option is wrong, 3 if output was lost, and 141 if its output pipe is closed, as by `| head`.
The files in a script are simulated too.

## Scripts

`#` begins a comment. A name has to be made on an earlier line than those that use it. Lines
end with LF or CR LF, and a carriage return in a comment is a mistake if more than blanks follow it.

| Line | What it does |
|-|-|
| `pagesize N` | Sets the page size, from 1 to 65,536. It's 16 if you don't. This comes first, and only once. |
| `file F` or `file F TEXT` | Makes a file, which any process may use. |
| `process A` | Makes a process that holds no pipes. |
| `A pipe P` or `A pipe P SLOTS` | Makes a pipe of 1 to 256 slots, or else 4. A holds both ends. |
| `A fork B` | Makes a process that holds the same ends as A. |
| `A close P.read`, `A close P.write` | Gives up an end. |
| `A exit` | Gives up all its ends. |
| `A write TO TEXT` | Copies the text to a pipe or a file. |
| `A read FROM N` | Copies out up to N bytes. |
| `A splice FROM TO N` | Passes up to N bytes. At least one side is a pipe. |
| `A tee P Q N` | Duplicates up to N bytes of pipe P into pipe Q, and leaves them in P. |
| `A relay FROM TO N by copy` | Reads up to N bytes, writes just those in one call, and repeats. |
| `A relay FROM TO N by splice` | Repeats a splice of up to N bytes. At least one side is a pipe. |

TEXT is `"hello\n"`, or `"ab"*1000` to repeat it. The escapes are `\n`, `\t`, `\\`, `\"` and `\xff`.
A file is read from its start and written at its end, unless you give an offset, as in `notes@8`.
A read needs memory for all that it prints, which can be several times the bytes that it gets.

A process waits at an empty pipe that still has writers, and at a full one that still has readers.
Its later lines are held up until it goes on, while the others carry on down the script. A write
waits until all of it is in. The other calls take what they can, once that's at least a byte. One
that waits for a slot also goes on if it no longer needs one, because what's left of its write can
join the last page, or its source has ended.

The files share a disk of 1,048,576 pages, or as many as fit in 1 GiB if that's fewer. Each file
counts all its own pages, even those that are partly filled or shared, and pipes don't count. It's a
mistake if the files' starting texts don't fit. A write that doesn't all fit changes nothing, and
fails with ENOSPC. A splice into a file passes the bytes that fit, and fails with ENOSPC if none do.

## Relays

A relay finishes when one of its calls sees the end or fails, and it closes nothing. Its two sides
can't be the same pipe or file. In a file it goes on from where it got to, except that a target with
no offset is always written at its present end. Its process keeps its turn between calls, and its
later lines are held up until it finishes. Each call is a step, and those after the first are marked
`(continued)`, or `(resumed)` after a wait.

When its turn first comes, a relay is refused with EBADF for its source, EBADF for its target,
EINVAL for its target's offset, or ELOOP, in that order. ELOOP means that unfinished relays already
lead from its target to its source. A refused relay makes no call and changes nothing.

Bytes that were read and aren't yet written are "in hand", in no page. If the write fails with
EPIPE, they're lost, as with `cat`. A splice loses none. A copy into a file reads only as many bytes
as will fit on the disk. If there's data and none fits, that read fails with ENOSPC, and the data
stays.

The ending has a line for each relay that made a call. These are from examples/6-copy-or-splice.lab:

    line 12: saver relayed 70 bytes in 7 calls: 140 copied, 0 moved, 0 shared
    line 20: keeper relayed 70 bytes in 4 calls: 6 copied, 64 moved, 0 shared

The bytes are those that reached the target. Each call counts once, however often it waits, even if
it saw the end, failed or still waits. The last three numbers are what the relay added to the
totals. They're followed by `; 4 lost` or `; 4 in hand` if there are any.

## Lines that won't wait

A write, read, splice, tee or relay line may end with `nowait`. It's a mistake after any other line,
or twice, but it can still be a name. Where the line would wait, it fails, and its process carries
on. These are from examples/7-nowait.lab:

    line 7: a read p 4 nowait
      → fails with EAGAIN: p is empty
    line 8: a write p "abcdefghij" nowait
      copied 4 bytes into new page #0
      copied 4 bytes into new page #1
      → wrote only 8 of 10 bytes: p has no free slot
    line 9: a write p "ij" nowait
      → fails with EAGAIN: p has no free slot

EAGAIN only takes the place of a wait, and changes nothing. The other errors and the end of the data
come as they do without the word, so it has no effect on a line that names only files. The line is
still held up while its process waits on an earlier one.

A write of up to a page goes in whole or fails, and may still join the last page of a full ring. A
larger one puts in what it would have before waiting, and is then over. If that's nothing, it fails.

A relay finishes at EAGAIN, and that call counts in the ending. So `a relay p log 16 by copy nowait`
saves what's in p now. A copy into a pipe reads only the bytes that its write will put in without a
wait. If there's data and none would go in, that read fails with EAGAIN, and the data stays. So a
relay from a pipe can be tried again, and leaves no gap.

## Copied, moved or shared

| Call | What happens |
|-|-|
| write to a pipe | Copied. It joins the last page if it fits there whole and nothing else refers to that page. Otherwise it takes new pages. A write of up to one page is guaranteed to stay whole. |
| write to a file | Copied. If a page that it changes is shared, the file first copies that page. |
| read | Copied. |
| splice, file to pipe | Shared. |
| splice, pipe to pipe | Moved. A fragment that N cuts in two is shared. |
| splice, pipe to file | A full page that lines up with one of the file's is moved. Anything else is copied. |
| tee | Shared. |

## What's proved, and what's tested

The main claims are on `Machine` and `Machine.attempt` in src/machine.stet, in terms that
src/rules.stet defines, and on `Scheduler`, `Scheduler.step`, `Relay.attempt` and `Routes`. They
begin with a script that has been parsed, and they end before anything is printed.

Proved, for every call in every script:
- **Shared pages.** A page's count of holders is exactly the number of fragments that refer to it in
  all the rings and files. The pages held are those with a holder, and no append or other write
  alters a page that has more than one.
- **The data.** A call passes the first bytes of its source, or of what's left of a write, and no
  more than its limit. They leave a source pipe, unless the call is a tee. They go at the end of a
  target pipe, at the offset in a target file, or to the reader. No other byte in any pipe or file
  changes, except that a pipe that's closed at both ends loses its data.
- **Whole writes.** A write of up to a page goes in whole or not at all, and no process ever waits
  in the middle of one. Any write that succeeds, and isn't cut short by `nowait`, has put in all its
  bytes.
- **The end.** A read, a splice or a tee from a pipe sees the end exactly when the pipe has no data
  and no process holds its write end, unless the call fails with EBADF or EINVAL.
- **Who holds each end.** A new pipe's ends go to its maker, a fork gives the child its parent's,
  a close gives up one, and an exit gives up all. Nothing else changes who holds an end.
- **No needless refusal.** A call passes at least a byte if it has any to pass, its process holds
  the ends, a target pipe has a reader and a free slot, an offset to write at is within the file,
  and the disk has room. A read gets all that's there, up to its limit, and for a relay into a file,
  up to what fits on the disk. The exception is a `nowait` relay's read for a pipe. That gets at
  least a byte of any data unless the pipe is full, and how many more is only tested.
- **The disk.** No call takes the files beyond the disk's pages. That they start within it is
  checked as a run begins, and its size is only tested. A call that would otherwise pass data fails
  with ENOSPC exactly when a write doesn't all fit, or the first byte of a splice or of a relay's
  read for a file doesn't, and then no byte changes anywhere.
- **Waking.** Whenever the script moves to its next line, and when it ends, each waiting process is
  still at an empty pipe that has writers, or at a full one that has readers. Of those that wait
  for a slot, none is in a write whose remaining bytes could join the last page, or in a splice or a
  tee whose source pipe has no data and no writers.
- **The byte totals, unless the call writes to a file.** A read, or a write to a pipe, adds its
  bytes to those copied. A tee, or a splice from a file, adds them to those shared. A splice from
  pipe to pipe adds them to those moved and shared together. Nothing else is counted.
- **A relay's data.** Each step takes the next bytes of the source, if any, and gives the target the
  first of those that are in hand or just taken, at the right place. The rest stay in hand or are
  counted as lost, and only EPIPE loses any. What's read for a file fits on the disk at that moment.
  What a `nowait` relay reads for a pipe could go in without a wait at that moment. That no other
  error, such as EAGAIN, stops a write with bytes in hand is checked on every call.
- **`nowait`.** No process ever waits in a line that is marked `nowait`. A call that fails with
  EAGAIN changes no pipe, file, page or total.
- **No circles.** The relays that have begun and not finished never form a circle.

Only tested, by running random scripts beside a plain model and comparing after every step:
- The rest of the totals: what a write or a splice to a file counts, which bytes are moved and which
  are shared, and the most pages held. Also when a write joins the last page.
- That a file starts with its text, and that a splice or a tee takes all that it can, or that fits.
- Which other error a refused call gets, and that a call on an end that isn't held does nothing.
- That each line is run once, and a waiting write goes on from where it stopped. The order in which
  processes run and wake is compared with a plain scheduler's.
- That those are all the ways for a wait to be over: each waiting call is tried on the model before
  the script goes on. Also that one who no longer needs a slot is never woken only to wait again.
- Which refusal a relay gets, and that ELOOP is only for a real circle. That a relay passes data in
  its line's way and with its count, keeps its turn, and goes on to the end. Its count of calls, and
  its part of the totals.
- That EAGAIN comes just where a line would have waited, and that `nowait` changes nothing else. The
  same scripts are also run with and without the word.
- All that a run prints, word for word, with each `--show`. The model leaves open which free page is
  used next, and which six of a crowd are named, so those are only checked to be possible choices.

Other random runs test that a call costs little time and memory if it passes few bytes, however long
its text or large its count. test/large.sh runs a full disk, crowds of waiting writers, 4 MiB
through five relays, a chain of 100,000, and the largest `nowait` calls.

The script language, its messages and the exit codes have example tests, and the lines that set up a
lab have random ones too, which try the size of the disk and each way to end a line.

The proofs are about calls that return. They don't show that a run ends or never panics: ranges,
sums and indexes that the compiler couldn't prove safe are checked as the program runs.
