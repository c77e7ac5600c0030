# pipelab

A teaching command that shows how pipes pass data without copying it. It runs a script of simulated
processes that write, read, splice and tee among pipes and files. Each pipe is a short ring of page
fragments. After each step, it says what was copied, moved or shared, draws the rings, and totals
the bytes and pages.

    stet build -o tmp/pipelab
    tmp/pipelab examples/3-dirty-pipe.lab

That script lends a file's page to a pipe, and then writes to the pipe:

    file passwd "root:x:0:0"
    process eve
    eve pipe p 2
    eve splice passwd p 5
    eve write p ":"
    eve read passwd 99

There's room in the page, but the write mustn't join it:

    line 7: eve write p ":"
      copied 1 byte into new page #1, because the last page is shared
      → wrote 1 byte, guaranteed whole
      pipe p: 2 of 2 slots; writers: eve; readers: eve
       ╭→ 0  #0 │root:···········│ read next, shared by 2
       ╰─ 1  #1 │:···············│ room for 15 more bytes
      bytes: 1 copied, 0 moved, 5 shared; pages: 2 held, 2 at most

Each row is a slot, with the page that it refers to. `·` is a byte outside the slot's fragment, `↵`
is a newline, and `¤` is any other byte that isn't printable ASCII. examples/ has five lessons.

`--show steps` leaves out the drawings, and `--show totals` prints only the ending. With no script,
it reads standard input. It exits with 1 for a mistake in the script, 2 if it can't read the script
or an option is wrong, and 3 if output was lost. The files in a script are simulated too.

## Scripts

`#` begins a comment. A name has to be made on an earlier line than those that use it.

| Line | What it does |
|-|-|
| `pagesize N` | Sets the page size, from 1 to 65,536. It's 16 if you don't. This comes first. |
| `file F` or `file F TEXT` | Makes a file, which any process may use. |
| `process A` | Makes a process that holds no pipes. |
| `A pipe P` or `A pipe P SLOTS` | Makes a pipe of 1 to 256 slots, or else 4. A holds both ends. |
| `A fork B` | Makes a process that holds the same ends as A. |
| `A close P.read`, `A close P.write` | Gives up an end. |
| `A exit` | Gives up all its ends. |
| `A write TO TEXT` | Copies the text to a pipe or a file. |
| `A read FROM N` | Copies out up to N bytes. |
| `A splice FROM TO N` | Passes up to N bytes. At least one side is a pipe. |
| `A tee P Q N` | Duplicates up to N bytes of pipe P into pipe Q, and leaves them in P. |

TEXT is `"hello\n"`, or `"ab"*1000` to repeat it. The escapes are `\n`, `\t`, `\\`, `\"` and `\xff`.
A file is read from its start and written at its end, unless you give an offset, as in `notes@8`.

A process waits at an empty pipe that still has writers, and at a full one that still has readers.
Its later lines are held up until it goes on, while the others carry on down the script. A write
waits until all of it is in. The other calls take what they can, once that's at least a byte.

## Copied, moved or shared

| Call | What happens |
|-|-|
| write to a pipe | Copied. It joins the last page if it fits there whole and nothing else refers to that page. Otherwise it takes new pages. A write of up to one page is guaranteed to stay whole. |
| write to a file | Copied. If a page that it changes is shared, the file first copies that page. |
| read | Copied. |
| splice, file to pipe | Shared. |
| splice, pipe to pipe | Moved. A fragment that N cuts in two is shared. |
| splice, pipe to file | A full page that lines up with one of the file's is moved. Anything else is copied. |
| tee | Shared. |

## What's proved, and what's tested

Proved, for every call:
- No append or other write alters a page that's counted as having more than one holder. The compiler
  keeps a page reference from being forged or copied without being counted.
- A pipe takes a write of up to a page whole, in one fragment, or else changes nothing. It always
  takes it if there's a reader and a free slot.
- A pipe gives a read, a splice or a tee the end exactly when it has no writers and no data.
- A ring gives back its fragments in the order that they came.
- A tee, or a splice into a pipe, changes no byte of memory and adds nothing to the bytes copied. A
  pipe's read or write adds just the number of bytes that it passed.
- The pages held are those whose count of holders isn't zero.

Only tested, mostly by comparing random scripts with a plain model after every step:
- That the counts of holders are exact, so that no page leaks, and that the other totals are right.
- That data comes out unchanged and in order, and that files hold what was written to them.
- That a process's whole write reaches the pipe, and that fork, close and exit keep track of who
  holds each end.
- Waiting and waking, the script language, and the drawings.

Ranges and sums that the compiler couldn't prove safe are checked as the program runs.
