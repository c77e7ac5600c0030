# Notes

## Open questions about the spec
None.

## Rules that must always hold
1. Appending never alters a page that's shared with a file or another pipe, and nor does any other
   write.
2. A write within the guaranteed size is never interleaved with another.
3. A reader sees the end only after all writers close and the data runs out.
4. What goes into a pipe comes out once, unchanged and in order, however it's moved or duplicated.
5. The totals are true: every byte copied is counted, and a page is held exactly as long as a pipe
   or a file refers to it.
6. The script never moves on or ends while a process waits in a call that, tried now, would not
   wait.
7. The files never have more pages than the disk, and a full disk loses no data.
8. Every byte that a relay takes reaches its target once, unchanged and in order, or else is in hand
   or reported lost. Only EPIPE loses any.
9. Unfinished relays never form a circle, so every run ends.
10. No process ever waits in a line that is marked `nowait`, and a call that fails with EAGAIN
    changes no pipe, file or total.
11. A comment never silently hides a later line, whether the lines end with a carriage return,
    U+000B, U+000C, U+0085, U+2028 or U+2029.
12. A run needs memory for its script, the most pages that it holds, its bytes in hand and one
    step's printout. It needs none for calls or waits that are over.

## Other rules that a user would notice

### Scripts
- The whole script is checked before any of it runs. A process can have no line after its `exit`.
- Names are ASCII letters, digits, `_` and `-`. Processes, pipes and files can't share one. Only
  `pagesize`, `process` and `file` are reserved.
- A count is at least 1, and a count or a text is at most 2,147,479,552 bytes, Linux's limit for a
  call. A control character in a text has to be written as an escape.
- If a comment hides something behind several line breaks, the message names the first of them.
- Processes don't exit when the script ends. Those still waiting are listed, and the exit code is 0.

### Calls
- A call that fails (EBADF, EPIPE, EINVAL, ENOSPC, EAGAIN) or a relay that's refused is a result,
  and its process carries on. There's no SIGPIPE.
- A write of no bytes succeeds even if the pipe has no readers. A write of more than a page goes in
  a page at a time, and never begins by joining the last page.
- Files have no holes, so a write or a splice to an offset beyond the end fails with EINVAL.
- ENOSPC is looked at last: after EBADF and EINVAL, and after waiting for data or seeing the end.
  Overwriting bytes, filling a file's last page and copying a shared page need no room on the disk.
- A splice, a tee or a relay's read looks at its source first. It waits for data or sees the end
  before it looks at its target's readers, its free slots or the disk, and doesn't notice a change
  in those while it waits for data.
- A relay's read never notices that a target pipe has no readers, even with `nowait`. So a copy
  still reads once, and those bytes count as lost, even if they came from a file.
- When a `nowait` copy looks for room in its target pipe, a last page that the read itself would
  stop sharing counts as one that can be joined.

### Who goes next
The first of these that applies takes the next step.
1. The process whose turn it is goes on, until it waits or has run all its held-up lines. The
   children that it forked follow, in the order of their forks.
2. A waiter wakes in turn. Waiters queue at each end of a pipe in the order that they came, and a
   large write that has to wait again goes to the back. The pipe at the front of the lineup wakes
   the first in a queue who can go on, readers before writers, and stays at the front. If it has
   nobody to wake, it leaves the lineup.
3. A process that waits for a slot, and no longer needs one, goes out of turn. That's a write whose
   remaining bytes can all join the last page, or a splice or a tee whose source pipe has no data
   and no writers. If there are several, at any pipes, the one whose present wait began first goes,
   and those that it passes keep their places. It's never woken like this only to wait again.
4. The script moves to its next line.

The lineup has the pipes that may have someone to wake. A call adds each pipe that it uses at the
back, unless that pipe already has a place, and does so even if it waits or fails. A source goes
before its target, and an exit's pipes go in the order that the script names them. A relay's read
uses only its source, and a refused relay uses no pipe.

### Time and memory
- A call takes time and memory for the bytes that it passes, and not for those that it asks to. So
  a huge write can stand for a process that never stops writing.
- The memory for a script includes each end that a process holds now, so forking many children with
  many pipes costs their product. A relay that waits may keep up to four times its bytes in hand.
- A crowd of splices or tees on the same two pipes may each wake just to wait at the other pipe, so
  their steps can grow with the square of their number.

### What's printed
- What a file starts with counts as pages held, but not as bytes copied. A page counts once, however
  many refer to it. A pipe's unread pages are freed when everyone has closed both its ends, and a
  freed page's number is used again.
- A step lists its first 16 transfers, a pipe 6 of its readers and of its writers, and a file its
  first 8 pages. The rest are counted.
- A file is drawn at the start, and after a call that names it. A relay's read draws a source file
  and never its target, even if it fails with ENOSPC.
- Pages of more than 32 bytes are drawn to scale. In what a read got, a run of more than 32 equal
  bytes is folded, as in `"a"*4096`.
