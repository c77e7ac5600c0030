# Notes

## Open questions about the spec
None.

## Rules that must always hold
1. Appending never alters a page that's shared with a file or another pipe.
2. A write within the guaranteed size is never interleaved with another.
3. A reader sees the end only after all writers close and the data runs out.
4. What goes into a pipe comes out once, unchanged and in order, however it's moved or duplicated.
5. The totals are true: every byte copied is counted, and a page is held exactly as long as a pipe
   or a file refers to it.
6. The script never moves on or ends while a process waits in a call that, tried now, would not
   wait.
7. The files never have more pages than the disk, and a full disk loses no data.
8. Every byte that a relay takes reaches its target once, unchanged and in order, or else is in hand
   or reported lost. Only EPIPE loses any.
9. Unfinished relays never form a circle, so every run ends.
10. No process ever waits in a line that is marked `nowait`.
11. A call that fails with EAGAIN changes no pipe, file or total.
12. A comment never silently hides a later line, whether the lines end with a carriage return,
    U+000B, U+000C, U+0085, U+2028 or U+2029.
13. A run needs memory for its script, the most pages that it holds, its bytes in hand and one
    step's printout. It needs none for calls or waits that are over.

## Other rules that a user would notice
- The whole script is checked before any of it runs. A process can have no line after its `exit`.
- If a comment hides something behind several line breaks, the message names the first of them.
- Names are ASCII letters, digits, `_` and `-`. Processes, pipes and files can't share one.
- A count is at least 1, and a count or a text is at most 2,147,479,552 bytes, Linux's limit for a
  call. A control character in a text has to be written as an escape.
- A call takes time and memory for the bytes that it passes, and not for those that it asks to. So
  a huge write can stand for a process that never stops writing. A read has no limit of its own.
- The memory for a script includes each end that a process holds now, so forking many children with
  many pipes costs their product. A relay that waits may keep up to four times its bytes in hand.
- A call that fails (EBADF, EPIPE, EINVAL, ENOSPC, EAGAIN) or a relay that's refused is a result,
  and its process carries on. There's no SIGPIPE. A write of no bytes succeeds even if the pipe has
  no readers.
- Files have no holes, so a write or a splice to an offset beyond the end fails with EINVAL.
- ENOSPC is looked at last: after EBADF and EINVAL, and after waiting for data or seeing the end.
  Overwriting bytes, filling a file's last page and copying a shared page need no room on the disk.
- The guaranteed size is one page.
- A file copies a shared page before any write to it, so no write of any kind alters a shared page.
- A page that's no longer shared may be joined, as soon as only one slot refers to it.
- A write of more than a page goes in a page at a time, and never begins by joining the last page.
- Waiters at one end of a pipe wake in the order that they came. A large write that has to wait
  again goes to the back. A woken process runs all its held-up lines before the next one wakes.
- A process keeps its turn until it waits or has no lines left to run. The children that it forked
  go next, in the order of their forks, and only then does a waiter wake.
- The pipes that may have someone to wake stand in a line. A call sends each pipe that it uses to
  the back: a source before its target, and after an exit, the pipe that the script names first. A
  pipe that's already in line keeps its place, and gets no second one.
- When nobody can run, the front pipe wakes its next waiter who can go on in turn, readers before
  writers, and stays at the front. If it has none, it leaves the line.
- Once nobody else can run or wake, a process that waits for a slot goes on if it no longer needs
  one: a write whose remaining bytes can all join the last page, or a splice or a tee whose source
  pipe has no data and no writers. It's never woken like this only to wait again.
- If several could, at any pipes, the one whose present wait began first goes, even past others in
  its line, who keep their places. Everyone who can then run or wake by the rules above does, before
  the next is chosen.
- A splice or a tee looks at its source first, so it waits for data or sees the end before it would
  notice that its target has no readers. While it waits for data, it doesn't notice its target
  losing its readers.
- A crowd of splices or tees on the same two pipes may each wake just to wait at the other pipe, so
  their steps can grow with the square of their number.
- A relay's read doesn't notice that a target pipe has no readers, even with `nowait`. So a copy
  still reads once, and those bytes count as lost, even if they came from a file.
- A `nowait` copy looks for room in its target pipe only when its read finds data. A last page that
  the read itself would stop sharing counts as one that can be joined.
- A copy into a file looks at the disk when its read finds data, and not when it begins to wait. If
  that read fails with ENOSPC, the step draws a source file, as any read does, and not the target.
- A refused relay doesn't count as using its pipes, so it has no effect on the order of waking.
- For the order of waking, a call that fails with EAGAIN has used its pipes, as one that waits has.
  A relay's read uses only its source.
- `relay`, `by`, `copy` and `nowait` aren't reserved, and can still be names.
- Processes don't exit when the script ends. Those still waiting are listed, and the exit code is 0.
- A pipe's unread pages are freed when both its ends are closed by everyone.
- What a file starts with counts as pages held, but not as bytes copied. A page counts once, however
  many refer to it, and a freed page's number is used again.
- A step lists its first 16 transfers, a pipe 6 of its readers and of its writers, and a file its
  first 8 pages. The rest are counted. A file is drawn at the start, and after a call that names it.
- Pages of more than 32 bytes are drawn to scale. In what a read got, a run of more than 32 equal
  bytes is folded, as in `"a"*4096`.
