# Notes

## Open questions about the spec
- **What is the guaranteed size?** The spec gives no number. It's one page, as on Linux.
- **May a write to a file alter a page that a pipe shares?** The spec only speaks of appending.
  Linux lets the pipe see the change. Here the file takes a copy of the page first, so that no
  write of any kind alters a shared page.
- **Is a page that was once shared safe to append to again?** Here it is, as soon as the pipe is
  its only holder. Linux would never append to it again.

## Rules that must always hold
1. Appending never alters a page that's shared with a file or another pipe.
2. A write within the guaranteed size is never interleaved with another.
3. A reader sees the end only after all writers close and the data runs out.
4. What goes into a pipe comes out once, unchanged and in order, however it's moved or duplicated.
5. The totals are true: every byte copied is counted, and a page is held exactly as long as a pipe
   or a file refers to it.
6. No process is left waiting once what it waits for has come.
