# Reviews

## 2027-01-07, after `nowait` (6205862)

**No bug found.**

### What was tried
- 40,000 random scripts through the built program, beside a separate model of the rules in README.md
  and NOTES.md. They mixed every kind of line, with and without `nowait`, and pages of 1 to 40
  bytes. The order of the steps, each outcome, the totals after each step and the ending all agreed.
- A full disk under relays, splices and `nowait` lines. The largest counts, texts and offsets, the
  largest rings, 512 MiB through two relays, a 5 MB line, and crowds of splices and relays.
- A byte-order mark, CR LF, bare CRs, Latin-1, emoji, control characters, bad escapes, `nowait` as a
  name, in a text, twice and after other kinds of line.
- An empty script, a folder, a link, a closed input, a full or closed output, and the program piped
  into itself.

### For the owner to decide
Each of these follows from what README.md or NOTES.md says, but could surprise a student.

1. **A `nowait` copy doesn't do what the ticket says word for word.** This is the open question in
   NOTES.md. With pages of 4 bytes, "abcdefgh" in p and one slot in q, `a relay p q 8 by copy nowait`
   reads 4 bytes and not 8, and it's the next read that fails with EAGAIN. Nothing is lost, but no
   real read knows how much room another pipe has.
2. **That copy still loses data if its target has no readers.** With "abcdef" in p and no reader of
   q, `a relay p q 4 by copy nowait` takes "abcd" and fails with EPIPE. The ending says "4 lost".
3. **A call that fails with EAGAIN can change who wakes first, and so what later goes into a pipe.**
   This reads "dc". Without the `nowait` line, which only fails, it reads "cd".

       process a
       a pipe p
       a pipe q
       a pipe go
       a pipe out
       a fork b
       a fork c
       a fork d
       c read p 1
       c write out "c"
       d read q 1
       d write out "d"
       b read go 1
       b read q 1 nowait
       b write p "1"
       b write q "2"
       a write go "!"
       a read out 9

4. **A crowd of splices costs memory as well as steps.** NOTES.md only warns of the steps. An 8 MiB
   file went through `relay f p 64`, then N processes in `relay p q 16`, and then `relay q g 16`, all
   by splice, with one slot in q and `--show totals`. That took 63 MB for N = 1, 629 MB for 100 and
   1.2 GB for 200, with the same totals and pages held. Without relays, 10,000 waiting splices took 6 s.
5. **A read of binary data can need ten times its size.** Reading 256 MiB of `"\xff\x00"` in one call
   with `--show steps` took 2.6 GB, and the disk allows a file four times as large.

## 2027-01-07, a second look at the same code (3c00f25)

**No bug found.** This review looked where the one above didn't. Its five points still stand.

### What was tried
- 60,000 random scripts (3.3 million steps) through the built program, with pages of up to 65,536
  bytes, rings of up to 256 slots and more holders than a drawing names. A separate checker read the
  whole printout. The bytes in each drawing and each read, "shared by", "room for", the pages held,
  the sums of the transfers and each line of the ending all agreed, and no script went on past a
  process that needn't wait. These runs didn't aim at a full disk or a step of over 16 transfers.
- The tickets' promises that older scripts print what they did: 15,000 of those scripts beside the
  build from before relays (f6f45be), and 15,000 beside the one from before `nowait` (48ddd9c). In
  the other 30,000, `--show steps` or `--show totals` printed just its part of the full output.
- The lessons cut short at every byte, and 20,000 copies with a few words changed. Each either ran,
  or exited with 1. Also names that look like commands or numbers, and `#` and `"` within a text.
- Each way to give an option, odd file names, a terminal, a FIFO, non-blocking input and output,
  signals, and a script replaced during its run.
- 4 MiB through five relays with counts of 1, 7 and 17 (5 s at most), and through fifty. Crowds of
  readers, large writers and copying relays, a million held-up lines, 300,000 forks that are held
  up, a million files and one too many, and one page shared by 100,000 pipes.

### For the owner to decide
No rule forbids these, but each could surprise a student.

1. **A plain line of three relays needs memory for every call that it has made.** Point 4 above
   found this for a crowd, but it doesn't take one. With `--show totals`, this took 2.4 GB and about
   20 s, though the pages held come to 128 MiB. Half the file took half as much, and the disk allows
   eight times the size. By copy it took 1.3 GB. With only two relays it took 134 MB, and with a
   count of 4096, 70 MB.

       pagesize 4096
       file f "x"*67108864
       file g
       process a
       a pipe p 16
       a pipe q 16
       a fork b
       a fork c
       a relay f p 1 by splice
       b relay p q 1 by splice
       c relay q g 1 by splice

2. **Bytes in hand get around the disk's limit on memory, and print nothing with `--show totals`.**
   With `pagesize 4096` and a file f of 500,000,000 bytes, each process that waits in
   `relay f p 2000000000 by copy` holds the whole file. Eight took 4.3 GB. README.md only warns that
   a read needs memory for what it prints.
3. **A file takes its room on the disk before the line that makes it.** Here line 4 fails with
   ENOSPC because of line 5, though no file above it has a byte.

       pagesize 65536
       file f
       process a
       a write f "x"
       file big "y"*1073741824

4. **A long text is printed again each time its write resumes.** A write of 256 KiB, spelled out
   with no `*`, to a default pipe that a relay drains printed 1.1 GB with `--show steps`. One of
   64 KiB printed 68 MB.
5. **A comment can still hide a script whose lines end in U+0085 or U+2028.** `#`, U+2028 and then
   `process a` runs as empty and exits with 0, as bare carriage returns once did. README.md does say
   that lines end with LF or CR LF, and few editors write the others.
