# Reviews

## 2027-01-07, after `nowait` (6205862)

**No bug found.**

### What was tried
- 40,000 random scripts through the built program, beside a separate model of the rules in README.md
  and NOTES.md. They mixed every kind of line, with and without `nowait`, and pages of 1 to 40
  bytes. The order of the steps, each outcome, the totals after each step and the ending all agreed.
- A full disk under relays, splices and `nowait` lines. The largest counts, texts and offsets, the
  largest rings, 512 MiB through two relays, a 5 MB line, and crowds of splices and relays.
- A byte-order mark, CR LF, bare CRs, Latin-1, emoji, control characters, bad escapes, `nowait` as a
  name, in a text, twice and after other kinds of line.
- An empty script, a folder, a link, a closed input, a full or closed output, and the program piped
  into itself.

### For the owner to decide
Each of these follows from what README.md or NOTES.md says, but could surprise a student.

1. **A `nowait` copy doesn't do what the ticket says word for word.** This is the open question in
   NOTES.md. With pages of 4 bytes, "abcdefgh" in p and one slot in q, `a relay p q 8 by copy nowait`
   reads 4 bytes and not 8, and it's the next read that fails with EAGAIN. Nothing is lost, but no
   real read knows how much room another pipe has.
2. **That copy still loses data if its target has no readers.** With "abcdef" in p and no reader of
   q, `a relay p q 4 by copy nowait` takes "abcd" and fails with EPIPE. The ending says "4 lost".
3. **A call that fails with EAGAIN can change who wakes first, and so what later goes into a pipe.**
   This reads "dc". Without the `nowait` line, which only fails, it reads "cd".

       process a
       a pipe p
       a pipe q
       a pipe go
       a pipe out
       a fork b
       a fork c
       a fork d
       c read p 1
       c write out "c"
       d read q 1
       d write out "d"
       b read go 1
       b read q 1 nowait
       b write p "1"
       b write q "2"
       a write go "!"
       a read out 9

4. **A crowd of splices costs memory as well as steps.** NOTES.md only warns of the steps. An 8 MiB
   file went through `relay f p 64`, then N processes in `relay p q 16`, and then `relay q g 16`, all
   by splice, with one slot in q and `--show totals`. That took 63 MB for N = 1, 629 MB for 100 and
   1.2 GB for 200, with the same totals and pages held. Without relays, 10,000 waiting splices took 6 s.
5. **A read of binary data can need ten times its size.** Reading 256 MiB of `"\xff\x00"` in one call
   with `--show steps` took 2.6 GB, and the disk allows a file four times as large.
