line 6: r pipe p 1
  → holds both ends of p
line 7: r fork a
  → a starts, and holds the same ends
line 8: r fork b
  → b starts, and holds the same ends
line 9: r close p.write
  → closed
line 10: a relay f p 3 by copy
  copied 3 bytes out of page #0
  → read 3 bytes: "ABC"
line 10: a relay f p 3 by copy  (continued)
  copied 3 bytes into new page #18
  → wrote 3 bytes, guaranteed whole
line 10: a relay f p 3 by copy  (continued)
  copied 1 byte out of page #0
  copied 2 bytes out of page #1
  → read 3 bytes: "ABC"
line 10: a relay f p 3 by copy  (continued)
  → waits for a free slot in p
line 12: b relay g p 1 by copy
  copied 1 byte out of page #14
  → read 1 byte: "x"
line 12: b relay g p 1 by copy  (continued)
  copied 1 byte onto the end of page #18
  → wrote 1 byte, guaranteed whole
line 12: b relay g p 1 by copy  (continued)
  copied 1 byte out of page #14
  → read 1 byte: "x"
line 12: b relay g p 1 by copy  (continued)
  → waits for a free slot in p
line 14: r relay p out 4 by splice
  moved page #18, with 4 bytes
  → spliced 4 bytes
line 14: r relay p out 4 by splice  (continued)
  → waits for data in p
line 10: a relay f p 3 by copy  (resumed)
  copied 3 bytes into new page #19
  → wrote 3 bytes, guaranteed whole
line 10: a relay f p 3 by copy  (continued)
  copied 2 bytes out of page #1
  copied 1 byte out of page #2
  → read 3 bytes: "ABC"
line 10: a relay f p 3 by copy  (continued)
  → waits for a free slot in p
line 14: r relay p out 4 by splice  (resumed)
  copied 3 bytes into new page #20
  → spliced 3 bytes
line 14: r relay p out 4 by splice  (continued)
  → waits for data in p
line 12: b relay g p 1 by copy  (resumed)
  copied 1 byte into new page #19
  → wrote 1 byte, guaranteed whole
line 12: b relay g p 1 by copy  (continued)
  copied 1 byte out of page #14
  → read 1 byte: "x"
line 12: b relay g p 1 by copy  (continued)
  copied 1 byte onto the end of page #19
  → wrote 1 byte, guaranteed whole
line 12: b relay g p 1 by copy  (continued)
  copied 1 byte out of page #14
  → read 1 byte: "x"
line 12: b relay g p 1 by copy  (continued)
  copied 1 byte onto the end of page #19
  → wrote 1 byte, guaranteed whole
line 12: b relay g p 1 by copy  (continued)
  copied 1 byte out of page #15
  → read 1 byte: "x"
line 12: b relay g p 1 by copy  (continued)
  copied 1 byte onto the end of page #19
  → wrote 1 byte, guaranteed whole
line 12: b relay g p 1 by copy  (continued)
  copied 1 byte out of page #15
  → read 1 byte: "x"
line 12: b relay g p 1 by copy  (continued)
  → waits for a free slot in p
line 14: r relay p out 4 by splice  (resumed)
  copied 1 byte into page #20
  copied 3 bytes into new page #21
  → spliced 4 bytes
line 14: r relay p out 4 by splice  (continued)
  → waits for data in p
line 10: a relay f p 3 by copy  (resumed)
  copied 3 bytes into new page #19
  → wrote 3 bytes, guaranteed whole
line 10: a relay f p 3 by copy  (continued)
  copied 3 bytes out of page #2
  → read 3 bytes: "ABC"
line 10: a relay f p 3 by copy  (continued)
  → waits for a free slot in p
line 14: r relay p out 4 by splice  (resumed)
  copied 1 byte into page #21
  copied 2 bytes into new page #22
  → spliced 3 bytes
line 14: r relay p out 4 by splice  (continued)
  → waits for data in p
line 12: b relay g p 1 by copy  (resumed)
  copied 1 byte into new page #19
  → wrote 1 byte, guaranteed whole
line 12: b relay g p 1 by copy  (continued)
  copied 1 byte out of page #15
  → read 1 byte: "x"
line 12: b relay g p 1 by copy  (continued)
  copied 1 byte onto the end of page #19
  → wrote 1 byte, guaranteed whole
line 12: b relay g p 1 by copy  (continued)
  copied 1 byte out of page #15
  → read 1 byte: "x"
line 12: b relay g p 1 by copy  (continued)
  copied 1 byte onto the end of page #19
  → wrote 1 byte, guaranteed whole
line 12: b relay g p 1 by copy  (continued)
  copied 1 byte out of page #16
  → read 1 byte: "x"
line 12: b relay g p 1 by copy  (continued)
  copied 1 byte onto the end of page #19
  → wrote 1 byte, guaranteed whole
line 12: b relay g p 1 by copy  (continued)
  copied 1 byte out of page #16
  → read 1 byte: "x"
line 12: b relay g p 1 by copy  (continued)
  → waits for a free slot in p
line 14: r relay p out 4 by splice  (resumed)
  copied 2 bytes into page #22
  copied 2 bytes into new page #23
  → spliced 4 bytes
line 14: r relay p out 4 by splice  (continued)
  → waits for data in p
line 10: a relay f p 3 by copy  (resumed)
  copied 3 bytes into new page #19
  → wrote 3 bytes, guaranteed whole
line 10: a relay f p 3 by copy  (continued)
  copied 3 bytes out of page #3
  → read 3 bytes: "ABC"
line 10: a relay f p 3 by copy  (continued)
  → waits for a free slot in p
line 14: r relay p out 4 by splice  (resumed)
  copied 2 bytes into page #23
  copied 1 byte into new page #24
  → spliced 3 bytes
line 14: r relay p out 4 by splice  (continued)
  → waits for data in p
line 12: b relay g p 1 by copy  (resumed)
  copied 1 byte into new page #19
  → wrote 1 byte, guaranteed whole
line 12: b relay g p 1 by copy  (continued)
  copied 1 byte out of page #16
  → read 1 byte: "x"
line 12: b relay g p 1 by copy  (continued)
  copied 1 byte onto the end of page #19
  → wrote 1 byte, guaranteed whole
line 12: b relay g p 1 by copy  (continued)
  copied 1 byte out of page #16
  → read 1 byte: "x"
line 12: b relay g p 1 by copy  (continued)
  copied 1 byte onto the end of page #19
  → wrote 1 byte, guaranteed whole
line 12: b relay g p 1 by copy  (continued)
  copied 1 byte out of page #17
  → read 1 byte: "x"
line 12: b relay g p 1 by copy  (continued)
  copied 1 byte onto the end of page #19
  → wrote 1 byte, guaranteed whole
line 12: b relay g p 1 by copy  (continued)
  copied 1 byte out of page #17
  → read 1 byte: "x"
line 12: b relay g p 1 by copy  (continued)
  → waits for a free slot in p
line 14: r relay p out 4 by splice  (resumed)
  copied 3 bytes into page #24
  copied 1 byte into new page #25
  → spliced 4 bytes
line 14: r relay p out 4 by splice  (continued)
  → waits for data in p
line 10: a relay f p 3 by copy  (resumed)
  copied 3 bytes into new page #19
  → wrote 3 bytes, guaranteed whole
line 10: a relay f p 3 by copy  (continued)
  copied 1 byte out of page #3
  copied 2 bytes out of page #4
  → read 3 bytes: "ABC"
line 10: a relay f p 3 by copy  (continued)
  → waits for a free slot in p
line 14: r relay p out 4 by splice  (resumed)
  copied 3 bytes into page #25
  → spliced 3 bytes
line 14: r relay p out 4 by splice  (continued)
  → waits for data in p
line 12: b relay g p 1 by copy  (resumed)
  copied 1 byte into new page #19
  → wrote 1 byte, guaranteed whole
line 12: b relay g p 1 by copy  (continued)
  copied 1 byte out of page #17
  → read 1 byte: "x"
line 12: b relay g p 1 by copy  (continued)
  copied 1 byte onto the end of page #19
  → wrote 1 byte, guaranteed whole
line 12: b relay g p 1 by copy  (continued)
  copied 1 byte out of page #17
  → read 1 byte: "x"
line 12: b relay g p 1 by copy  (continued)
  copied 1 byte onto the end of page #19
  → wrote 1 byte, guaranteed whole
line 12: b relay g p 1 by copy  (continued)
  → sees the end of the data
line 13: b exit  (held up until now)
  → exited, which closes its ends
line 14: r relay p out 4 by splice  (resumed)
  copied 3 bytes into new page #26
  → spliced 3 bytes
line 14: r relay p out 4 by splice  (continued)
  → waits for data in p
line 10: a relay f p 3 by copy  (resumed)
  copied 3 bytes into new page #19
  → wrote 3 bytes, guaranteed whole
line 10: a relay f p 3 by copy  (continued)
  copied 2 bytes out of page #4
  copied 1 byte out of page #5
  → read 3 bytes: "ABC"
line 10: a relay f p 3 by copy  (continued)
  → waits for a free slot in p
line 14: r relay p out 4 by splice  (resumed)
  copied 1 byte into page #26
  copied 2 bytes into new page #27
  → spliced 3 bytes
line 14: r relay p out 4 by splice  (continued)
  → waits for data in p
line 10: a relay f p 3 by copy  (resumed)
  copied 3 bytes into new page #19
  → wrote 3 bytes, guaranteed whole
line 10: a relay f p 3 by copy  (continued)
  copied 3 bytes out of page #5
  → read 3 bytes: "ABC"
line 10: a relay f p 3 by copy  (continued)
  → waits for a free slot in p
line 14: r relay p out 4 by splice  (resumed)
  copied 2 bytes into page #27
  copied 1 byte into new page #28
  → spliced 3 bytes
line 14: r relay p out 4 by splice  (continued)
  → waits for data in p
line 10: a relay f p 3 by copy  (resumed)
  copied 3 bytes into new page #19
  → wrote 3 bytes, guaranteed whole
line 10: a relay f p 3 by copy  (continued)
  copied 3 bytes out of page #6
  → read 3 bytes: "ABC"
line 10: a relay f p 3 by copy  (continued)
  → waits for a free slot in p
line 14: r relay p out 4 by splice  (resumed)
  copied 3 bytes into page #28
  → spliced 3 bytes
line 14: r relay p out 4 by splice  (continued)
  → waits for data in p
line 10: a relay f p 3 by copy  (resumed)
  copied 3 bytes into new page #19
  → wrote 3 bytes, guaranteed whole
line 10: a relay f p 3 by copy  (continued)
  copied 1 byte out of page #6
  copied 2 bytes out of page #7
  → read 3 bytes: "ABC"
line 10: a relay f p 3 by copy  (continued)
  → waits for a free slot in p
line 14: r relay p out 4 by splice  (resumed)
  copied 3 bytes into new page #29
  → spliced 3 bytes
line 14: r relay p out 4 by splice  (continued)
  → waits for data in p
line 10: a relay f p 3 by copy  (resumed)
  copied 3 bytes into new page #19
  → wrote 3 bytes, guaranteed whole
line 10: a relay f p 3 by copy  (continued)
  copied 2 bytes out of page #7
  copied 1 byte out of page #8
  → read 3 bytes: "ABC"
line 10: a relay f p 3 by copy  (continued)
  → waits for a free slot in p
line 14: r relay p out 4 by splice  (resumed)
  copied 1 byte into page #29
  copied 2 bytes into new page #30
  → spliced 3 bytes
line 14: r relay p out 4 by splice  (continued)
  → waits for data in p
line 10: a relay f p 3 by copy  (resumed)
  copied 3 bytes into new page #19
  → wrote 3 bytes, guaranteed whole
line 10: a relay f p 3 by copy  (continued)
  copied 3 bytes out of page #8
  → read 3 bytes: "ABC"
line 10: a relay f p 3 by copy  (continued)
  → waits for a free slot in p
line 14: r relay p out 4 by splice  (resumed)
  copied 2 bytes into page #30
  copied 1 byte into new page #31
  → spliced 3 bytes
line 14: r relay p out 4 by splice  (continued)
  → waits for data in p
line 10: a relay f p 3 by copy  (resumed)
  copied 3 bytes into new page #19
  → wrote 3 bytes, guaranteed whole
line 10: a relay f p 3 by copy  (continued)
  copied 3 bytes out of page #9
  → read 3 bytes: "ABC"
line 10: a relay f p 3 by copy  (continued)
  → waits for a free slot in p
line 14: r relay p out 4 by splice  (resumed)
  copied 3 bytes into page #31
  → spliced 3 bytes
line 14: r relay p out 4 by splice  (continued)
  → waits for data in p
line 10: a relay f p 3 by copy  (resumed)
  copied 3 bytes into new page #19
  → wrote 3 bytes, guaranteed whole
line 10: a relay f p 3 by copy  (continued)
  copied 1 byte out of page #9
  copied 2 bytes out of page #10
  → read 3 bytes: "ABC"
line 10: a relay f p 3 by copy  (continued)
  → waits for a free slot in p
line 14: r relay p out 4 by splice  (resumed)
  copied 3 bytes into new page #32
  → spliced 3 bytes
line 14: r relay p out 4 by splice  (continued)
  → waits for data in p
line 10: a relay f p 3 by copy  (resumed)
  copied 3 bytes into new page #19
  → wrote 3 bytes, guaranteed whole
line 10: a relay f p 3 by copy  (continued)
  copied 2 bytes out of page #10
  copied 1 byte out of page #11
  → read 3 bytes: "ABC"
line 10: a relay f p 3 by copy  (continued)
  → waits for a free slot in p
line 14: r relay p out 4 by splice  (resumed)
  copied 1 byte into page #32
  copied 2 bytes into new page #33
  → spliced 3 bytes
line 14: r relay p out 4 by splice  (continued)
  → waits for data in p
line 10: a relay f p 3 by copy  (resumed)
  copied 3 bytes into new page #19
  → wrote 3 bytes, guaranteed whole
line 10: a relay f p 3 by copy  (continued)
  copied 3 bytes out of page #11
  → read 3 bytes: "ABC"
line 10: a relay f p 3 by copy  (continued)
  → waits for a free slot in p
line 14: r relay p out 4 by splice  (resumed)
  copied 2 bytes into page #33
  copied 1 byte into new page #34
  → spliced 3 bytes
line 14: r relay p out 4 by splice  (continued)
  → waits for data in p
line 10: a relay f p 3 by copy  (resumed)
  copied 3 bytes into new page #19
  → wrote 3 bytes, guaranteed whole
line 10: a relay f p 3 by copy  (continued)
  copied 3 bytes out of page #12
  → read 3 bytes: "ABC"
line 10: a relay f p 3 by copy  (continued)
  → waits for a free slot in p
line 14: r relay p out 4 by splice  (resumed)
  copied 3 bytes into page #34
  → spliced 3 bytes
line 14: r relay p out 4 by splice  (continued)
  → waits for data in p
line 10: a relay f p 3 by copy  (resumed)
  copied 3 bytes into new page #19
  → wrote 3 bytes, guaranteed whole
line 10: a relay f p 3 by copy  (continued)
  copied 1 byte out of page #12
  copied 2 bytes out of page #13
  → read 3 bytes: "ABC"
line 10: a relay f p 3 by copy  (continued)
  → waits for a free slot in p
line 14: r relay p out 4 by splice  (resumed)
  copied 3 bytes into new page #35
  → spliced 3 bytes
line 14: r relay p out 4 by splice  (continued)
  → waits for data in p
line 10: a relay f p 3 by copy  (resumed)
  copied 3 bytes into new page #19
  → wrote 3 bytes, guaranteed whole
line 10: a relay f p 3 by copy  (continued)
  → sees the end of the data
line 11: a exit  (held up until now)
  → exited, which closes its ends
line 14: r relay p out 4 by splice  (resumed)
  copied 1 byte into page #35
  copied 2 bytes into new page #36
  → spliced 3 bytes
line 14: r relay p out 4 by splice  (continued)
  → sees the end of the data
line 15: r read out 99
  copied 4 bytes out of page #18
  copied 4 bytes out of page #20
  copied 4 bytes out of page #21
  copied 4 bytes out of page #22
  copied 4 bytes out of page #23
  copied 4 bytes out of page #24
  copied 4 bytes out of page #25
  copied 4 bytes out of page #26
  copied 4 bytes out of page #27
  copied 4 bytes out of page #28
  copied 4 bytes out of page #29
  copied 4 bytes out of page #30
  copied 4 bytes out of page #31
  copied 4 bytes out of page #32
  copied 4 bytes out of page #33
  copied 4 bytes out of page #34
  and 2 more transfers
  → read 70 bytes: "ABCxABCxxxxABCxxxxABCxxxxABCxxxABCABCABCABCABCABCABCABCABCABCABCABCABC"
end of script
  line 10: a relayed 54 bytes in 37 calls: 108 copied, 0 moved, 0 shared
  line 12: b relayed 16 bytes in 33 calls: 32 copied, 0 moved, 0 shared
  line 14: r relayed 70 bytes in 23 calls: 66 copied, 4 moved, 0 shared
  bytes: 276 copied, 4 moved, 0 shared; pages: 36 held, 37 at most
