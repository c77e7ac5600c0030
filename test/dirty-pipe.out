start: a page has 16 bytes, which is the guaranteed size
  file passwd: 10 bytes
         #0 │root:x:0:0······│

line 5: eve pipe p 2
  → holds both ends of p
  pipe p: 0 of 2 slots; writers: eve; readers: eve
   ╭→ 0  empty
   ╰─ 1  empty
  bytes: 0 copied, 0 moved, 0 shared; pages: 1 held, 1 at most

line 6: eve splice passwd p 5
  shared 5 bytes of page #0
  → spliced 5 bytes
  pipe p: 1 of 2 slots; writers: eve; readers: eve
   ╭→ 0  #0 │root:···········│ read next, shared by 2
   ╰─ 1  empty
  file passwd: 10 bytes
         #0 │root:x:0:0······│ shared by 2
  bytes: 0 copied, 0 moved, 5 shared; pages: 1 held, 1 at most

line 7: eve write p ":"
  copied 1 byte into new page #1, because the last page is shared
  → wrote 1 byte, guaranteed whole
  pipe p: 2 of 2 slots; writers: eve; readers: eve
   ╭→ 0  #0 │root:···········│ read next, shared by 2
   ╰─ 1  #1 │:···············│ room for 15 more bytes
  bytes: 1 copied, 0 moved, 5 shared; pages: 2 held, 2 at most

line 8: eve read passwd 99
  copied 10 bytes out of page #0
  → read 10 bytes: "root:x:0:0"
  pipe p: 2 of 2 slots; writers: eve; readers: eve
   ╭→ 0  #0 │root:···········│ read next, shared by 2
   ╰─ 1  #1 │:···············│ room for 15 more bytes
  file passwd: 10 bytes
         #0 │root:x:0:0······│ shared by 2
  bytes: 11 copied, 0 moved, 5 shared; pages: 2 held, 2 at most

end of script
  bytes: 11 copied, 0 moved, 5 shared; pages: 2 held, 2 at most
