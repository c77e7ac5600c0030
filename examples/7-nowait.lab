# With nowait, one process can serve both ends of a pipe and never get stuck. Take the word off each
# line in turn, to see where the process would have waited.
pagesize 4
file log
process a
a pipe p 2
a read p 4 nowait                   # there's nothing yet
a write p "abcdefghij" nowait       # only two pages go in
a write p "ij" nowait               # the rest has to be tried again
a relay p log 16 by copy nowait     # saves what's there now
a write p "ij" nowait
a relay p log 16 by copy nowait
a read log 99
