# One file goes through a pipe twice. Copying handles each byte four times, and splicing copies only
# the last page, which isn't full. Compare the relays in the ending, with --show totals. Then change
# each 32 to 12, to see what splicing gains when it doesn't line up with the pages.
file poem "Whose pages these are I think I know. His file is on the disk, though."
file copied
file spliced

process cat
cat pipe p 2
cat fork saver
saver close p.write
saver relay p copied 32 by copy     # waits for data
cat relay poem p 32 by copy
cat exit                            # lets saver see the end

process sender
sender pipe q 2
sender fork keeper
keeper close q.write
keeper relay q spliced 32 by splice
sender relay poem q 32 by splice
sender exit
