# A write of more than a page can be interleaved with another. One of a page or less can't.
pagesize 4
process sh
sh pipe p 2
sh fork big
sh fork small
big write p "AAAAAAAAAAAAAAAA"
small write p "bbbb"
sh read p 4
sh read p 4
sh read p 99
sh read p 99
