# Why does wc never see the end? Add the line `sh close p.write` and run it again.
process sh
sh pipe p 2
sh fork ls
sh fork wc
wc close p.write
ls write p "a.txt\n"
ls exit
wc read p 99
wc read p 99
wc exit
