# Small writes join the last page while they fit in it whole, and the ring goes around.
pagesize 8
process ann
ann pipe p 3
ann write p "one "
ann write p "two "      # joins the same page
ann write p "three "
ann write p "four "     # isn't split, though two bytes are left
ann read p 10           # frees the first page, and its slot
ann write p "five "
