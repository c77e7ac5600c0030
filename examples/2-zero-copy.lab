# A file reaches two others through two pipes, and not one byte is copied.
pagesize 8
file poem "pages go by hand"
file backup
file log
process ann
ann pipe p 2
ann pipe q 2
ann splice poem p 16    # shares the file's pages
ann tee p q 16          # shares them again
ann splice p backup 16  # moves them
ann splice q log 16
ann exit
