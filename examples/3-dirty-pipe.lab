# In 2022, Linux let a write join a page that a pipe shared with a file, and so change the file.
# That bug was called Dirty Pipe. Here the same attack gets a page of its own.
file passwd "root:x:0:0"
process eve
eve pipe p 2
eve splice passwd p 5
eve write p ":"         # would land on the x
eve read passwd 99
