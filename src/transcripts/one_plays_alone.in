1
2
a
quit
