a
1
2
b
1
2
a
c
leave

quit
