back
boris
back
1
back
3
1
clara
2

b
d
c

quit
