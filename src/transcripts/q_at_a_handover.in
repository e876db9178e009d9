a
1

b
1

q
a
q
d
b

quit
