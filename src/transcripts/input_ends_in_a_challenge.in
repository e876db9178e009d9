a
2
1
b
1

c
1

d
3
2
a
d
b
agata
