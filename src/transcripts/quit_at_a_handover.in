a
1
will d c b a
Boris
2

CL
3
1
d
1

agata
clara
b

c
agata
dima
boris

boris
3

quit
