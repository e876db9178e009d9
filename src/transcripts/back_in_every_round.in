1
back
2

a

3
back
1
3


2
back
1
back
2
will d c b a
d

1
back
3
reverse

