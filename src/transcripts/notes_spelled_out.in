a
will c a b d

b
Halve Agata's gift.
truth
c
reverse the note within
3
d
swap a b
reverse
halve b
a
d
b
help
d
c
d
d
a

b
1

quit
