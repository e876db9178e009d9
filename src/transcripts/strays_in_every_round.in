1

pass
q

q
2
3
no
yes

3
q

Q
pass
leave

1
reverse
a
d
