q
Q
2
q.
qu
1
q
a
q

q
quit
