pass
a
pass
2
pass
3
c
1

a
p
pass dima
 Pass. 
c
PASS
pass
quit
