1


bakc
no
,
the
1
back
?
   
2
truth
nobody
x
