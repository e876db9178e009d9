back
1
BACK
back
3
 Back. 
3
1
b
quit
