2
ba
back 2
help
back

4
1
2
b

back
quit
