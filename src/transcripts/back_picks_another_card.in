1
back
2


quit
