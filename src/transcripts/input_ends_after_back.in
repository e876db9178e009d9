a
2
back
