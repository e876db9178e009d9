
dima
1
help
Clara.
leave
2
quit
