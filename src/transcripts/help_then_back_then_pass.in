help
1

back
pass
Quit.
