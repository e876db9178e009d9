b
1

d
1

b

d

leave
b

leave
quit
