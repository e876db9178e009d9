2
swap d with a


quit
