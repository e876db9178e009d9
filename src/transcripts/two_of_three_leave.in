agata
3
will the gifts to Agata, Boris, Clara and Dima
boris
3

clara
1
swap Agata and Dima
agata
clara
leave
clara
agata

clara
3

leave


2
will the gifts to Agata, Clara, Dima and Boris
dima

1


