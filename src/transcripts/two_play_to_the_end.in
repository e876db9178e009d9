boris
3
halve Agata's gift
dima
2
reverse the note within
boris
dima
dima
boris

boris
2
will the gifts to Boris, Agata, Dima and Clara
dima
1

boris

dima
boris

dima
1
reverse the note within
boris
1

dima

boris


dima
2

boris
3
halve Clara's gift
dima
agata
boris

