lot,opening,reserve
1,100,
2,100,
3,100,
4,50,
5,200,400
6,200,400
