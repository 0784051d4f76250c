from,increment
0,5
100,10
500,50
