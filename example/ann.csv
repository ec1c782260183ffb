page,line
1,11
2,3
2,15
2,21
3,16
4,25
5,28
7,11
7,14
8,22
9,26
12,18
15,27
16,29
18,13
20,17
22,4
23,11
23,23
24,9
