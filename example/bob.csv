page,line
1,11
2,3
2,15
2,21
3,16
5,28
7,11
7,14
8,22
9,26
12,18
15,27
18,13
20,17
21,28
23,11
23,13
24,9
26,17
