page,line
2,15
7,11
20,17
23,28
