page,line
15,27
16,29
18,13
23,11
24,9
26,17
28,5
