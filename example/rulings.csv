page,line,ruling,to_page,to_line,marked_by
4,25,keep,,,example/ann.csv
16,29,stet,,,example/ann.csv
21,28,stet,,,example/bob.csv
22,4,stet,,,example/ann.csv
23,13,stet,,,example/bob.csv
23,23,move,23,28,example/ann.csv
26,17,,,,example/bob.csv
