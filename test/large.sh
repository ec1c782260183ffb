#!/bin/sh
# Runs the built program on far more than a real book has.
set -eu

# Every line of 5,000 pages has an error. Each reader misses a different one in a hundred.
for reader in 0 1 2; do
  awk -v reader=$reader 'BEGIN {
    print "page,line"
    for (n = 0; n < 200000; n++) if (n % 100 != reader) print int(n / 40) + 1 "," n % 40 + 1
  }' > reader$reader.csv
done

awk 'BEGIN {
  print "chapter,first_page,last_page"
  for (n = 0; n < 200; n++) print "Chapter " n + 1 "," n * 25 + 1 "," n * 25 + 25
}' > chapters.csv

"$PROGRAM" reader0.csv reader1.csv reader2.csv --chapters chapters.csv --ceiling 3000 > out
grep -q '^All chapters  *200,000 ' out
grep -q '^No further pass is needed' out

"$PROGRAM" reader0.csv reader1.csv reader2.csv --chapters chapters.csv --ceiling 3000 --brief > out
test "$(wc -l < out)" -eq 206
test "$(grep -c '^Chapter [0-9]*  *1,000  *0.0  *99%  passes$' out)" -eq 200

# Nobody catches any of 200,000 planted errors, which are given from the last to the first.
awk 'BEGIN {
  print "page,line"
  for (n = 199999; n >= 0; n--) print int(n / 40) + 1 "," n % 40 + 41
}' > planted.csv
"$PROGRAM" reader0.csv reader1.csv --planted planted.csv --chapters chapters.csv --ceiling 1200 \
  --brief > out || test $? -eq 1
grep -q '^Planted and missed: page 1 line 41, page 1 line 42, .*, page 5000 line 80$' out
test "$(head -n 1 out | tr , '\n' | wc -l)" -eq 200000

# The highest ceiling leaves the odds of readers who agree all but unchanged.
head -n 101 reader0.csv > ann.csv
cp ann.csv bob.csv
"$PROGRAM" ann.csv bob.csv --ceiling 100000 > out
grep -q '^Whole book  *100  *0.0  99.00%  passes' out

# On each of 200,000 lines, two readers count one line apart. The first 1,000 marks of the late one
# are dropped, the next 1,000 kept, and the rest moved to the line that's suggested.
for late in 0 1; do
  awk -v late=$late 'BEGIN {
    print "page,line"
    for (n = 0; n < 200000; n++) print int(n / 40) + 1 "," n % 40 * 5 + late
  }' > late$late.csv
done

"$PROGRAM" late0.csv late1.csv --queries > sheet.csv
test "$(wc -l < sheet.csv)" -eq 400001
awk -F, -v OFS=, '$6 == "late1.csv" { $3 = ++n <= 1000 ? "stet" : n <= 2000 ? "keep" : "move" } 1' \
  sheet.csv > ruled.csv
"$PROGRAM" late0.csv late1.csv --rulings ruled.csv --chapters chapters.csv --ceiling 3000 > out \
  || test $? -eq 1
grep -q '^Rulings: 1,000 stet, 198,000 move, 1,000 keep, 2,000 undecided$' out
grep -q '^All chapters  *201,000 ' out
grep -q '^Read again: Chapter 1 (pages 1-25); Chapter 2 (pages 26-50)$' out
