# Reviews

## 2027-01-07, at 56cfa80
**No bug found.** Five things are for the owner to decide, below.

### What was tried
- 1,000 random books with one to four readers, planted errors, rulings and chapters, against a
  separate exact calculation. Chances, verdicts and exit codes agreed. `--brief` kept the exit code,
  the messages and the order of the chapters.
- 4,000 random files of whole rows, with ditto marks and other quotation marks in their notes, under
  all four separators. Each had every row counted, or was refused.
- By hand: byte-order marks, other encodings and line endings, two files joined into one, the largest
  numbers, odd titles and file names, the edges of each option, and moves that meet other rulings or
  planted errors. Also links, pipes, a sheet piped back in, and full or closed output.
- Up to ten readers, 400 chapters and the highest ceiling, and large tables with `--all` and
  `--fractions`.

### For the owner to decide
The documents give the rule behind each of these, but each could hurt. The worst is first. ann.csv
and bob.csv are those in example/.

1. **A copy that isn't an exact second reader passes a book with no warning.** Alone,
   `ann.csv --ceiling 50` has a chance of 3%.
   - Add an earlier save of her file, which lacks its last row. The chance is 90%, and the book
     passes `--confidence 85%`.
   - Give a copy of her file to `--planted`. The book passes at 95%, with 0 found.

   Should near copies, and planted errors that are just one reader's marks, get the warning too?
2. **A misspelled `ceiling` column is ignored if there's a `--ceiling`.** Take the chapter `A,1,30,90`
   under the heading `chapter,first_page,last_page,celing`, with
   `ann.csv bob.csv --ceiling 24 --confidence 50%`. It passes at 54%. Spelled right, it's sent back
   at 34%. The full report shows the ceiling that was used, but `--brief` gives no sign of it.
3. **Quotation marks and odd headings can still lose marks with no warning.** ` / ` is a line break.
   - `page,line,note,fixed / 1,1,teh,y / 2,5," / 3,7,recieve / 4,2,",y` counts 2 of its 4 marks.
     Two lines leave off the last cell, so they aren't whole rows. Without the ditto marks, that
     would get the file refused.
   - `page,line,note," / 1,1,teh,x / 2,2,",y` counts neither mark. Each line is a whole row, so this
     is an exception to rule 7 in NOTES.md, though README.md warns of it.
   - `page;line;see also: book, page, line / 1;1;a,5,6 / 2;2;x;y,7,8` has one semicolon too many, so
     it's read by its commas, as marks at 5,6 and 7,8. README.md warns of such headings too.
4. **`--brief` rounds down, where its ticket asks for the nearest whole percent.** In README.md's
   example with rulings, The Storm's 83.58% reads `83%`, and the ticket would have `84%`. No verdict
   changes. This is the open question in NOTES.md.
5. **A ceiling within the limit can still run for minutes without a word.** Twenty chapters with 287
   errors found by three readers took 4 minutes 46 seconds with `--ceiling 100000 --brief`. With
   10,000 they took 2 seconds. One chapter at 100,000 took about 4 seconds with two readers, 15 with
   three, 34 with five and 90 with ten. README.md says to set the ceiling generously, and gives the
   time for two readers only.

### What's called proved
In a scratch copy, these five slips together left all 144 claims proved:
- The last line goes by the first chapter alone.
- Every chapter's details are the first chapter's.
- The brief table ignores the rule of whole percents.
- A mark's page and line are swapped after they're read.
- A chapter's valid ceiling is refused.

The program has none of them. README.md now says where those proofs stop.
