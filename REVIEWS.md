# Reviews
The owner has settled all eleven questions below. README.md and NOTES.md say what holds today.

## 2027-01-07, at 56cfa80
**No bug found.** Five things are for the owner to decide, below.

### What was tried
- 1,000 random books with one to four readers, planted errors, rulings and chapters, against a
  separate exact calculation. Chances, verdicts and exit codes agreed. `--brief` kept the exit code,
  the messages and the order of the chapters.
- 4,000 random files of whole rows, with ditto marks and other quotation marks in their notes, under
  all four separators. Each had every row counted, or was refused.
- By hand: byte-order marks, other encodings and line endings, two files joined into one, the largest
  numbers, odd titles and file names, the edges of each option, and moves that meet other rulings or
  planted errors. Also links, pipes, a sheet piped back in, and full or closed output.
- Up to ten readers, 400 chapters and the highest ceiling, and large tables with `--all` and
  `--fractions`.

### For the owner to decide
The documents give the rule behind each of these, but each could hurt. The worst is first. ann.csv
and bob.csv are those in example/.

1. **A copy that isn't an exact second reader passes a book with no warning.** Alone,
   `ann.csv --ceiling 50` has a chance of 3%.
   - Add an earlier save of her file, which lacks its last row. The chance is 90%, and the book
     passes `--confidence 85%`.
   - Give a copy of her file to `--planted`. The book passes at 95%, with 0 found.

   Should near copies, and planted errors that are just one reader's marks, get the warning too?
2. **A misspelled `ceiling` column is ignored if there's a `--ceiling`.** Take the chapter `A,1,30,90`
   under the heading `chapter,first_page,last_page,celing`, with
   `ann.csv bob.csv --ceiling 24 --confidence 50%`. It passes at 54%. Spelled right, it's sent back
   at 34%. The full report shows the ceiling that was used, but `--brief` gives no sign of it.
3. **Quotation marks and odd headings can still lose marks with no warning.** ` / ` is a line break.
   - `page,line,note,fixed / 1,1,teh,y / 2,5," / 3,7,recieve / 4,2,",y` counts 2 of its 4 marks.
     Two lines leave off the last cell, so they aren't whole rows. Without the ditto marks, that
     would get the file refused.
   - `page,line,note," / 1,1,teh,x / 2,2,",y` counts neither mark. Each line is a whole row, so this
     is an exception to rule 7 in NOTES.md, though README.md warns of it.
   - `page;line;see also: book, page, line / 1;1;a,5,6 / 2;2;x;y,7,8` has one semicolon too many, so
     it's read by its commas, as marks at 5,6 and 7,8. README.md warns of such headings too.
4. **`--brief` rounds down, where its ticket asks for the nearest whole percent.** In README.md's
   example with rulings, The Storm's 83.58% reads `83%`, and the ticket would have `84%`. No verdict
   changes. This is the open question in NOTES.md.
5. **A ceiling within the limit can still run for minutes without a word.** Twenty chapters with 287
   errors found by three readers took 4 minutes 46 seconds with `--ceiling 100000 --brief`. With
   10,000 they took 2 seconds. One chapter at 100,000 took about 4 seconds with two readers, 15 with
   three, 34 with five and 90 with ten. README.md says to set the ceiling generously, and gives the
   time for two readers only.

### What's called proved
In a scratch copy, these five slips together left all 144 claims proved:
- The last line goes by the first chapter alone.
- Every chapter's details are the first chapter's.
- The brief table ignores the rule of whole percents.
- A mark's page and line are swapped after they're read.
- A chapter's valid ceiling is refused.

The program has none of them. README.md now says where those proofs stop.

## 2027-01-07, second review, at dbdc502
**No bug found.** The code is the same as above, and those five questions are still open. Six more
follow. This review didn't go over what's called proved.

### What was tried
- 500 random books through three rounds of queries and rulings, with a reader joining each time.
  Each sheet was saved again with its rows and columns shuffled, under any of the four separators.
  Every ruling carried over, and the exact chances were those for files corrected separately, with
  the readers in reverse order.
- 6,000 runs with one of the five example files damaged or cut short. None panicked or printed a
  terminal code, and each refusal was one line, with no report.
- By hand: files given in the wrong role, invisible characters, lone CRs, named pipes, a file name
  that isn't UTF-8, titles in other scripts or like the report's own words, row numbers after blank
  lines and long notes, and a full or closed standard error.
- Up to 30,000 errors in a chapter, 1,000 chapters, a high `--allow`, and `--fractions` for readers
  with little overlap.

### For the owner to decide
Each follows a rule in the documents, but could hurt. The worst is first. The files are those in
example/, unless they're described.

1. **A merged list of everyone's marks passes a book with no warning.** `ann.csv bob.csv --ceiling 50`
   is sent back at 34%. Add a file with the columns `reader,page,line` that has the rows of both, as
   `*.csv` would if it's in the readers' folder. It's taken for a third reader who missed nothing,
   and the book passes at 96%. It's a copy of neither file, so a warning of near copies might miss
   it too.
2. **A second file of planted errors counts as the book's own.** Put the first two rows of planted.csv
   in plant1.csv and the rest in plant2.csv. The shell's `--planted plant?.csv` then makes plant2.csv
   a reader. With `ann.csv bob.csv --ceiling 23 --allow 1`, the book has 22 found and passes at 100%.
   With planted.csv, it has 20 and is sent back at 64%. That verdict needs a tight ceiling, but the
   count is wrong under any, and `--brief` doesn't name the readers.
3. **A `ceiling` column that looks right can be ignored.** This is the first review's second case
   with nothing misspelled: a no-break space after `ceiling`, or a zero-width space before it, as
   pasted text may have. The chapter passes at 54%, where its own ceiling sends it back at 34%.
4. **An old `stet` drops a new reader's mark, and the report doesn't say so.** Let cy.csv have
   `16,29 / 21,28 / 22,4 / 23,13 / 15,27 / 18,13 / 23,11 / 24,9`, so that it seconds all four places
   that rulings.csv rules `stet`. Add it to README.md's command with `--rulings`. The Storm passes at
   95%, where it's sent back at 75% without the rulings. The ticket asks for this, but the only sign
   is a second name under `marked_by` in a new sheet. Should such places be pointed out?
5. **`--brief` doesn't show a planted error that nobody caught.** Take
   `ann.csv bob.csv --planted planted.csv --ceiling 50 --allow 4 --confidence 90% --brief`. The
   production desk reads "No further pass is needed", with the planted error at page 23 line 28
   still unmarked. Only the full report lists it.
6. **`--fractions` can take minutes and gigabytes for five marks.** Give one reader
   `1,1 / 2,2 / 3,3` and another `1,1 / 4,4 / 5,5`. With `--ceiling 10000`, the full report is 174 MB
   and takes 6 seconds. With 30,000 it's 1.6 GB, and takes 2 minutes and 3.6 GB of memory. With
   100,000, it had printed nothing when it was stopped after 200 seconds. Without `--fractions`, that
   takes 6 seconds. README.md says only that it needs "far more" memory.
