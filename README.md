# Typos Still in the Book

When two proofreaders find mostly the same errors, few are probably left. `typos` weighs the overlap
between their marks, prints the exact odds for how many errors remain, and says which chapters to
read again.

    stet build -o tmp/typos
    tmp/typos example/ann.csv example/bob.csv --planted example/planted.csv \
      --chapters example/chapters.csv --allow 1 --confidence 90%

That prints a table of chances for each chapter, and then:

    Standard: a chance of at least 90% that at most 1 error remains.

    Chapter       Found  Expected left  Chance  Verdict
    The Harbor       10            0.2  97.27%  passes
    The Storm        10            4.0  21.25%  read again
    All chapters     20            4.2

    Read again: The Storm (pages 15-30)

To weigh the whole book as one, leave out the chapters:

    tmp/typos example/ann.csv example/bob.csv --planted example/planted.csv --ceiling 50

| Argument | Meaning |
|-|-|
| `MARKS...` | One CSV file for each reader, with the columns `page` and `line`. Marks on the same line of the same page are one error. |
| `--planted FILE` | The errors that you planted, in the same form. The report lists those that nobody caught. |
| `--chapters FILE` | A CSV file with the columns `chapter`, `first_page`, `last_page` and, if you like, `ceiling`. |
| `--rulings FILE` | Your rulings on doubtful marks, with the columns `page`, `line`, `ruling` and, for a move, `to_page` and `to_line`. |
| `--queries` | Prints a sheet of the doubtful marks in place of the report, for you to fill in and give to `--rulings`. |
| `--ceiling N` | The most errors that a chapter could have, found or not, apart from planted ones. It's needed for any chapter with no ceiling of its own. No ceiling can be above 100,000. |
| `--allow N`, `--confidence P%` | Your standard: a chance of at least P% that at most N errors remain in a chapter. The defaults are 0 and 95%. |
| `--all` | Gives every number its own row. Otherwise those at either end of a table share a row while their chances add up to less than 0.01%. |
| `--fractions` | Shows chances as exact fractions. Otherwise they're percentages, rounded down. |
| `--brief` | Prints only the missed planted errors and the end of the report, with its chances in whole percents, rounded down. |

In the column names of every file, a no-break space counts as an ordinary space, and a zero-width
space is ignored, so a heading may be pasted in.

It exits with 0 if every chapter passes, 1 if one should be read again, 2 for a mistake in the input
and 3 if the report couldn't be written. With `--queries` there's no verdict, so it exits with 0, 2
or 3.

Planted errors have to be in one file. The shell turns `--planted plant?.csv` into several names, and
all but the first would be taken for readers. So if a file's name comes straight after the planted
file's, the run is refused, with `--queries` too, unless all the readers are named right there, side
by side. `--planted planted.csv ann.csv bob.csv` works, so **a second planted file among those names
can't be noticed.** It's safest to name the readers first.

A second copy of one reader's file could pass a chapter that only one person has read. So if a reader
marked just the same places as an earlier one, a line on standard error says so. Good readers may
truly agree, so they're still weighed as two, and the report and the exit code don't change.

    typos: warning: copy.csv has the same marks as ann.csv

Only exact copies get that warning. **An earlier save of a reader's file, a merged list of everyone's
marks, or a reader's marks given as planted can pass an unfit book** with no warning, so check what
`*.csv` picks up.

A misspelled `ceiling` column is ignored like any other. So if the chapters' file has no `ceiling`
column, but has a column with a name that isn't read, there's this warning, after any about copies.
It doesn't change the report or the exit code either. An empty `ceiling` column silences it.

    typos: warning: chapters.csv has no ceiling column, so --ceiling is used for every chapter

## A brief report
For a report that fits in an email, add `--brief`. The first command above then prints just this:

    Planted and missed: page 23 line 28

    Standard: a chance of at least 90% that at most 1 error remains.

    Chapter       Found  Expected left  Chance  Verdict
    The Harbor       10            0.2     97%  passes
    The Storm        10            4.0     21%  read again
    All chapters     20            4.2

    Read again: The Storm (pages 15-30)

The first line lists every planted error that nobody caught, after any rulings, by page and then
line, so that none goes to print. If there's none, that line and the empty one are left out.

A printed chance is never higher than the exact one, so 99.6% reads `99%`, and only a certainty reads
`100%`. A chance below 1% reads `<1%`. Verdicts still go by the exact chance, so a chapter that reads
`97%` may pass a standard of 97.25%.

With `--rulings`, the "Rulings:" line comes first, and with `--fractions`, the chances are exact
fractions. `--all` has no effect on a brief report, and `--brief` has none on `--queries`. Refusals,
warnings and the exit code are the same as without it.

## Ruling on doubtful marks
Readers mark things that aren't errors, and count lines differently. Each such mark looks like an
error that the others missed, and can send a sound chapter back.

**1. Ask for a sheet** of the marks that just one reader made, apart from planted errors. That needs
no ceiling or chapters.

    tmp/typos example/ann.csv example/bob.csv --planted example/planted.csv --queries > sheet.csv

**2. Fill in its `ruling` column,** in any letter case. A ruling covers every reader's mark at its
place, and you may add a row for any other place that a reader marked.

| Ruling | Meaning |
|-|-|
| `stet` | It's no error, and the marks are dropped. |
| `move` | The marks count at `to_page`, `to_line` instead, whether or not anyone marked that place. |
| `keep` | It's a real error, counted as usual. |
| empty | It's undecided, and the row is ignored. |

example/rulings.csv is that sheet, with all but one row filled in:

    page,line,ruling,to_page,to_line,marked_by
    4,25,keep,,,example/ann.csv
    16,29,stet,,,example/ann.csv
    21,28,stet,,,example/bob.csv
    22,4,stet,,,example/ann.csv
    23,13,stet,,,example/bob.csv
    23,23,move,23,28,example/ann.csv
    26,17,,,,example/bob.csv

The sheet suggests a destination if there's a place on the same page, at most two lines away, that
is planted or another reader's and isn't this reader's. It takes the nearest, or of two, the lower
line number. Nothing moves until you write `move`. Two readers who are a line apart each get the
other's place, so move just one of them:

    4,10,,4,11,ann.csv
    4,11,move,4,10,bob.csv

**3. Give the sheet back.** Every count and check in the report then uses the marks as ruled. Only
the warning about copies goes by the files as given.

    tmp/typos example/ann.csv example/bob.csv --planted example/planted.csv \
      --chapters example/chapters.csv --allow 1 --confidence 90% --rulings example/rulings.csv

The report now ends:

    Rulings: 4 stet, 1 move, 1 keep, 1 undecided

    Standard: a chance of at least 90% that at most 1 error remains.

    Chapter       Found  Expected left  Chance  Verdict
    The Harbor       10            0.2  97.27%  passes
    The Storm         5            0.7  83.58%  read again
    All chapters     15            0.9

    Read again: The Storm (pages 15-30)

**4. When another reader joins,** ask for a new sheet with the old one. Your rulings are repeated,
and the undecided rows and their suggestions go by the marks as ruled. Columns of your own aren't
carried over. Save it under a new name, since `>` empties a file before `typos` can read it.
A `stet` also drops a later reader's mark at its place, and the report doesn't say so. The new sheet
names that reader under `marked_by`.

    tmp/typos example/ann.csv example/bob.csv cy.csv --planted example/planted.csv \
      --rulings example/rulings.csv --queries > sheet2.csv

These are refused, with the file's name and a row at fault:
- any other ruling, or a move without both whole numbers
- two rulings on one place, even alike
- a ruling on a place that no reader's file has
- `stet` or `move` on a planted error
- a move to a place that's itself ruled `stet` or `move`

A sheet that was taken for a reader would second every doubtful mark, so a reader's or planted file
is refused if it has a `ruling` column.

## Quotation marks and long notes
Quotation marks are read as CSV reads them, so a note between them may run over several lines. But
two ditto marks (`"`) in a column of notes look just the same, and would swallow the rows between
them. So a file is refused if two or more lines of one row each have enough separators to be a whole
row, which is one fewer than the heading has cells. Those inside quotation marks count too. The
message gives the line on which the row begins. In place of a ditto mark, write the word "ditto".

That also refuses a few real notes, such as this one, which has two commas on each line:

    page,line,note
    1,1,"should read:
    red, white, and blue"

To get around it, put the note on one line, or save the file with a separator that your notes don't
use, such as tabs.

The rule takes the heading as CSV reads it, so keep lone quotation marks out of the heading. One that
is closed in an earlier column of a later line makes the heading wider than any line. If no ordinary
row follows, that can't be told from a long heading over an empty sheet. And if the heading names the
columns under two separators, as `page;line;see also: book, page, line` does, the rule goes by the
one under which the rows are valid CSV.

## The odds
Say that the readers found D of the book's own errors between them, P errors were planted, and the
readers marked n1, n2, … errors of either kind. Each total N from D to the ceiling has the weight

    C(N, D) / (C(N + P, n1) × C(N + P, n2) × …)

and its chance is its share of all the weights. This assumes that the readers worked apart and that
all errors are equally visible. If some are much harder to see than others, more remain than it says.
With little overlap the odds lean on the ceiling, so set it generously. With one reader and nothing
planted, or with no marks at all, they come from the ceiling alone.

The time grows with the square of the ceiling. For two readers, a chapter took 0.02 seconds with a
ceiling of 10,000, and 3 seconds with 100,000, which is the limit. More readers take much longer at
100,000: a chapter took about 15 seconds with three, and 90 with ten.
Without overlap, a table has a row for nearly every number, and each row takes about 200 bytes of
memory. With `--fractions` it takes far more, and the report can run to gigabytes: five marks under a
ceiling of 30,000 printed 1.6 GB, in 2 minutes.

## What's proved and what's tested
The proofs cover the work from the marks, chapters and rulings that were read to the verdicts and the
exit code. Of reading the files and printing the report, they cover only pieces. **Putting those
pieces together is only tested,** even for the report's last line.

Proved, for whatever was read:
- **Rulings.** The book is weighed on the marks as ruled. A reader then has a place just if they
  marked it and it isn't ruled `stet` or `move`, or one of their marks was moved there. The planted
  errors don't change, and nobody loses one that they caught. Rulings are refused just for the last
  four reasons in the list above. Their order changes neither that nor the marks as ruled.
- **Queries.** The list behind the sheet has each place in the readers' files that's ruled on or
  undecided, once and in order, and no other. Each has your ruling, or the suggestion described
  above. If the list's rulings are given back, they're accepted, and give the same marks as before.
- **The count.** The errors found are exactly the places that some reader has after the rulings and
  that weren't planted, each counted once. Whenever there's a verdict, every such mark is in one
  chapter and no other, and each chapter is weighed on just its own marks.
- **Refusals.** After the rulings, a book is refused if and only if a mark or a planted error is in
  no chapter, or a ceiling is below the number found.
- **The odds.** The totals that are weighed run from the number found to the ceiling. The weights
  are in exactly the proportions above, with nothing lost by rounding, and the chances add up to 1.
  The expected number left is the average by those chances.
- **The verdict.** A chapter passes if and only if its exact chance meets the standard, with or
  without `--brief`. A standard of 100% is never met while the ceiling leaves room for too many
  errors. The chapters to read again are just those that don't pass.
- **Copies.** A reader is taken for a possible copy just when they have marks and an earlier reader
  gave exactly the same ones. They're matched with the first such reader.
- **The exit code.** Once the command line is accepted, it's 0 just when the whole report was
  written and every chapter passes, and 1 just when it was written and some chapter doesn't. It's
  something else only if reading or writing failed, or the rulings, the book or a name after the
  planted file's were refused. With `--queries` it's 0 just when the whole sheet was written, and is
  never 1.

Proved of the pieces of reading:
- **Your options.** The standard that decides has your `--allow`, and exactly the percentage that
  you typed. An undivided book has every page and your `--ceiling`. The readers' files, `--planted`
  and `--rulings` are never mixed up or left out.
- **One row of a file.** If it's accepted, it gives the ruling and the numbers that you wrote, each
  from the column with its name. A row of rulings is ignored just if its ruling is empty.
- **A chapter's own ceiling** comes before `--ceiling`, and is never accepted above 100,000.

Proved of the pieces of the report:
- **The rows of chances** cover each number that could remain, once and in order, with the exact
  chances for those numbers. Numbers share a row only if together they're below 0.01%.
- **A written chance.** A percentage is the exact chance rounded down, so it's 100% only for a
  certainty, and 0.00% only for an impossibility. In whole percents, it's `<1%` just for a chance
  below 1%. A fraction is the exact chance.
- **The rows of the summary.** Brief or not, there's one for each chapter, in order, and it says
  "passes" just if that chapter does. A row is made with the number found, the chance, and the
  expected number to the nearest tenth.
- **Missed planted errors.** The list behind the brief report's line has just the planted errors that
  no reader has after the rulings, by page and then line. That it's printed, and matches the full
  report, is only tested.
- **The last line** says that no further pass is needed just if all the chapters that it's given pass.

The proofs are about runs that finish. They don't rule out a panic, or running out of time or memory.
src/numerals.stet says what they take a written number to mean. Canceling a fraction's common factor
is checked on every call, and panics if it would change the value.

Only tested:
- The command line: splitting it into options, their defaults and limits, and noticing a file or an
  option that's given twice, or a name straight after the planted file's.
- Reading a file: finding its separator, and splitting it into a heading, rows and cells. That a
  well-formed file is accepted, and every row reaches the marks, the chapters or the rulings
  unchanged. Refusing rows that a quotation mark may have joined, or a sheet that's given as marks.
  That a pasted heading is read like a typed one.
- Putting the report together: that each row lands in its table, each table is under its own
  chapter, and the last line is given every chapter. That `--all`, `--fractions` and `--brief` take
  effect, including the choice of whole percents.
- The rest of the report's text: headings, titles, bars and spacing, the lines above each table
  (including your standard, the count of rulings and the missed planted errors), and the list after
  "Read again".
- Writing the sheet as CSV, including `marked_by`, and reading it back.
- That each possible copy gets its warning, with the right names, and that the warning of no
  `ceiling` column comes just when it should.
- That fractions are in their lowest terms, the wording of refusals and the row that they name, and
  which of 2 and 3 a failure exits with.

The formula itself is tested against a count of everything that up to three readers could find among
five errors. Every line of the built program's report is compared with a separate calculation in
Python, on 40 generated books, with and without `--all`, `--fractions` and `--brief`. Generated files
with quotation marks and line breaks in their notes test that no whole row is lost, and just which
files are refused.

On 300 generated books, the sheet and the refusals of rulings are compared with a plain model in
Python, and the report with the one for files that the model corrected. Each is tried again with
its rulings shuffled, and with its sheet given back unedited.
