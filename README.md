# Typos Still in the Book

`typos` is a command for an editor who has to decide whether a book needs another proofreading. When
two proofreaders find mostly the same errors, few are probably left. `typos` weighs the overlap
between their marks, prints the exact odds for how many errors remain, and says which chapters to
read again.

## Weighing a book
Give it one CSV file for each reader, with the page and the line of each error that they marked.
Marks on the same line of the same page are one error, and marks on different lines are different
errors. example/ann.csv begins like this:

    page,line
    1,11
    2,3
    2,15

If you planted errors on purpose to test the readers, list them in the same way. To get a verdict on
each chapter, list the chapters too, as example/chapters.csv does:

    chapter,first_page,last_page,ceiling
    The Harbor,1,14,30
    The Storm,15,30,20

A chapter's *ceiling* is the most errors that it could have, found or not, apart from planted ones.
With little overlap the odds lean on the ceiling, so set it generously.

Then choose your *standard*. This run asks for a chance of at least 90% that at most 1 error remains
in a chapter. Run it from the project's folder:

    stet build -o tmp/typos
    tmp/typos example/ann.csv example/bob.csv --planted example/planted.csv \
      --chapters example/chapters.csv --allow 1 --confidence 90%

It prints:

    == The Harbor (pages 1-14) ==
    Marks: example/ann.csv 12, example/bob.csv 11
    Found: 10 errors of at most 30, 9 by more than one reader
    Planted: 2, 2 caught

    Remaining  Chance  Or fewer
            0  86.06%    86.06%  ##################################
            1  11.20%    97.27%  ####
            2   2.05%    99.33%
            3   0.47%    99.80%
            4   0.13%    99.93%
            5   0.04%    99.97%
            6   0.01%    99.99%
         7-20  <0.01%   100.00%

    == The Storm (pages 15-30) ==
    Marks: example/ann.csv 8, example/bob.csv 8
    Found: 10 errors of at most 20, 4 by more than one reader
    Planted: 2, 1 caught (missed: page 23 line 28)

    Remaining  Chance  Or fewer
            0   8.08%     8.08%  ###
            1  13.16%    21.25%  #####
            2  14.50%    35.75%  #####
            3  13.68%    49.44%  #####
            4  11.97%    61.42%  ####
            5  10.07%    71.49%  ####
            6   8.28%    79.78%  ###
            7   6.74%    86.53%  ##
            8   5.46%    91.99%  ##
            9   4.42%    96.41%  #
           10   3.58%   100.00%  #

    Standard: a chance of at least 90% that at most 1 error remains.

    Chapter       Found  Expected left  Chance  Verdict
    The Harbor       10            0.2  97.27%  passes
    The Storm        10            4.0  21.25%  read again
    All chapters     20            4.2

    Read again: The Storm (pages 15-30)

Each row of a chapter's table is a number of errors that could remain unfound. "Chance" is the
chance that just that many remain, and the bar draws it. "Or fewer" is the chance that no more than
that many do. Percentages are rounded down. Planted errors never count as the book's own, but those
that nobody caught are listed, so that you can take them out.

The verdict goes by "Or fewer", for the number that you allow. The Harbor has a 97.27% chance that
at most 1 error remains, so it passes. The readers of The Storm agreed on only 4 of their 10 errors,
and its chance is 21.25%, so it should be read again. "Expected left" is the average number
remaining, to the nearest tenth, and has no say in the verdict.

To weigh the whole book as one, give a ceiling in place of the chapters:

    tmp/typos example/ann.csv example/bob.csv --planted example/planted.csv --ceiling 50

## Options and exit codes
| Argument | Meaning |
|-|-|
| `MARKS...` | Gives one CSV file for each reader, with the columns `page` and `line`. |
| `--planted FILE` | Gives the errors that you planted, in the same form. |
| `--chapters FILE` | Gives the chapters, with the columns `chapter`, `first_page`, `last_page` and, if you like, `ceiling`. |
| `--rulings FILE` | Gives your rulings on doubtful marks, with the columns `page`, `line`, `ruling` and, for a move, `to_page` and `to_line`. |
| `--queries` | Prints a sheet of the doubtful marks in place of the report, for you to fill in and give to `--rulings`. |
| `--ceiling N` | Sets the ceiling for any chapter with none of its own, or for an undivided book, and is needed then. No ceiling can be above 100,000. |
| `--allow N`, `--confidence P%` | Sets your standard, which is a chance of at least P% that at most N errors remain in a chapter. The defaults are 0 and 95%. |
| `--all` | Gives every number its own row. Otherwise those at either end of a table share a row while their chances add up to less than 0.01%. |
| `--fractions` | Shows chances as exact fractions. Otherwise they're percentages, rounded down. |
| `--brief` | Prints only the missed planted errors and the end of the report, with its chances in whole percents, rounded down. |

The command exits with 0 if every chapter passes, 1 if one should be read again, 2 for a mistake in
the input and 3 if the report couldn't be written. With `--queries` there's no verdict, so it exits
with 0, 2 or 3.

## A brief report
For a report that fits in an email, add `--brief`. The first command above then prints just this:

    Planted and missed: page 23 line 28

    Standard: a chance of at least 90% that at most 1 error remains.

    Chapter       Found  Expected left  Chance  Verdict
    The Harbor       10            0.2     97%  passes
    The Storm        10            4.0     21%  read again
    All chapters     20            4.2

    Read again: The Storm (pages 15-30)

The first line lists every planted error that nobody caught, after any rulings, by page and then
line, so that none goes to print. If there's none, that line and the empty one are left out.

A printed chance is never higher than the exact one, so 99.6% reads `99%`, and only a certainty
reads `100%`. A chance below 1% reads `<1%`. Verdicts still go by the exact chance, so a chapter
that reads `97%` may pass a standard of 97.25%.

With `--rulings`, the "Rulings:" line comes first, and with `--fractions`, the chances are exact
fractions. `--all` has no effect on a brief report, and `--brief` has none on `--queries`. Refusals,
warnings and the exit code are the same as without it.

## Ruling on doubtful marks
Readers mark things that aren't errors, and count lines differently. Each such mark looks like an
error that the others missed, and can send a sound chapter back.

**1. Ask for a sheet** of the marks that just one reader made, apart from planted errors. That needs
no ceiling or chapters.

    tmp/typos example/ann.csv example/bob.csv --planted example/planted.csv --queries > tmp/sheet.csv

**2. Fill in its `ruling` column,** in any letter case. A ruling covers every reader's mark at its
place, and you may add a row for any other place that a reader marked.

| Ruling | Meaning |
|-|-|
| `stet` | It's no error, and the marks are dropped. |
| `move` | The marks count at `to_page`, `to_line` instead, whether or not anyone marked that place. |
| `keep` | It's a real error, counted as usual. |
| empty | It's undecided, and the row is ignored. |

example/rulings.csv is that sheet, with all but one row filled in:

    page,line,ruling,to_page,to_line,marked_by
    4,25,keep,,,example/ann.csv
    16,29,stet,,,example/ann.csv
    21,28,stet,,,example/bob.csv
    22,4,stet,,,example/ann.csv
    23,13,stet,,,example/bob.csv
    23,23,move,23,28,example/ann.csv
    26,17,,,,example/bob.csv

The sheet suggests a destination if there's a place on the same page, at most two lines away, that
is planted or another reader's and isn't this reader's. It takes the nearest, or of two, the lower
line number. Nothing moves until you write `move`. Two readers who are a line apart each get the
other's place, so move just one of them:

    4,10,,4,11,ann.csv
    4,11,move,4,10,bob.csv

**3. Give the sheet back.** Every count and check in the report then uses the marks as ruled. Only
the warning about copies goes by the files as given.

    tmp/typos example/ann.csv example/bob.csv --planted example/planted.csv \
      --chapters example/chapters.csv --allow 1 --confidence 90% --rulings example/rulings.csv

The report now ends:

    Rulings: 4 stet, 1 move, 1 keep, 1 undecided

    Standard: a chance of at least 90% that at most 1 error remains.

    Chapter       Found  Expected left  Chance  Verdict
    The Harbor       10            0.2  97.27%  passes
    The Storm         5            0.7  83.58%  read again
    All chapters     15            0.9

    Read again: The Storm (pages 15-30)

**4. When another reader joins,** ask for a new sheet with the old one. Your rulings are repeated,
and the undecided rows and their suggestions go by the marks as ruled. Columns of your own aren't
carried over. Save it under a new name, since `>` empties a file before `typos` can read it.
A `stet` also drops a later reader's mark at its place, and the report doesn't say so. The new sheet
names that reader under `marked_by`.

    tmp/typos example/ann.csv example/bob.csv example/cy.csv --planted example/planted.csv \
      --rulings example/rulings.csv --queries > tmp/sheet2.csv

A sheet is refused if it has any ruling but `stet`, `move` or `keep`, or a move without both whole
numbers. It's also refused for these four conflicts. Each refusal gives the file's name and a row at
fault.
- One place has two rulings, even alike.
- A ruling is on a place that no reader's file has.
- A planted error is ruled `stet` or `move`.
- A move goes to a place that's itself ruled `stet` or `move`.

A sheet that was taken for a reader would second every doubtful mark, so a reader's or planted file
is refused if it has a `ruling` column.

## Mistakes to watch for
### A second file of planted errors
Planted errors have to be in one file. The shell turns `--planted plant?.csv` into several names,
and all but the first would be taken for readers. So if a file's name comes straight after the
planted file's, the run is refused, with `--queries` too, unless all the readers are named right
there, side by side. `--planted planted.csv ann.csv bob.csv` works, so **a second planted file among
those names can't be noticed.** It's safest to name the readers first.

### Copies of a reader's marks
A second copy of one reader's file could pass a chapter that only one person has read. So if a
reader marked just the same places as an earlier one, a line on standard error says so. Good readers
may truly agree, so they're still weighed as two, and the report and the exit code don't change.

    typos: warning: copy.csv has the same marks as ann.csv

Only exact copies get that warning. **An earlier save of a reader's file, a merged list of
everyone's marks, or a reader's marks given as planted can pass an unfit book** with no warning, so
check what `*.csv` picks up.

### Misspelled and pasted headings
A misspelled `ceiling` column is ignored like any other. So if the chapters' file has no `ceiling`
column, but has a column with a name that isn't read, there's this warning, after any about copies.
It doesn't change the report or the exit code either. An empty `ceiling` column silences it.

    typos: warning: chapters.csv has no ceiling column, so --ceiling is used for every chapter

In the column names of every file, a no-break space counts as an ordinary space, and a zero-width
space is ignored, so a heading may be pasted in.

### Quotation marks and long notes
Quotation marks are read as CSV reads them, so a note between them may run over several lines. But
two ditto marks (`"`) in a column of notes look just the same, and would swallow the rows between
them. So a file is refused if two or more lines of one row each have enough separators to be a whole
row, which is one fewer than the heading has cells. Those inside quotation marks count too. The
message gives the line on which the row begins. In place of a ditto mark, write the word "ditto".

That also refuses a few real notes, such as this one, which has two commas on each line:

    page,line,note
    1,1,"should read:
    red, white, and blue"

To get around it, put the note on one line, or save the file with a separator that your notes don't
use, such as tabs.

The rule takes the heading as CSV reads it, so keep lone quotation marks out of the heading. One
that is closed in an earlier column of a later line makes the heading wider than any line. If no
ordinary row follows, that can't be told from a long heading over an empty sheet. And if the heading
names the columns under two separators, as `page;line;see also: book, page, line` does, the rule
goes by the one under which the rows are valid CSV.

## The odds
Say that the readers found D of the book's own errors between them, P errors were planted, and the
readers marked n1, n2, … errors of either kind. Each total N from D to the ceiling has the weight

    C(N, D) / (C(N + P, n1) × C(N + P, n2) × …)

and its chance is its share of all the weights. Every total starts out equally likely. This
assumes that the readers worked apart and that all errors are equally visible. If some are much
harder to see than others, more remain than it says. With one reader and nothing planted, or with no
marks at all, the odds come from the ceiling alone, so even a flawless chapter may be sent back.

The time grows with the square of the ceiling. For two readers, a chapter took 0.02 seconds with a
ceiling of 10,000, and 3 seconds with 100,000, which is the limit. More readers take much longer at
100,000: a chapter took about 15 seconds with three, and 90 with ten.

Without overlap, a table has a row for nearly every number, and each row takes about 200 bytes of
memory. With `--fractions` it takes far more, and the report can run to gigabytes: five marks under
a ceiling of 30,000 printed 1.6 GB, in 2 minutes.

## What's proved and what's tested
The proofs cover the work from the marks, chapters and rulings that were read to the verdicts and
the exit code. Of reading the files and printing the report, they cover only pieces. **Putting those
pieces together is only tested,** even for the report's last line. The proofs are about runs that
finish, so they don't rule out a panic, or running out of time or memory.

### What's proved
- The book is weighed on the marks as ruled. A reader then has a place just if they marked it and it
  isn't ruled `stet` or `move`, or one of their marks was moved there. The planted errors don't
  change, and nobody loses one that they caught.
- Once read, rulings are refused just if a place has two, no reader marked it, a planted error is
  dropped or moved, or a move goes to a place that's dropped or moved. Their order changes neither
  that nor the marks as ruled.
- The list behind the sheet has just the marked places that are ruled on or undecided, once and in
  order, each with your ruling or the suggestion that "Ruling on doubtful marks" describes. Giving
  its rulings back changes no mark.
- The errors found are just the places that some reader has and that weren't planted. Each counts
  once, in one chapter, and each chapter is weighed on just its own marks. A book is refused just if
  a mark or a planted error is in no chapter, or a ceiling is below the number found.
- The totals from the number found to the ceiling are weighed exactly by the formula in "The odds".
  Their chances add up to 1, and the expected number left is the average by those chances.
- A chapter passes just if its exact chance meets the standard, brief report or not, and all the
  others are to be read again. A standard of 100% is never met while the ceiling leaves room for too
  many errors.
- A reader is taken for a copy just if they have marks and an earlier reader gave the same ones.
  They're matched with the first such reader.
- Once the command line is accepted, the exit code is 0 or 1 just when the whole report was written,
  and 0 just when every chapter passes too. Any other code means that reading or writing failed, or
  the input was refused. With `--queries` it's 0 just when the whole sheet was written, and never 1.

These pieces of the reading and the printing are proved too:
- Your `--allow`, `--confidence` and `--ceiling` are used as given, and no file of marks, planted
  errors or rulings is left out or taken for another. An undivided book has every page. A chapter's
  own ceiling comes before `--ceiling`, and is never accepted above 100,000.
- A row that's accepted gives the ruling and the numbers that you wrote, each from its own column.
  A row of rulings is ignored just if its ruling is empty.
- The rows of chances cover each number once and in order, with its exact chance, and numbers share
  a row only if together they're below 0.01%. A percentage is the exact chance rounded down, and a
  fraction is exact. src/numerals.stet says what the proofs take a written number to mean.
- The summary has a row for each chapter, in order, with its own verdict, and a row is made with the
  right numbers. The last line asks for no further pass just if all the chapters it's given pass.
- The list behind "Planted and missed" has just the planted errors that no reader has, in order.

Canceling a fraction's common factor is checked on every call, and panics if it would change the
value.

### What's only tested
- Parsing the command line is only tested, with its defaults and limits, and its refusals of a file
  or an option that's given twice, or of a name straight after the planted file's.
- So is splitting a file into a heading, rows and cells, pasted or typed. The tests check that a
  well-formed file is accepted and every row arrives unchanged, and that joined rows, or a sheet
  that's given as marks, are refused.
- It's only tested that each row of the report lands in its table, each table is under its chapter,
  the last line is given every chapter, and `--all`, `--fractions` and `--brief` take effect. So is
  the rest of the report's text, including your standard, the count of rulings, the missed planted
  errors, the list after "Read again", and that fractions are in their lowest terms.
- Writing the sheet as CSV and reading it back are only tested. So are printing each warning just
  when it's due, the wording of refusals and the row that they name, and the choice of exit code 2
  or 3.

The formula is tested against a count of everything that up to three readers could find among five
errors. Separate calculations in Python check every line of the report on 40 generated books, and
the sheet and the rulings on 300.

## Working on the program
A change has to pass `stet prove --thorough`, and then `stet test --thorough --scripts`. Start
reading at src/main.stet. The tests in src/scenes/ run the whole command, with a file for each
topic, and the scripts in test/ run the built program. NOTES.md has the rules that must always hold,
and the finer ones that this page leaves out.
