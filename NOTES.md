# Notes

## Rules that must always hold
1. An error counts once, however many readers marked it, and no marked error goes uncounted. No mark
   is dropped or moved except by my ruling.
2. A planted error never counts as one of the book's own.
3. No chance goes to a total below the number already found, or above the ceiling.
4. The odds are exact: each total's chance is in proportion to its share of the ways, and the chances
   add up to 1.
5. A chapter passes only when its exact chance meets my standard, and every other chapter is
   recommended for another reading.
6. A printed chance is never higher than the exact one, so I'm never told 100% while there's doubt.
7. If each line of my file is a whole row, then every one is counted or the file is refused, whatever
   its notes say. Only a row of rulings whose ruling is empty is ignored. The heading is taken as CSV
   reads it, which limits this rule in two ways. A lone quotation mark in the heading that's closed in
   an earlier column of a later line may swallow the rows, if no ordinary row follows. And if the
   heading names the columns under two separators, the rule goes by the one under which the rows are
   valid CSV.
8. The order of my rulings never matters.
9. Giving a sheet of queries back unedited changes no odds and no verdict.
10. `--brief` changes no verdict and no exit code.
11. The brief report has a row for every chapter, in the full report's order.
12. A column is read the same with no-break spaces (U+00A0) for its name's spaces, and with or without
    zero-width spaces (U+200B).
13. A warning changes no report and no exit code.
14. The brief report lists just the planted errors that the full report lists as missed.

## Other rules
- A total's weight is its share of the ways: those that give this overlap, out of all the ways that
  the readers could have made as many finds. All totals up to the ceiling start equally likely.
- A line holds one error, however often it's marked.
- The ceiling is for each chapter. It limits the chapter's own errors, found or not, and leaves out
  the planted ones.
- The highest ceiling is 100,000. A higher one is refused before anything is weighed, with a message
  that gives the limit. That goes for `--ceiling` even if no chapter would use it.
- The standard is a chance of at least P% that at most K errors remain. Exactly P% meets it.
- A chapter with no marks is weighed like any other. With nothing planted in it, its odds come from
  the ceiling alone, so even a flawless chapter may be sent back.
- A mark that's one line away from another, or from a planted error, is a different error, unless a
  ruling moves it there.
- Pages and lines are whole numbers from 0, so pages with Roman numerals have to be renumbered.
- Files are UTF-8, with a first row that names the columns. Case doesn't matter there, and a space
  may stand for an underscore. Other columns and empty rows are ignored, and cells may be separated
  by commas, semicolons, tabs or bars. A file is refused if it has two of a column that's read, or
  a row that isn't empty and has more or fewer cells than the heading.
- Rule 12 is for the names of columns, and not the cells below them. If a name is in quotation marks,
  any kind of space outside them is broken CSV, and gets the file refused.
- A file's separator is the one that gives its heading the columns that are needed. If several do,
  it's the one that fits every row. If several fit, and give different cells, the file is refused.
- A row may run over several lines, but the file is refused if two of them each have enough of its
  separator to be a whole row: one fewer than the heading has cells, inside quotation marks or not.
  That goes for the heading and empty rows too, and the refusal gives the line where the row begins.
  A line ends with LF or CR LF. Otherwise, quotation marks are read as CSV reads them.
- A reader with no marks in a chapter doesn't change its odds, so readers may skip whole chapters.
- A mark or a planted error that's in no chapter is refused, and so are chapters that share a page.
  Chapters may leave gaps and come in any order, and are reported in that order.
- One file can't be given as two readers, or as a reader and the planted errors.
- Readers with the same marks are weighed as two. But after a report, even one that's cut short, each
  reader who marked just the same places in the whole book as an earlier one gets a warning, which
  names the first such reader. Marks on planted errors count. Readers with no marks get no warning.
- A column with an empty heading has no name, so it never causes the warning of no `ceiling` column.
- A planted error that nobody caught is listed, but isn't among the errors that remain.
- An option with a value can't be given twice, so all the planted errors have to be in one file.
- The check for a name straight after the planted file's comes before any file is read, and covers
  `--planted=FILE` too. Readers aren't side by side if an option or `--` stands between them.
- `--confidence` needs its percent sign, so that 0.95 is never taken for 0.95%.
- "Expected left" is the average number remaining, to the nearest tenth, and has no say in a verdict.
- A line break, a control character or a direction mark is shown as � in a title or a reader's name,
  and in the name of the chapters' file in its warning.
- After a mistake in the input, no report is printed, even for the chapters that it doesn't touch.
- A row with no ruling is ignored even if its page or line is no number, and isn't a second ruling.
  Only a move reads `to_page` and `to_line`. A move to its own place is refused.
- `keep` on a planted error that a reader marked is accepted, and the error stays planted.
- A mark that's moved out of every chapter is refused at its new place, and the refusal says so.
- `--queries` lists each place in the readers' files that has a ruling or is undecided: no ruling, not
  planted, and just one reader's after the rulings. With `--rulings`, the report counts those rows.
- A place that marks were only moved to gets no row, but may be suggested as a destination.
- `marked_by` names the readers whose own files have the place, in command-line order. It's quoted
  just when it holds a comma or a quotation mark.
- With `--queries`, there are no warnings, and the file after `--chapters` isn't opened. The other
  options are checked as for a report.
- A `ruling` column gets a reader's or planted file refused even if the file has no rows.
