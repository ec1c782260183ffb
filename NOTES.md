# Notes

## Rules that must always hold
1. An error counts once, however many readers marked it, and no marked error goes uncounted. No mark
   is dropped or moved except by my ruling.
2. A planted error never counts as one of the book's own, whether found or remaining.
3. The odds are exact. Each total from the number already found to the ceiling has a chance in
   proportion to its share of the ways, no other total has any, and the chances add up to 1.
4. A chapter passes only when its exact chance meets my standard, and every other chapter is
   recommended for another reading.
5. A printed chance is never higher than the exact one, so I'm never told 100% while there's doubt.
6. If each line of my file is a whole row, then every one is counted or the file is refused, whatever
   its notes say. Only a row of rulings whose ruling is empty is ignored. The heading is taken as CSV
   reads it, which limits this rule in two ways. A lone quotation mark in the heading that's closed in
   an earlier column of a later line may swallow the rows, if no ordinary row follows. And if the
   heading names the columns under two separators, the rule goes by the one under which the rows are
   valid CSV.
7. The order of my rulings never matters.
8. Giving a sheet of queries back unedited changes no odds and no verdict.
9. The brief report has the same chapters as the full one, in the same order, and the same verdicts,
   missed planted errors and exit code.
10. A column is read the same with no-break spaces (U+00A0) for its name's spaces, and with or without
    zero-width spaces (U+200B).
11. A warning changes no report and no exit code.

## Other rules
These are the ones that neither SPEC.md nor README.md gives.

### The command line
- An option with a value can't be given twice, and one file can't be given as two readers, or as a
  reader and the planted errors.
- `--confidence` needs its percent sign, so that 0.95 is never taken for 0.95%.
- A ceiling that's too high is refused before anything is weighed, with a message that gives the
  limit. That goes for `--ceiling` even if no chapter would use it.
- The check for a name straight after the planted file's comes before any file is read, and covers
  `--planted=FILE` too. Readers aren't side by side if an option or `--` stands between them.
- With `--queries`, every option is checked, but the file after `--chapters` isn't opened, and there
  are no warnings.

### Files
- Files are UTF-8, with a first row that names the columns. Case doesn't matter there, and a space
  may stand for an underscore. Other columns and empty rows are ignored. A file is refused if it has
  two of a column that's read, or a row that isn't empty and has more or fewer cells than the heading.
- The separator is whichever of a comma, a semicolon, a tab or a bar gives the heading the columns
  that are needed. If several do, it's the one that fits every row. If several fit, and give different
  cells, the file is refused.
- Pasted spaces are forgiven in the names of columns, and not in the cells below them. If a name is
  in quotation marks, any kind of space outside them is broken CSV, and gets the file refused.
- A line ends with LF or CR LF. The check for joined rows covers the heading and empty rows too.
- Pages and lines are whole numbers from 0, so pages with Roman numerals have to be renumbered.
- A `ruling` column gets a reader's or planted file refused even if the file has no rows.

### Chapters and the report
- Chapters may leave gaps and come in any order, and are reported in that order, but can't share a
  page.
- A reader with no marks in a chapter doesn't change its odds, so readers may skip whole chapters.
- After a mistake in the input, no report is printed, even for the chapters that it doesn't touch.
- A line break, a control character or a direction mark is shown as � in a title or a reader's name,
  and in the name of the chapters' file in its warning.

### Warnings
- Warnings come after a report, even one that's cut short, and never after a refusal.
- The warning about a copy goes by a reader's marks in the whole book, including those on planted
  errors.
- A column with an empty heading has no name, so it never causes the warning of no `ceiling` column.

### Rulings and the sheet
- A row with no ruling is ignored even if its page or line is no number, and isn't a second ruling.
  Only a move reads `to_page` and `to_line`. A move to its own place is refused.
- `keep` on a planted error that a reader marked is accepted, and the error stays planted.
- A mark that's moved out of every chapter is refused at its new place, and the refusal says so.
- A place in the readers' files is undecided if it has no ruling, isn't planted, and is just one
  reader's after the rulings. The report's "Rulings:" line counts the rows that a new sheet would have.
- A place that marks were only moved to gets no row, but may be suggested as a destination.
- `marked_by` names the readers whose own files have the place, in command-line order. It's quoted
  just when it holds a comma or a quotation mark.
