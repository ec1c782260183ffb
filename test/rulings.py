#!/usr/bin/env python3
"""Tries the built program's rulings and queries against a plain model, on small, crowded books. The
report with rulings has to be the one for files that were corrected by hand."""
import os
import random
import re
import subprocess
from collections import Counter, namedtuple

PLACES = [(page, line) for page in (2, 10) for line in range(12)]
NAMES = ["ann.csv", "Day, Cy.csv", 'bob "2".csv', "a;b.csv"]
REPORT = ["--chapters", "chapters.csv", "--ceiling", "14", "--allow", "2", "--fractions"]

Book = namedtuple("Book", "readers planted")
Row = namedtuple("Row", "place word to")


def faulty_rows(book, rows):
    ruled = [row for row in rows if row.word]
    return {
        number
        for number, row in enumerate(rows, start=2)
        if row.word
        and (
            sum(other.place == row.place for other in ruled) > 1
            or not any(row.place in own for own in book.readers.values())
            or (row.word != "keep" and row.place in book.planted)
            or (row.word == "move" and any(o.place == row.to and o.word != "keep" for o in ruled))
        )
    }


def corrected(book, rows):
    """Carries out the rulings one at a time."""
    readers = {name: set(own) for name, own in book.readers.items()}
    for row in rows:
        for own in readers.values():
            if row.place in own and row.word in ("stet", "move"):
                own.remove(row.place)
                if row.word == "move":
                    own.add(row.to)
    return Book(readers, book.planted)


def suggestion(place, name, book):
    others = [own for other, own in book.readers.items() if other != name]
    near = [
        (page, line)
        for page, line in book.planted.union(*others) - book.readers[name]
        if page == place[0] and abs(line - place[1]) <= 2
    ]
    return min(near, key=lambda to: (abs(to[1] - place[1]), to[1]), default=None)


def finders(book, place):
    return [name for name, own in book.readers.items() if place in own]


def queries(book, rows):
    after = corrected(book, rows)
    by_place = {row.place: row for row in rows if row.word}
    for place in sorted(set().union(*book.readers.values())):
        if row := by_place.get(place):
            yield Row(place, row.word, row.to if row.word == "move" else None)
        elif place not in book.planted and len(finders(after, place)) == 1:
            yield Row(place, "", suggestion(place, finders(after, place)[0], after))


def cells(row):
    return ",".join(map(str, [*row.place, row.word, *(row.to or ("", ""))]))


def sheet(book, rows):
    text = "page,line,ruling,to_page,to_line,marked_by\n"
    for row in queries(book, rows):
        names = " + ".join(finders(book, row.place))
        if "," in names or '"' in names:
            names = '"%s"' % names.replace('"', '""')
        text += f"{cells(row)},{names}\n"
    return text


def write(name, text):
    with open(name, "w") as file:
        file.write(text)


def run(book, *options):
    for name, places in [*book.readers.items(), ("planted.csv", book.planted)]:
        write(name, "page,line\n" + "".join(f"{page},{line}\n" for page, line in places))
    command = [os.environ["PROGRAM"], *book.readers, "--planted", "planted.csv", *options]
    done = subprocess.run(command, capture_output=True, text=True)
    return done.returncode, done.stdout, done.stderr


def run_ruled(book, rulings):
    """Returns what the sheet's run and the report's gave."""
    write("rulings.csv", rulings)
    return [run(book, "--rulings", "rulings.csv", *options) for options in (["--queries"], REPORT)]


def check_missed_plants(seed, book, rows, full_report):
    """The brief report lists those that nobody has after the rulings, as the full one does."""
    missed = sorted(book.planted.difference(*corrected(book, rows).readers.values()))
    places = ", ".join(f"page {page} line {line}" for page, line in missed)
    assert ", ".join(re.findall(r"\(missed: (.*)\)", full_report)) == places, seed
    brief = run(book, "--rulings", "rulings.csv", *REPORT, "--brief")[1]
    added = f"Planted and missed: {places}\n\n" if missed else ""
    ending = full_report[full_report.index("Rulings:") :]
    assert brief == ending.replace("Standard:", added + "Standard:"), seed


def check_book(seed):
    """Returns whether the rulings were accepted."""
    rng = random.Random(seed)
    names = rng.sample(NAMES, rng.randint(1, 4))
    book = Book(
        {name: set(rng.sample(PLACES, rng.randint(0, 10))) for name in names},
        set(rng.sample(PLACES, rng.randint(0, 3))),
    )
    marked = sorted(set().union(*book.readers.values()))
    ruled = rng.sample(marked, min(len(marked), rng.randint(0, 5)))
    rows = [
        Row(place, rng.choice(["", "stet", "move", "move", "keep"]), rng.choice(PLACES))
        for place in ruled + rng.sample(PLACES, rng.choice([0, 0, 1]))
    ]

    results = []
    for order in rows, rng.sample(rows, len(rows)):
        rulings = "page,line,ruling,to_page,to_line\n" + "".join(f"{cells(r)}\n" for r in order)
        results.append(run_ruled(book, rulings))
        if faults := faulty_rows(book, order):
            for code, out, err in results[-1]:
                assert (code, out) == (2, ""), seed
                assert int(re.match(r"typos: rulings.csv: row (\d+): ", err)[1]) in faults, seed
    if faults:
        return False

    counts = Counter(row.word for row in queries(book, rows))
    line = "Rulings: {stet} stet, {move} move, {keep} keep, {0} undecided\n\n".format(
        counts[""], stet=counts["stet"], move=counts["move"], keep=counts["keep"]
    )
    code, report, _ = run(corrected(book, rows), *REPORT)
    assert code <= 1, seed
    warnings = run(book, *REPORT)[2]
    expected = [
        (0, sheet(book, rows), ""),
        (code, report.replace("Standard:", line + "Standard:"), warnings),
    ]
    assert results == [expected, expected], seed
    check_missed_plants(seed, book, rows, results[0][1][1])

    # The sheet that was printed goes back unedited.
    assert run_ruled(book, results[0][0][1]) == expected, seed
    return True


write("chapters.csv", "chapter,first_page,last_page\nOne,1,5\nTwo,6,10\n")
outcomes = Counter(check_book(seed) for seed in range(300))
assert min(outcomes[True], outcomes[False]) >= 50, outcomes
