#!/usr/bin/env python3
"""Compares the built program's whole report with one that's worked out directly from README.md, on
books of a real size. Only the spacing is left out."""
import os
import random
import subprocess
from collections import namedtuple
from fractions import Fraction
from itertools import accumulate, product, zip_longest
from math import comb, floor, prod

PAGES_PER_CHAPTER = 20
NEGLIGIBLE = Fraction(1, 10_000)

Chapter = namedtuple("Chapter", "title first_page last_page ceiling readers planted")


def found_in(chapter):
    return set().union(*chapter.readers) - chapter.planted


def exact_chances(chapter):
    found, planted = len(found_in(chapter)), len(chapter.planted)
    weights = [
        Fraction(comb(total, found), prod(comb(total + planted, len(r)) for r in chapter.readers))
        for total in range(found, chapter.ceiling + 1)
    ]
    all_weight = sum(weights)
    return [weight / all_weight for weight in weights]


def percent(chance):
    if 0 < chance < NEGLIGIBLE:
        return "<0.01%"
    return "%d.%02d%%" % divmod(floor(chance * 10_000), 100)


def whole_percent(chance):
    if chance < Fraction(1, 100):
        return "<1%"
    return f"{floor(chance * 100)}%"


def tenths(number):
    return "%d.%d" % divmod(floor(number * 10 + Fraction(1, 2)), 10)


def title_and_pages(chapter):
    return f"{chapter.title} (pages {chapter.first_page}-{chapter.last_page})"


def missed_in(chapters):
    return sorted(place for c in chapters for place in c.planted.difference(*c.readers))


def listed(places):
    return ", ".join(f"page {page} line {line}" for page, line in places)


def findings(chapter, names):
    found = found_in(chapter)
    overlap = [place for place in found if sum(place in reader for reader in chapter.readers) > 1]
    noun = "error" if len(found) == 1 else "errors"
    yield "Marks: " + ", ".join(f"{name} {len(r)}" for name, r in zip(names, chapter.readers))
    yield (
        f"Found: {len(found)} {noun} of at most {chapter.ceiling},"
        f" {len(overlap)} by more than one reader"
    )
    if chapter.planted:
        missed = missed_in([chapter])
        counts = f"Planted: {len(chapter.planted)}, {len(chapter.planted) - len(missed)} caught"
        yield f"{counts} (missed: {listed(missed)})" if missed else counts


def table(chances, lists_all, show):
    at_most = list(accumulate(chances))
    numbers = range(len(chances))
    low = [n for n in numbers if not lists_all and at_most[n] < NEGLIGIBLE]
    high = [n for n in numbers if not lists_all and 1 - at_most[n] + chances[n] < NEGLIGIBLE]
    middle = [[n] for n in numbers if n not in low + high]

    yield "Remaining Chance Or fewer"
    for band in filter(None, [low, *middle, high]):
        label = f"{band[0]}-{band[-1]}" if len(band) > 1 else band[0]
        chance = sum(chances[n] for n in band)
        yield f"{label} {show(chance)} {show(at_most[band[-1]])} {'#' * floor(chance * 40)}"


def report(chapters, names, allowed, confidence, flags):
    """Returns the lines that aren't blank, and the exit code."""
    is_brief = "--brief" in flags
    show = str if "--fractions" in flags else whole_percent if is_brief else percent
    lines, summary, failing, all_expected = [], [], [], 0
    for chapter in chapters:
        chances = exact_chances(chapter)
        if not is_brief:
            lines.append(f"== {title_and_pages(chapter)} ==")
            lines += findings(chapter, names)
            lines += table(chances, "--all" in flags, show)

        expected = sum(remaining * chance for remaining, chance in enumerate(chances))
        all_expected += expected
        chance = sum(chances[: allowed + 1])
        passes = chance >= Fraction(confidence) / 100
        if not passes:
            failing.append(title_and_pages(chapter))
        summary.append(
            f"{chapter.title} {len(found_in(chapter))} {tenths(expected)} {show(chance)} "
            + ("passes" if passes else "read again")
        )

    if is_brief and (missed := missed_in(chapters)):
        lines.append(f"Planted and missed: {listed(missed)}")
    goals = {0: "no errors remain", 1: "at most 1 error remains"}
    goal = goals.get(allowed, f"at most {allowed} errors remain")
    lines.append(f"Standard: a chance of at least {confidence}% that {goal}.")
    lines += ["Chapter Found Expected left Chance Verdict", *summary]
    if len(chapters) > 1:
        all_found = sum(len(found_in(chapter)) for chapter in chapters)
        lines.append(f"All chapters {all_found:,} {tenths(all_expected)}")
    lines.append(f"Read again: {'; '.join(failing)}" if failing else "No further pass is needed.")
    return lines, 1 if failing else 0


def warnings(chapters, names):
    marks = [set().union(*shares) for shares in zip(*(chapter.readers for chapter in chapters))]
    return "".join(
        f"typos: warning: {name} has the same marks as {names[marks.index(own)]}\n"
        for at, (name, own) in enumerate(zip(names, marks))
        if own and own in marks[:at]
    )


def make_chapter(rng, number, reader_count, skills):
    pages = range(1 + number * PAGES_PER_CHAPTER, 1 + (number + 1) * PAGES_PER_CHAPTER)
    places = [(page, line) for page in pages for line in range(1, 36)]
    own_count = rng.randint(0, 60)
    errors = rng.sample(places, own_count + rng.randint(0, 8))
    readers = [
        {error for error in errors if rng.random() < skill}
        for skill in rng.choices(skills, k=reader_count)
    ]
    ceiling = own_count + rng.choice([0, rng.randint(0, 120), rng.randint(0, 120)])
    return Chapter(f"C{number}", pages[0], pages[-1], ceiling, readers, set(errors[own_count:]))


def write_places(name, places):
    with open(name, "w") as file:
        file.write("page,line\n" + "".join(f"{page},{line}\n" for page, line in places))


def write_files(chapters, names):
    for at, name in enumerate(names):
        write_places(name, [place for chapter in chapters for place in chapter.readers[at]])
    write_places("planted.csv", [place for chapter in chapters for place in chapter.planted])
    with open("chapters.csv", "w") as file:
        file.write("chapter,first_page,last_page,ceiling\n")
        for chapter in chapters:
            file.write(",".join(map(str, chapter[:4])) + "\n")


def check_book(seed, chapter_count, skills):
    """Returns the book's exit code."""
    rng = random.Random(seed)
    names = [f"reader{at}.csv" for at in range(1 + seed % 5)]
    allowed = rng.randint(0, 4)
    confidence = f"{rng.randint(50, 99)}{rng.choice(['', '.5', '.025'])}"
    chapters = [make_chapter(rng, number, len(names), skills) for number in range(chapter_count)]
    rng.shuffle(chapters)
    write_files(chapters, names)

    options = f"--planted planted.csv --chapters chapters.csv --allow {allowed}"
    for flags in map(" ".join, product(["", "--all"], ["", "--fractions"], ["", "--brief"])):
        arguments = f"{options} --confidence {confidence}% {flags}".split()
        run = subprocess.run(
            [os.environ["PROGRAM"], *names, *arguments], capture_output=True, text=True
        )
        lines, exit_code = report(chapters, names, allowed, confidence, flags)
        printed_lines = filter(None, run.stdout.splitlines())
        for printed, line in zip_longest(printed_lines, lines, fillvalue=""):
            assert printed.split() == line.split(), (seed, flags, printed, line)
        assert (run.returncode, run.stderr) == (exit_code, warnings(chapters, names)), (seed, flags)
    return exit_code


for seed in range(10):
    check_book(seed, 30, skills=[0, 0.3, 0.8, 0.97])

# A long book nearly always has a chapter that fails, so try short ones with good readers too.
exit_codes = {check_book(seed, 1 + seed % 3, skills=[0.8, 0.97]) for seed in range(10, 40)}
assert exit_codes == {0, 1}
