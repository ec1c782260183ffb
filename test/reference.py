#!/usr/bin/env python3
"""Compares the built program with the formula, worked out directly, on books of a real size."""
import os
import random
import re
import subprocess
from fractions import Fraction
from math import comb, prod

PAGES_PER_CHAPTER = 20


def write_places(name, places):
    with open(name, "w") as file:
        file.write("page,line\n" + "".join(f"{page},{line}\n" for page, line in places))


def exact_chances(readers, planted, ceiling):
    found = len(set().union(*readers) - planted)
    weights = [
        Fraction(comb(total, found), prod(comb(total + len(planted), len(r)) for r in readers))
        for total in range(found, ceiling + 1)
    ]
    all_weight = sum(weights)
    return [weight / all_weight for weight in weights]


def make_chapter(rng, first_page, reader_count):
    pages = range(first_page, first_page + PAGES_PER_CHAPTER)
    places = [(page, line) for page in pages for line in range(1, 36)]
    own_count = rng.randint(0, 60)
    errors = rng.sample(places, own_count + rng.randint(0, 8))
    skills = [rng.choice([0, 0.3, 0.8, 0.97]) for _ in range(reader_count)]
    readers = [{error for error in errors if rng.random() < skill} for skill in skills]
    return readers, set(errors[own_count:]), own_count + rng.randint(0, 120)


def check_book(seed):
    rng = random.Random(seed)
    reader_count, allowed, percent = 1 + seed % 5, rng.randint(0, 4), rng.randint(50, 99)
    starts = [1 + number * PAGES_PER_CHAPTER for number in range(30)]
    chapters = [make_chapter(rng, start, reader_count) for start in starts]

    names = [f"reader{at}.csv" for at in range(reader_count)]
    for at, name in enumerate(names):
        write_places(name, [place for readers, _, _ in chapters for place in readers[at]])
    write_places("planted.csv", [place for _, planted, _ in chapters for place in planted])
    with open("chapters.csv", "w") as file:
        file.write("chapter,first_page,last_page,ceiling\n")
        for start, (_, _, ceiling) in zip(starts, chapters):
            file.write(f"C{start},{start},{start + PAGES_PER_CHAPTER - 1},{ceiling}\n")

    options = f"--planted planted.csv --chapters chapters.csv --allow {allowed}"
    options += f" --confidence {percent}% --all --fractions"
    run = subprocess.run(
        [os.environ["PROGRAM"], *names, *options.split()], capture_output=True, text=True
    )
    details, summary = run.stdout.split("\nStandard:")

    failing = []
    for start, chapter, section in zip(starts, chapters, details.split("== C")[1:], strict=True):
        chances = exact_chances(*chapter)
        printed = re.findall(r"^ *\d+ +([\d/]+) ", section, re.MULTILINE)
        assert printed == [str(chance) for chance in chances], (seed, start)
        if sum(chances[: allowed + 1]) < Fraction(percent, 100):
            failing.append(f"C{start}")

    assert re.findall(r"(C\d+) \(pages", summary) == failing, seed
    assert run.returncode == (1 if failing else 0), seed


for seed in range(10):
    check_book(seed)
