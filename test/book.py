#!/usr/bin/env python3
"""Runs the built program on puzzles of the size that a book has, with the sample's word list."""
import os
import re
import subprocess
import tempfile
from collections import namedtuple

with open(os.path.join(os.path.dirname(__file__), "../sample/words.txt")) as sample:
    SAMPLE = {word: int(rating) for word, rating in re.findall(r"(?m)^(\w+);(\d+)", sample.read())}

# `ratings` are the filler's, from the lowest up.
Ran = namedtuple("Ran", "code output ratings")


def run(grid, theme, options="", listed=SAMPLE):
    """Spaces separate the grid's rows. Any fill is checked against the grid and the list."""
    files = {
        "grid": grid.split(),
        "list": [f"{word};{rating}" for word, rating in listed.items()],
        "theme": theme,
    }
    with tempfile.TemporaryDirectory(dir=".") as folder:
        for name, lines in files.items():
            with open(os.path.join(folder, name), "w") as file:
                file.write("\n".join(lines))
        command = [os.environ["PROGRAM"], "grid", "list", "--theme", "theme", *options.split()]
        done = subprocess.run(command, cwd=folder, capture_output=True, text=True)
    if done.returncode != 0:
        return Ran(done.returncode, done.stdout + done.stderr, [])

    rows = done.stdout.split("\n\n")[0].replace(" ", "").split()
    assert re.sub("[A-Z]", ".", " ".join(rows)).split() == grid.split()
    entries = re.findall("[A-Z]{2,}", " ".join(rows + ["".join(column) for column in zip(*rows)]))
    themed = set(re.findall("([A-Z]+) +theme", done.stdout))
    assert len(set(entries)) == len(entries)
    assert themed <= {line.split()[-1] for line in theme}
    return Ran(0, done.stdout, sorted(listed[word] for word in entries if word not in themed))


def test_an_easy_grid_with_named_words_is_filled():
    grid = """
    ###...##... ###...##... #.....#.... ...#....### ....#....## .....#.....
    ##....#.... ###....#... ....#.....# ...##...### ...##...###
    """
    ran = run(grid, ["9A TASTE", "19A TRIAL"])
    assert ran.code == 0, ran.output


def test_more_words_do_not_cost_the_fill():
    grid = """
    ....##...# ....##.... ....##.... #...#..... ###...#...
    ...#...### .....#...# ....##.... ....##.... #...##....
    """
    for min_rating in [90, 80]:
        ran = run(grid, [], f"--min-rating {min_rating}")
        assert ran.code == 0 and ran.ratings[0] == 90, ran.output


def test_an_impossible_grid_is_called_impossible():
    grid = """
    ....#..... ....#..... ....#..... #....#.... ###...#...
    ...#...### ....#....# .....#.... .....#.... .....#....
    """
    ran = run(grid, ["25A SPAR", "32A KING"], "--no-table")
    assert (ran.code, ran.output) == (1, "This grid cannot be filled from this word list.\n"), ran


def main():
    failures = []
    for name, test in globals().items():
        if name.startswith("test_"):
            try:
                test()
            except AssertionError as error:
                failures.append(f"{name}: {error}")
    if failures:
        raise SystemExit("\n".join(failures))


main()
