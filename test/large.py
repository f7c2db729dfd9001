#!/usr/bin/env python3
"""Runs the built program on a list of 500,000 words, and checks each printed grid by itself."""
import random

from harness import printed_rows, run

NEWSPAPER = """
....#.....#....
....#.....#....
....#.....#....
...............
###....#....###
......#........
.....#....#....
...#.......#...
....#....#.....
........#......
###....#....###
...............
....#.....#....
....#.....#....
....#.....#....
""".split()

# With 500 slots, this makes both searches go far deeper than any real puzzle does.
TALL = [".....", "#####"] * 500


# Only one word has two letters, and it's the most obscure, so polishing can do nothing.
CORNERED = NEWSPAPER + ["#" * 15, ".." + "#" * 13]

THIRTEEN = """
....#...#....
....#...#....
........#....
###...#......
...#....#.###
.....#.......
....#...#....
.......#.....
###.#....#...
......#...###
....#........
....#...#....
....#...#....
""".split()

BREAKFAST = """
TOAST EGG JAM TEA MILK BACON HONEY OATS ROLL HAM JUICE CREAM BAGEL BRAN BUN CHAI COCOA CREPE CUP
DISH FIG FORK FRUIT GRITS HASH JELLY KIWI LATTE LOX MELON MUG PEAR PLATE RYE SCONE SPOON SUGAR SYRUP
TRAY YOLK
""".split()


def make_ratings():
    """Returns made-up words with roughly English letter frequencies, rated at random."""
    rng = random.Random(1)
    letters = "EEEEEEAAAATTTTOOOIIINNNSSSRRRLLDDHCUMPGBYK"
    ratings = {}
    while len(ratings) < 500_000:
        ratings["".join(rng.choices(letters, k=rng.randint(3, 15)))] = rng.randint(0, 100)
    return ratings | {"QZ": 0}


def check(grid, theme, ratings, loose=(), pick=0, used=frozenset()):
    """Returns the entries. `theme` maps a slot's name to its row and its word, which fills it."""
    lines = [f"{name} {word}" for name, (_, word) in theme.items()] + list(loose)
    options = f"--budget 5000 --pick {pick}" if loose else "--budget 5000"
    ran = run(grid, ratings, lines, options, used)
    assert ran.code == 0, ran.output
    assert all(printed_rows(ran.output)[row] == word for row, word in theme.values())
    assert len(ran.placed) == pick

    polishing, refining = [line.split() for line in ran.output.splitlines()[-2:]]
    assert refining[:3] == ["Refining", "filled", str(ran.ratings[0])]
    assert abs(float(refining[3]) - sum(ran.ratings) / len(ran.ratings)) < 0.051
    assert int(refining[4]) <= 500 and int(polishing[2]) <= ran.ratings[0]
    if "A larger --budget" in ran.output:
        assert refining[4] == "500"
    return ran.entries


def main():
    ratings = make_ratings()
    check(NEWSPAPER, {"20A": (3, "LARGEPRINTBOOKS")}, ratings)
    check(CORNERED, {"20A": (3, "LARGEPRINTBOOKS")}, ratings)
    check(TALL, {}, ratings)
    first = check(THIRTEEN, {}, ratings, BREAKFAST, 6)
    check(NEWSPAPER, {"20A": (3, "LARGEPRINTBOOKS")}, ratings, BREAKFAST, 6)

    # The book has used the first puzzle's entries, a tenth of the list and many unlisted words.
    used = first | set(list(ratings)[::10]) | {f"{word}FW" for word in ratings}
    check(THIRTEEN, {}, ratings, BREAKFAST, 6, used)


main()
