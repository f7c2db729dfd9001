#!/usr/bin/env python3
"""Runs the built program on a list of 500,000 words, and checks each printed grid by itself."""
import os
import random
import re
import subprocess

NEWSPAPER = """
....#.....#....
....#.....#....
....#.....#....
...............
###....#....###
......#........
.....#....#....
...#.......#...
....#....#.....
........#......
###....#....###
...............
....#.....#....
....#.....#....
....#.....#....
""".split()

# With 500 slots, this makes both searches go far deeper than any real puzzle does.
TALL = [".....", "#####"] * 500


# Only one word has two letters, and it's the most obscure, so polishing can do nothing.
CORNERED = NEWSPAPER + ["#" * 15, ".." + "#" * 13]

THIRTEEN = """
....#...#....
....#...#....
........#....
###...#......
...#....#.###
.....#.......
....#...#....
.......#.....
###.#....#...
......#...###
....#........
....#...#....
....#...#....
""".split()

BREAKFAST = """
TOAST EGG JAM TEA MILK BACON HONEY OATS ROLL HAM JUICE CREAM BAGEL BRAN BUN CHAI COCOA CREPE CUP
DISH FIG FORK FRUIT GRITS HASH JELLY KIWI LATTE LOX MELON MUG PEAR PLATE RYE SCONE SPOON SUGAR SYRUP
TRAY YOLK
""".split()


def make_ratings():
    """Returns made-up words with roughly English letter frequencies, rated at random."""
    rng = random.Random(1)
    letters = "EEEEEEAAAATTTTOOOIIINNNSSSRRRLLDDHCUMPGBYK"
    ratings = {}
    while len(ratings) < 500_000:
        ratings["".join(rng.choices(letters, k=rng.randint(3, 15)))] = rng.randint(0, 100)
    return ratings | {"QZ": 0}


def check(grid, theme, ratings, loose=(), pick=0, used=frozenset()):
    """Returns the entries. `theme` maps a slot's name to its row and its word, which fills it."""
    with open("grid", "w") as file:
        file.write("\n".join(grid))
    with open("theme", "w") as file:
        file.writelines(f"{name} {word}\n" for name, (_, word) in theme.items())
        file.writelines(f"{word}\n" for word in loose)
    command = [os.environ["PROGRAM"], "grid", "list", "--theme", "theme", "--budget", "5000"]
    if loose:
        command += ["--pick", str(pick)]
    if used:
        with open("used", "w") as file:
            file.writelines(f"{word.lower()}\n" for word in sorted(used))
        command += ["--used", "used"]
    output = subprocess.run(command, capture_output=True, text=True, check=True).stdout

    rows = [line.replace(" ", "") for line in output.splitlines()[: len(grid)]]
    assert [re.sub("[A-Z]", ".", row) for row in rows] == grid
    assert all(rows[row] == word for row, word in theme.values())
    lines = rows + ["".join(column) for column in zip(*rows)]
    entries = [entry for line in lines for entry in re.findall("[A-Z]{2,}", line)]
    assert len(set(entries)) == len(entries)
    assert used.isdisjoint(entries)
    placed = set(re.findall("([A-Z]+) +theme", output)) & set(loose)
    assert len(placed) == pick
    if loose:
        assert f"Left out: {', '.join(word for word in loose if word not in entries)}." in output
    filler = set(entries) - placed - {word for _, word in theme.values()}
    assert f"least familiar word is rated {min(ratings[word] for word in filler)}." in output

    table = output.split("\n\n")[1]
    listed = re.findall(r"\d+ +([A-Z]{2,}) +(\w+)", table)
    expected = [(word, str(ratings[word]) if word in filler else "theme") for word in entries]
    assert sorted(listed) == sorted(expected)

    printed = [ratings[word] for word in filler]
    polishing, refining = [line.split() for line in output.splitlines()[-2:]]
    assert refining[:3] == ["Refining", "filled", str(min(printed))]
    assert abs(float(refining[3]) - sum(printed) / len(printed)) < 0.051
    assert int(refining[4]) <= 500 and int(polishing[2]) <= min(printed)
    if "A larger --budget" in output:
        assert refining[4] == "500"
    return set(entries)


def main():
    ratings = make_ratings()
    with open("list", "w") as file:
        file.writelines(f"{word};{rating}\n" for word, rating in ratings.items())
    check(NEWSPAPER, {"20A": (3, "LARGEPRINTBOOKS")}, ratings)
    check(CORNERED, {"20A": (3, "LARGEPRINTBOOKS")}, ratings)
    check(TALL, {}, ratings)
    first = check(THIRTEEN, {}, ratings, BREAKFAST, 6)
    check(NEWSPAPER, {"20A": (3, "LARGEPRINTBOOKS")}, ratings, BREAKFAST, 6)

    # The book has used the first puzzle's entries, a tenth of the list and many unlisted words.
    used = first | set(list(ratings)[::10]) | {f"{word}FW" for word in ratings}
    check(THIRTEEN, {}, ratings, BREAKFAST, 6, used)


main()
