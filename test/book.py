#!/usr/bin/env python3
"""Runs the built program on puzzles of the size that a book has, with the sample's word list."""
import os
import random
import re
from concurrent.futures import ThreadPoolExecutor

from harness import run

with open(os.path.join(os.path.dirname(__file__), "../sample/words.txt")) as sample:
    SAMPLE = {word: int(rating) for word, rating in re.findall(r"(?m)^(\w+);(\d+)", sample.read())}

# The top rows of symmetric grids, down to the middle. Spaces separate the rows.
TOP_HALVES = [
    "...###... ...#..... ...#..... #.....### #...#...#",
    "...###... ...##.... ...#..... #.....### ##.....##",
    "...###... .....#... .....#... ###.....# #...#...#",
    "...###.... ...###.... ...##..... #.....#... ###.....##",
    "...##....# ...##..... ....#..... #....##... ###.....##",
    "#...##.... ....##.... .....#.... ...#...### ...#...###",
    "#...###... ....##.... .....#.... ...#...### ##.....###",
    "....#..... ....#..... ....#..... #....#.... ###...#...",
    "##...#.... .....#.... .....#.... ....#..... ###...#...",
    "###...##... ###...#.... ##....#.... ....#...### ...###..... .....#.....",
    "...##...### ....#.....# ....#.....# #.....##... ###....#... .....#.....",
    "###....#... ##.....#... ##.....#... ...##.....# ...##...### ....###....",
    "###...##... ###...##... #.....#.... ...#....### ....#....## .....#.....",
]

# Its four slots of seven squares need loose words, since no listed word is that long.
LATTICE = """
...#.#...#... .#.#.#.#.###. .......#..... .###.###.###. .#...#.....#. .#.###.###### ...#.....#...
######.###.#. .#.....#...#. .###.###.###. .....#....... .###.#.#.#.#. ...#...#.#...
""".split()

BREAKFAST = """
BACON BAGEL BISCUIT BRAN BUN CHAI COCOA CREAM CREPE CUP DISH EGG FIG FORK FRUIT GRANOLA GRITS HAM
HASH HONEY JAM JELLY JUICE KIWI LATTE LOX MELON MILK MUFFINS MUG OATMEAL OATS PANCAKE PEAR PLATE
ROLL RYE SAUSAGE SCONE SPOON SUGAR SYRUP TEA TOAST TOASTER TRAY WAFFLES YOLK
""".split()

ONLY_BEST_FILL = """\
B U Y # G # H E R # N U T
I # O # R # U # E # # # O
S A U S A G E # A R R O W
C # # # N # # # C # # # E
U # B E D # W A T E R # L
I # E # # # H # # # # # #
T H E # S T O R M # M A P
# # # # # # L # # # I # A
P # A N G L E # T A X # N
E # # # L # # # R # # # C
A R E N A # G R A N O L A
C # # # S # U # C # D # K
H E M # S H Y # E # D U E

    Across   Rating        Down     Rating
 1  BUY          90     1  BISCUIT   theme
 4  HER          90     2  YOU          90
 6  NUT          90     3  GRAND        90
 8  SAUSAGE   theme     4  HUE          90
 9  ARROW        90     5  REACT        90
10  BED          90     7  TOWEL        90
11  WATER        90    10  BEE          90
12  THE          90    11  WHOLE        90
13  STORM        90    14  MIX          90
14  MAP          90    15  PANCAKE   theme
17  ANGLE        90    16  PEACH        90
19  TAX          90    18  GLASS        90
20  ARENA        90    19  TRACE        90
21  GRANOLA   theme    21  GUY          90
23  HEM          90    22  ODD          90
24  SHY          90
25  DUE          90

Left out: BACON, BAGEL, BRAN, BUN, CHAI, COCOA, CREAM, CREPE, CUP, DISH, EGG, FIG, FORK, FRUIT, \
GRITS, HAM, HASH, HONEY, JAM, JELLY, JUICE, KIWI, LATTE, LOX, MELON, MILK, MUFFINS, MUG, OATMEAL, \
OATS, PEAR, PLATE, ROLL, RYE, SCONE, SPOON, SUGAR, SYRUP, TEA, TOAST, TOASTER, TRAY, WAFFLES, \
YOLK.

The least familiar word is rated 90. No fill is more familiar.
"""


def turned(rows, rng):
    """Returns the grid, which may have been mirrored or had its rows and columns swapped."""
    if rng.randrange(2):
        rows = rows[::-1]
    return ["".join(column) for column in zip(*rows)] if rng.randrange(2) else rows


def across_slots(rows):
    """Returns the name and the length of each across slot. Every white square is in a down slot."""
    slots, number = [], 0
    for y, row in enumerate(rows):
        for x, square in enumerate(row):
            starts_across = x == 0 or row[x - 1] == "#"
            if square == "." and (starts_across or y == 0 or rows[y - 1][x] == "#"):
                number += 1
                if starts_across:
                    slots.append((f"{number}A", len(row[x:].split("#")[0])))
    return slots


def draw_puzzle(seed):
    """Returns a grid of 9 to 11 squares a side, and a theme of two named words."""
    rng = random.Random(seed)
    top = rng.choice(TOP_HALVES).split()
    rows = turned(top + [row[::-1] for row in reversed(top[: len(top[0]) // 2])], rng)
    words = rng.sample(list(SAMPLE), 100)
    theme = []
    for name, length in rng.sample(across_slots(rows), 2):
        word = next(word for word in words if len(word) == length)
        words.remove(word)
        theme.append(f"{name} {word}")
    return rows, theme


def run_drawn(count, options=""):
    """Returns the runs of the puzzles that the first few seeds give, in order."""

    def run_one(seed):
        rows, theme = draw_puzzle(seed)
        return run(rows, SAMPLE, theme, options)

    with ThreadPoolExecutor(4) as pool:
        return list(pool.map(run_one, range(count)))


def test_an_easy_grid_with_named_words_is_filled():
    grid = """
    ###...##... ###...##... #.....#.... ...#....### ....#....## .....#.....
    ##....#.... ###....#... ....#.....# ...##...### ...##...###
    """
    ran = run(grid.split(), SAMPLE, ["9A TASTE", "19A TRIAL"])
    assert ran.code == 0, ran.output


def test_more_words_do_not_cost_the_fill():
    grid = """
    ....##...# ....##.... ....##.... #...#..... ###...#...
    ...#...### .....#...# ....##.... ....##.... #...##....
    """
    for min_rating in [90, 80]:
        ran = run(grid.split(), SAMPLE, [], f"--min-rating {min_rating}")
        assert ran.code == 0 and ran.ratings[0] == 90, ran.output


def test_an_impossible_grid_is_called_impossible():
    grid = """
    ....#..... ....#..... ....#..... #....#.... ###...#...
    ...#...### ....#....# .....#.... .....#.... .....#....
    """
    ran = run(grid.split(), SAMPLE, ["25A SPAR", "32A KING"], "--no-table")
    assert (ran.code, ran.output) == (1, "This grid cannot be filled from this word list.\n"), ran


def test_drawn_puzzles_are_settled_with_a_hundredth_of_the_budget():
    runs = run_drawn(1000, "--budget 10000")
    unsettled = [
        seed
        for seed, ran in enumerate(runs)
        if ran.code not in (0, 1) or "A larger --budget may do better" in ran.output
    ]
    assert not unsettled, f"no verdict, or no best lowest rating, for the seeds {unsettled}"

    # Both verdicts have to be common for this test to mean anything.
    assert 250 < sum(ran.code == 0 for ran in runs) < 750


def test_obscure_words_that_can_be_avoided_stay_out():
    grid = """
    ##...#.... .....#.... .....#.... ....#..... ###...#...
    ...#...### .....#.... ....#..... ....#..... ....#...##
    """
    ran = run(grid.split(), SAMPLE, ["12A TRET", "33A ELSE"])
    assert ran.code == 0 and sum(rating <= 40 for rating in ran.ratings) <= 2, ran.output


def test_nearly_every_drawn_puzzle_gets_its_most_familiar_fill():
    # The program is proved to say this only when it's true, so no second solver is needed.
    fills = [ran for ran in run_drawn(200) if ran.code == 0]
    doubtful = [ran for ran in fills if "No fill is more familiar." not in ran.output]
    assert len(fills) > 50
    assert len(doubtful) <= len(fills) // 50, f"{len(doubtful)} of {len(fills)} may not be the best"


def test_loose_words_in_alphabetical_order_get_the_best_fill():
    for pick in [4, 6]:
        ran = run(LATTICE, SAMPLE, BREAKFAST, f"--pick {pick}")
        assert ran.code == 0 and ran.ratings == [90] * (32 - pick), ran.output


def test_loose_words_go_where_the_only_best_fill_has_them():
    familiar = """
    ANGLE ARENA ARROW BED BEE BUY DUE GLASS GRAND GUY HEM HER HUE MAP MIX NUT ODD PEACH REACT SHY
    STORM TAX THE TOWEL TRACE WATER WHOLE YOU
    """.split()
    listed = {word: 90 if word in familiar else min(rating, 80) for word, rating in SAMPLE.items()}
    ran = run(LATTICE, listed, BREAKFAST, "--pick 4 --no-table")
    assert (ran.code, ran.output) == (0, ONLY_BEST_FILL), ran.output


def test_any_order_of_the_loose_words_gets_the_best_fill():
    failed = []
    for seed in range(60):
        rng = random.Random(seed)
        rows, theme = turned(LATTICE, rng), list(BREAKFAST)

        # Slots that need a loose word may be the shortest as well as the longest.
        short = rng.randrange(4)
        rows = rows + ["#" * 13, ("..#" * short).ljust(13, "#")]
        theme += ["OJ", "AM", "UP", "GO"]
        pick = 4 + short + rng.randrange(5)
        rng.shuffle(theme)
        for order in [theme, sorted(theme, key=len), sorted(theme, key=len, reverse=True)]:
            ran = run(rows, SAMPLE, order, f"--pick {pick} --budget 10000")
            if ran.ratings != [90] * (32 + short - pick):
                failed.append(seed)
    assert not failed, f"{len(failed)} of 180 orders cost the best fill, as with seed {failed[0]}"


def main():
    failures = []
    for name, test in globals().items():
        if name.startswith("test_"):
            try:
                test()
            except AssertionError as error:
                failures.append(f"{name}: {error}")
    if failures:
        raise SystemExit("\n".join(failures))


main()
