"""Runs the built program for book.py and large.py, and checks each fill that it prints."""
import os
import re
import subprocess
import tempfile
from collections import namedtuple

# `entries` are the words that the printed grid spells, and `placed` are the loose words among its
# theme. `ratings` are the filler's, from the lowest up. All three are empty if there's no fill.
Ran = namedtuple("Ran", "code output entries placed ratings")


def run(rows, listed, theme=(), options="", used=()):
    """`listed` maps each word to its rating, and `theme` has that file's lines."""
    files = {
        "grid": rows,
        "list": [f"{word};{rating}" for word, rating in listed.items()],
        "theme": theme,
    }
    command = [os.environ["PROGRAM"], "grid", "list", "--theme", "theme", *options.split()]
    if used:
        files["used"] = [word.lower() for word in sorted(used)]
        command += ["--used", "used"]
    with tempfile.TemporaryDirectory(dir=".") as folder:
        for name, lines in files.items():
            with open(os.path.join(folder, name), "w") as file:
                file.write("\n".join(lines))
        done = subprocess.run(command, cwd=folder, capture_output=True, text=True)
    if done.returncode != 0:
        return Ran(done.returncode, done.stdout + done.stderr, set(), set(), [])
    return check_fill(done.stdout, rows, listed, theme, used)


def printed_rows(output):
    return output.split("\n\n")[0].replace(" ", "").split("\n")


def check_fill(output, rows, listed, theme, used):
    """Reads the entries out of the printed grid, and checks them and what's said about them."""
    filled = printed_rows(output)
    assert [re.sub("[A-Z]", ".", row) for row in filled] == rows
    lines = filled + ["".join(column) for column in zip(*filled)]
    entries = re.findall("[A-Z]{2,}", " ".join(lines))
    assert len(set(entries)) == len(entries)
    assert not any(word in used for word in entries)

    themed = set(re.findall("([A-Z]+) +theme", output))
    named = {line.split()[1] for line in theme if line[0].isdigit()}
    loose = [line for line in theme if not line[0].isdigit()]
    assert named <= themed <= named | set(loose)
    left_out = [word for word in loose if word not in entries]
    if left_out:
        assert f"Left out: {', '.join(left_out)}." in output

    shown = re.findall(r"\d+ +([A-Z]{2,}) +(\w+)", output.split("\n\n")[1])
    expected = [(word, "theme" if word in themed else str(listed[word])) for word in entries]
    assert sorted(shown) == sorted(expected)

    ratings = sorted(listed[word] for word in entries if word not in themed)
    assert f"least familiar word is rated {ratings[0]}." in output
    return Ran(0, output, set(entries), themed - named, ratings)
