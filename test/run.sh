#!/bin/sh
# Tests the output and exit codes of the built program, $PROGRAM. It runs in an empty folder.
set -eu

# Runs a command, saves what it prints in the files out and err, and checks its exit code.
expect_exit() {
  expected_code=$1
  shift
  code=0
  "$@" > out 2> err || code=$?
  if [ "$code" != "$expected_code" ]; then
    echo "$*: expected exit code $expected_code, but got $code: $(cat err)"
    exit 1
  fi
}

expect_text() {
  grep -qF -- "$2" "$1" || { echo "expected '$2' in $1, but got: $(cat "$1")"; exit 1; }
}

printf '...\n.#.\n...\n' > ring
printf '1A cat\n' > theme
printf 'cow;90\ntop;80\nten;65\nwin;50\n' > list

expect_exit 0 "$PROGRAM" ring list --theme theme
expect_text out 'W I N'

expect_exit 1 "$PROGRAM" ring list
expect_text out 'cannot be filled'

expect_exit 3 "$PROGRAM" ring list --theme theme --budget 2
expect_text out 'may still exist'

expect_exit 2 "$PROGRAM" ring missing
expect_text err 'no such file or folder'

expect_exit 0 "$PROGRAM" --help
expect_text out usage
expect_text out '--used FILE'

# The example in README.md prints exactly what's shown there.
project=$(dirname "$0")/..
sample=$project/sample
expect_exit 0 "$PROGRAM" "$sample/grid.txt" "$sample/words.txt" --theme "$sample/theme.txt" \
  --no-table
sed -n '/^```text$/,/^```$/p' "$project/README.md" | sed '1d;$d' | diff - out

expect_exit 0 "$PROGRAM" "$sample/grid.txt" "$sample/words.txt" --theme "$sample/theme.txt"
expect_text out 'S W E E T # #'
expect_text out '# # T R E A T'
expect_text out 'The least familiar word is rated 70. No fill is more familiar.'

# Each of these themes forces one word that's rated 40, and no other is let in.
for word in TRUST BRAIN; do
  echo "6A $word" > theme
  expect_exit 0 "$PROGRAM" "$sample/grid.txt" "$sample/words.txt" --theme theme --no-table
  expect_text out 'The least familiar word is rated 40. No fill is more familiar.'
  count=$(grep -oE '[A-Z]+ +40' out | wc -l)
  [ "$count" -eq 1 ] || { echo "6A $word has $count words rated 40: $(cat out)"; exit 1; }
done

# A dozen loose words. Only 16 of the 6,734 ways to place three of them can be filled.
printf '%s\n' TOAST EGG JAM TEA MILK BACON HONEY OATS ROLL HAM JUICE CREAM > theme
expect_pick() {
  expect_exit 0 "$PROGRAM" "$sample/grid.txt" "$sample/words.txt" --theme theme --pick "$1"
  expect_text out "The least familiar word is rated $2. No fill is more familiar."
  count=$(grep -oE '[A-Z]+ +theme' out | wc -l)
  [ "$count" -eq "$1" ] || { echo "--pick $1 placed $count words: $(cat out)"; exit 1; }
}

expect_pick 2 70
expect_pick 3 40

# A book of five puzzles, each of which does without the entries of those before it.
: > used
for _ in 1 2 3 4 5; do
  expect_exit 0 "$PROGRAM" "$sample/grid.txt" "$sample/words.txt" --used used --no-table
  grep -oE '[A-Z]{2,}' out >> used
done
count=$(sort -u used | wc -l)
[ "$count" -eq 70 ] || { echo "five puzzles have $count different words: $(cat used)"; exit 1; }
