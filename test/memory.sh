#!/bin/sh
# Runs the C code under memory checkers, by way of memory.c. It runs in an empty folder.
set -eu
project=$(dirname "$0")/..

# stet writes the glue's header, stet.h, beside the glue, so it's given a copy of the source.
cp -R "$project/package.stet" "$project/src" "$project/old" .
stet foreign c src/old_module.stet > /dev/null

build() {
  ${CC:-cc} -g -Isrc -Iold -Wl,--wrap=malloc,--wrap=calloc,--wrap=realloc "$@" \
    "$project/test/memory.c" old/*.c
}

# These catch a bad access, a leak and undefined behavior.
build -O1 -fsanitize=address,undefined -fno-sanitize-recover=all -o sanitized
./sanitized

# Only Valgrind catches the use of memory that was never written.
if ! command -v valgrind > /dev/null; then
  echo "the sanitizers passed, but Valgrind isn't installed" > "$SKIP_FILE"
  exit 0
fi
build -O0 -o plain
valgrind --quiet --error-exitcode=1 --leak-check=full ./plain
