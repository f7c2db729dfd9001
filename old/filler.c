/* Each slot takes the first unused word that matches the letters it has so far. Nothing looks
 * ahead, so a word that ruins a crossing slot is only found out when that slot's turn comes. */
#include "filler.h"

#include <stdlib.h>

/* A slot that the search has to fill, and how far it has got with it. */
typedef struct {
  const filler_slot *slot;
  char *pattern; /* the slot's squares before its word went in */
  lexicon_cursor matches;
  uint32_t word;
} level;

static void read_slot(const char *grid, const filler_slot *slot, char *letters) {
  for (size_t i = 0; i < slot->length; i++) letters[i] = grid[slot->start + i * slot->step];
  letters[slot->length] = '\0';
}

static void write_slot(char *grid, const filler_slot *slot, const char *letters) {
  for (size_t i = 0; i < slot->length; i++) grid[slot->start + i * slot->step] = letters[i];
}

static void enter(level *at, const lexicon *words, const char *grid) {
  read_slot(grid, at->slot, at->pattern);
  at->matches = lexicon_find(words, at->pattern);
}

static bool next_unused(level *at, const bool *is_used) {
  while (lexicon_next(&at->matches, &at->word)) {
    if (!is_used[at->word]) return true;
  }
  return false;
}

static filler_status backtrack(const lexicon *words, char *grid, level *levels, size_t count,
                               bool *is_used, int64_t budget, int64_t *tries) {
  if (count == 0) return FILLER_FILLED;

  level *at = levels;
  enter(at, words, grid);
  for (;;) {
    if (next_unused(at, is_used)) {
      if (*tries >= budget) return FILLER_OUT_OF_BUDGET;
      ++*tries;
      write_slot(grid, at->slot, lexicon_word(words, at->word));
      is_used[at->word] = true;
      if (++at == levels + count) return FILLER_FILLED;
      enter(at, words, grid);
    } else {
      if (at == levels) return FILLER_EXHAUSTED;
      at--;
      write_slot(grid, at->slot, at->pattern);
      is_used[at->word] = false;
    }
  }
}

filler_status filler_fill(const lexicon *words, char *grid, const filler_slot *slots,
                          size_t slot_count, int64_t budget, int64_t *tries) {
  size_t pattern_bytes = 0;
  for (size_t i = 0; i < slot_count; i++) pattern_bytes += slots[i].length + 1;

  /* Each size has one added, because calloc may return NULL for a size of 0. */
  char *patterns = calloc(pattern_bytes + 1, 1);
  level *levels = calloc(slot_count + 1, sizeof *levels);
  bool *is_used = calloc(lexicon_size(words) + 1, sizeof *is_used);
  filler_status status = FILLER_NO_MEMORY;
  *tries = 0;

  if (patterns && levels && is_used) {
    size_t count = 0;
    char *pattern = patterns;
    for (size_t i = 0; i < slot_count; i++) {
      level at = {.slot = &slots[i], .pattern = pattern};
      pattern += slots[i].length + 1;
      if (slots[i].is_theme) {
        /* A theme word that's also in the lexicon mustn't be used again as filler. */
        enter(&at, words, grid);
        if (lexicon_next(&at.matches, &at.word)) is_used[at.word] = true;
      } else {
        levels[count++] = at;
      }
    }
    status = backtrack(words, grid, levels, count, is_used, budget, tries);
  }

  free(patterns);
  free(levels);
  free(is_used);
  return status;
}
