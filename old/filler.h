/* filler.h: fills a crossword by plain backtracking, one slot after another. */
#ifndef FILLER_H
#define FILLER_H

#include "lexicon.h"

/* The slot's squares are grid[start], grid[start + step] and so on. A theme slot has all of its
 * letters in the grid already, and its word needn't be in the lexicon. */
typedef struct {
  size_t start, step, length;
  bool is_theme;
} filler_slot;

typedef enum { FILLER_FILLED, FILLER_EXHAUSTED, FILLER_OUT_OF_BUDGET, FILLER_NO_MEMORY } filler_status;

/* Fills the LEXICON_BLANK squares of the slots, in the order given, using no word twice. The
 * lexicon must have no word twice either. Each word that's written into the grid counts toward
 * *tries, which never passes the budget. The grid only means something after FILLER_FILLED. */
filler_status filler_fill(const lexicon *words, char *grid, const filler_slot *slots,
                          size_t slot_count, int64_t budget, int64_t *tries);

#endif
