// The C side of old_module.stet. It only converts arguments and results. Running out of memory
// aborts, which Stet reports as a crash of the library.
// files: old
// cc: -O2 -Iold old/lexicon.c old/filler.c
#include <stdlib.h>
#include "filler.h"
#include "lexicon.h"
#include "stet.h"

// Returns a copy that ends in a zero byte, which Stet frees when the call is over.
static char *to_string(Bytes bytes) {
  char *string = stet_allocate(bytes.size + 1);
  for (size_t i = 0; i < bytes.size; i++) string[i] = (char)bytes.data[i];
  return string;
}

static Lexicon *old_module_Lexicon_index(TextList words) {
  lexicon *index = lexicon_new();
  if (!index) abort();
  for (size_t i = 0; i < words.size; i++) {
    if (!lexicon_add(index, words.data[i].data)) abort();
  }
  return (Lexicon *)index;
}

static void old_module_free_Lexicon(Lexicon *self) { lexicon_free((lexicon *)self); }

static U32List old_module_Lexicon_lookup(Lexicon *self, Bytes pattern) {
  U32List ids = {0};
  lexicon_cursor cursor = lexicon_find((lexicon *)self, to_string(pattern));
  for (uint32_t id; lexicon_next(&cursor, &id);) stet_push(&ids, id);
  return ids;
}

static Ending to_ending(filler_status status) {
  switch (status) {
    case FILLER_FILLED: return Ending_filled;
    case FILLER_EXHAUSTED: return Ending_exhausted;
    case FILLER_OUT_OF_BUDGET: return Ending_out_of_budget;
    case FILLER_NO_MEMORY: break;
  }
  abort();
}

static Answer old_module_Lexicon_fill(Lexicon *self, Bytes grid, SpanList spans, int64_t budget) {
  filler_slot *slots = stet_allocate(spans.size * sizeof *slots);
  for (size_t i = 0; i < spans.size; i++) {
    Span span = spans.data[i];
    slots[i] = (filler_slot){span.start, span.step, span.length, span.is_theme};
  }

  char *squares = to_string(grid);
  int64_t tries;
  filler_status status = filler_fill((lexicon *)self, squares, slots, spans.size, budget, &tries);
  return (Answer){to_ending(status), {(const uint8_t *)squares, grid.size}, tries};
}
