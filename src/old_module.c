// The C side of old_module.stet. It only converts arguments and results. Running out of memory
// aborts, which Stet reports as a crash of the library.
// files: old
// cc: -O2 -Iold old/lexicon.c
#include <stdlib.h>
#include "lexicon.h"
#include "stet.h"

// Returns a copy that ends in a zero byte, which Stet frees when the call is over.
static char *to_string(Bytes bytes) {
  char *string = stet_allocate(bytes.size + 1);
  for (size_t i = 0; i < bytes.size; i++) string[i] = (char)bytes.data[i];
  return string;
}

static Lexicon *old_module_Lexicon_index(TextList words) {
  lexicon *index = lexicon_new();
  if (!index) abort();
  for (size_t i = 0; i < words.size; i++) {
    if (!lexicon_add(index, words.data[i].data)) abort();
  }
  return (Lexicon *)index;
}

static void old_module_free_Lexicon(Lexicon *self) { lexicon_free((lexicon *)self); }

static U32List old_module_Lexicon_lookup(Lexicon *self, Bytes pattern) {
  U32List ids = {0};
  lexicon_cursor cursor = lexicon_find((lexicon *)self, to_string(pattern));
  for (uint32_t id; lexicon_next(&cursor, &id);) stet_push(&ids, id);
  return ids;
}
