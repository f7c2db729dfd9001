/* Words are shelved by length. Each shelf lists the words that have a given letter at a given
 * position, so a lookup only reads the shortest of the lists that its pattern names. */
#include "lexicon.h"

#include <stdlib.h>
#include <string.h>

enum { LETTERS = 26 };

typedef struct {
  uint32_t *ids;
  size_t size, room;
} id_list;

typedef struct {
  id_list all;
  id_list *by_letter; /* [position * LETTERS + letter], or NULL while the shelf is empty */
} shelf;

struct lexicon {
  char **spellings;
  size_t size, room;
  shelf *shelves; /* [length] */
  size_t shelf_count;
};

static bool push(id_list *list, uint32_t id) {
  if (list->size == list->room) {
    size_t room = 2 * list->room + 4;
    uint32_t *ids = realloc(list->ids, room * sizeof *ids);
    if (!ids) return false;
    list->ids = ids;
    list->room = room;
  }
  list->ids[list->size++] = id;
  return true;
}

static id_list *having(const shelf *on, size_t position, char letter) {
  return &on->by_letter[position * LETTERS + (size_t)(letter - 'A')];
}

/* Returns the shelf for words of this length, and makes it if it's new. */
static shelf *open_shelf(lexicon *words, size_t length) {
  if (length >= words->shelf_count) {
    shelf *shelves = realloc(words->shelves, (length + 1) * sizeof *shelves);
    if (!shelves) return NULL;
    while (words->shelf_count <= length) shelves[words->shelf_count++] = (shelf){0};
    words->shelves = shelves;
  }
  shelf *on = &words->shelves[length];
  if (!on->by_letter) on->by_letter = calloc(length * LETTERS, sizeof *on->by_letter);
  return on->by_letter ? on : NULL;
}

lexicon *lexicon_new(void) { return calloc(1, sizeof(lexicon)); }

void lexicon_free(lexicon *words) {
  for (size_t length = 0; length < words->shelf_count; length++) {
    shelf *on = &words->shelves[length];
    if (!on->by_letter) continue;
    for (size_t i = 0; i < length * LETTERS; i++) free(on->by_letter[i].ids);
    free(on->by_letter);
    free(on->all.ids);
  }
  for (size_t id = 0; id < words->size; id++) free(words->spellings[id]);
  free(words->spellings);
  free(words->shelves);
  free(words);
}

bool lexicon_add(lexicon *words, const char *word) {
  if (words->size == UINT32_MAX) return false;
  if (words->size == words->room) {
    size_t room = 2 * words->room + 64;
    char **spellings = realloc(words->spellings, room * sizeof *spellings);
    if (!spellings) return false;
    words->spellings = spellings;
    words->room = room;
  }

  size_t length = strlen(word);
  char *spelling = malloc(length + 1);
  if (!spelling) return false;
  uint32_t id = (uint32_t)words->size++;
  words->spellings[id] = memcpy(spelling, word, length + 1);

  shelf *on = open_shelf(words, length);
  if (!on || !push(&on->all, id)) return false;
  for (size_t position = 0; position < length; position++) {
    if (!push(having(on, position, word[position]), id)) return false;
  }
  return true;
}

size_t lexicon_size(const lexicon *words) { return words->size; }

const char *lexicon_word(const lexicon *words, uint32_t id) { return words->spellings[id]; }

lexicon_cursor lexicon_find(const lexicon *words, const char *pattern) {
  size_t length = strlen(pattern);
  if (length >= words->shelf_count || !words->shelves[length].by_letter) {
    return (lexicon_cursor){words, pattern, NULL, 0};
  }

  const shelf *on = &words->shelves[length];
  const id_list *shortest = &on->all;
  for (size_t position = 0; position < length; position++) {
    if (pattern[position] == LEXICON_BLANK) continue;
    const id_list *list = having(on, position, pattern[position]);
    if (list->size < shortest->size) shortest = list;
  }
  return (lexicon_cursor){words, pattern, shortest->ids, shortest->size};
}

static bool matches(const char *pattern, const char *word) {
  for (; *pattern; pattern++, word++) {
    if (*pattern != LEXICON_BLANK && *pattern != *word) return false;
  }
  return true;
}

bool lexicon_next(lexicon_cursor *cursor, uint32_t *id) {
  while (cursor->left > 0) {
    cursor->left--;
    *id = *cursor->ids++;
    if (matches(cursor->pattern, lexicon_word(cursor->words, *id))) return true;
  }
  return false;
}
