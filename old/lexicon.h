/* lexicon.h: looks up words by letter pattern. */
#ifndef LEXICON_H
#define LEXICON_H

#include <stdbool.h>
#include <stddef.h>
#include <stdint.h>

/* In a pattern, this stands for any letter. Every other character is one of A to Z. */
#define LEXICON_BLANK '.'

typedef struct lexicon lexicon;

/* A lookup in progress. It borrows the lexicon and the pattern, which must not change meanwhile. */
typedef struct {
  const lexicon *words;
  const char *pattern;
  const uint32_t *ids;
  size_t left;
} lexicon_cursor;

/* Returns an empty lexicon, or NULL if memory ran out. */
lexicon *lexicon_new(void);
void lexicon_free(lexicon *words);

/* Adds a copy of a word made of A to Z. Its id is the number of words that came before it.
 * Returns false if there's no room, and the lexicon is then only fit to be freed. */
bool lexicon_add(lexicon *words, const char *word);

size_t lexicon_size(const lexicon *words);
const char *lexicon_word(const lexicon *words, uint32_t id);

/* Starts a lookup of a pattern such as "C.T". */
lexicon_cursor lexicon_find(const lexicon *words, const char *pattern);

/* Gets the next match, in order of id. Returns false when there are no more. */
bool lexicon_next(lexicon_cursor *cursor, uint32_t *id);

#endif
