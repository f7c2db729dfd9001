// Drives old/ and its glue for memory.sh. Every buffer has exactly the size that the glue is
// promised, so that a memory checker sees any access past one.
#include <assert.h>
#include <string.h>
#include "old_module.c"

enum { MAX_SIDE = 6, MAX_WORDS = 400, LONG_WORD = 300 };

// The linker sends allocations here. One fails when this counts down to 0.
static long allocations_left = -1;
static bool should_fail(void) { return allocations_left >= 0 && allocations_left-- == 0; }

void *__real_malloc(size_t size);
void *__real_calloc(size_t count, size_t size);
void *__real_realloc(void *old, size_t size);
void *__wrap_malloc(size_t size) { return should_fail() ? NULL : __real_malloc(size); }
void *__wrap_calloc(size_t count, size_t size) {
  return should_fail() ? NULL : __real_calloc(count, size);
}
void *__wrap_realloc(void *old, size_t size) {
  return should_fail() ? NULL : __real_realloc(old, size);
}

// These stand in for Stet's side of a call, whose memory is freed when the call is over.
static void *call_memory[2 * MAX_WORDS];
static size_t call_memory_count;

static void *stet_allocate(size_t size) {
  assert(call_memory_count < sizeof call_memory / sizeof *call_memory);
  return call_memory[call_memory_count++] = calloc(size, 1);
}

static void stet_append_items(void **data, size_t *size, size_t item_size, const void *items,
                              size_t count) {
  char *longer = stet_allocate((*size + count) * item_size);
  if (*size > 0) memcpy(longer, *data, *size * item_size);
  memcpy(longer + *size * item_size, items, count * item_size);
  *data = longer;
  *size += count;
}

static void end_call(void) {
  while (call_memory_count > 0) free(call_memory[--call_memory_count]);
}

static size_t below(size_t limit) {
  static uint64_t state = 1;
  state = state * 6364136223846793005u + 1442695040888963407u;
  return (state >> 33) % limit;
}

// Returns `size` random characters, followed by `zeros` zero bytes.
static char *random_text(const char *characters, size_t size, size_t zeros) {
  char *text = stet_allocate(size + zeros);
  for (size_t i = 0; i < size; i++) text[i] = characters[below(strlen(characters))];
  return text;
}

static size_t random_length(void) { return 1 + below(below(20) == 0 ? LONG_WORD : MAX_SIDE); }

// A and Z are at the two ends of each table that's indexed by letter.
static Lexicon *random_lexicon(void) {
  size_t wanted = below(2) == 0 ? below(4) : below(MAX_WORDS);
  TextList words = {stet_allocate(wanted * sizeof(Text)), 0};
  for (size_t i = 0; i < wanted; i++) {
    size_t length = random_length();
    Text word = {random_text("AMZ", length, 1), length};
    bool is_new = true;
    for (size_t j = 0; j < words.size; j++) is_new &= strcmp(words.data[j].data, word.data) != 0;
    if (is_new) words.data[words.size++] = word;
  }

  Lexicon *index = old_module_Lexicon_index(words);
  end_call();
  return index;
}

static size_t look_up_random_pattern(Lexicon *index) {
  size_t length = below(10) == 0 ? 0 : random_length();
  Bytes pattern = {(const uint8_t *)random_text("AZ....", length, 0), length};
  U32List ids = old_module_Lexicon_lookup(index, pattern);
  for (size_t i = 0; i < ids.size; i++) {
    assert(strlen(lexicon_word((lexicon *)index, ids.data[i])) == length);
  }

  end_call();
  return ids.size;
}

// Adds the runs of one row or column. Some become theme entries, and get their letters.
static void add_runs(SpanList *spans, char *grid, size_t first, size_t step, size_t count) {
  for (size_t at = 0, length; at < count; at += length + 1) {
    size_t start = first + at * step;
    for (length = 0; at + length < count && grid[start + length * step] != '#';) length++;
    if (length < 2) continue;

    bool is_theme = below(6) == 0;
    for (size_t i = 0; is_theme && i < length; i++) grid[start + i * step] = "AMZ"[below(3)];
    stet_push(spans, (Span){start, step, length, is_theme});
  }
}

static Ending fill_random_grid(Lexicon *index) {
  size_t width = 1 + below(MAX_SIDE), height = 1 + below(MAX_SIDE);
  char *grid = random_text("...#", width * height, 0);
  SpanList spans = {0};
  for (size_t row = 0; row < height; row++) add_runs(&spans, grid, row * width, 1, width);
  for (size_t column = 0; column < width; column++) add_runs(&spans, grid, column, width, height);

  int64_t budget = below(2) == 0 ? below(5) : 500;
  Bytes squares = {(const uint8_t *)grid, width * height};
  Answer answer = old_module_Lexicon_fill(index, squares, spans, budget);
  assert(answer.tries <= budget && answer.grid.size == squares.size);
  for (size_t i = 0; i < squares.size; i++) assert(grid[i] == '.' || answer.grid.data[i] == grid[i]);

  end_call();
  return answer.ending;
}

// Returns whether a small job succeeded. It has to free all of its memory either way.
static bool run_small_job(void) {
  lexicon *words = lexicon_new();
  if (!words) return false;

  char grid[] = "...";
  filler_slot slot = {0, 1, 3, false};
  int64_t tries;
  bool has_room = lexicon_add(words, "AT") && lexicon_add(words, "CAT") && lexicon_add(words, "COT");
  filler_status status = has_room ? filler_fill(words, grid, &slot, 1, 9, &tries) : FILLER_NO_MEMORY;
  lexicon_free(words);

  // A lack of memory must never pass for a grid that has no fill.
  assert(status == FILLER_NO_MEMORY || (status == FILLER_FILLED && strcmp(grid, "CAT") == 0));
  return status == FILLER_FILLED;
}

static void fail_each_allocation(void) {
  for (long failing = 0;; failing++) {
    allocations_left = failing;
    bool has_succeeded = run_small_job();
    bool has_failed_one = allocations_left < 0;
    allocations_left = -1;
    assert(has_succeeded != has_failed_one);
    if (has_succeeded) {
      assert(failing > 10);
      return;
    }
  }
}

int main(void) {
  size_t matches = 0, endings[3] = {0};
  for (int round = 0; round < 300; round++) {
    Lexicon *index = random_lexicon();
    for (int call = 0; call < 20; call++) {
      matches += look_up_random_pattern(index);
      endings[fill_random_grid(index)]++;
    }
    old_module_free_Lexicon(index);
  }

  // The inputs have to reach every answer for this test to mean anything.
  assert(matches > 1000);
  for (int ending = 0; ending < 3; ending++) assert(endings[ending] > 100);

  fail_each_allocation();
}
