// What the tests in C have in common.
#include <stdbool.h>
#include <stdio.h>
#include <stdlib.h>
#include "coldhold.h"

#define COUNT(array) (sizeof(array) / sizeof *(array))
#define EXPECT(condition) expect(condition, #condition, __FILE__, __LINE__)

static void expect(bool is_true, const char *what, const char *file, int line) {
  if (is_true) return;
  printf("%s:%d: FAILED: %s\n", file, line, what);
  exit(1);
}

static inline void discard(coldhold_Update update) { coldhold_drop_Update(&update); }

static inline size_t count_holds(const coldhold_Tracker *tracker, int64_t option) {
  coldhold_HoldListOrNone holds = coldhold_Tracker_holds(tracker, option);
  EXPECT(holds.is_some);
  size_t count = holds.value.size;
  coldhold_drop_HoldListOrNone(&holds);
  return count;
}
