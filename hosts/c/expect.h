// What the tests in C have in common.
#include <stdbool.h>
#include <stdio.h>
#include <stdlib.h>

#define COUNT(array) (sizeof(array) / sizeof *(array))
#define EXPECT(condition) expect(condition, #condition, __FILE__, __LINE__)

static void expect(bool is_true, const char *what, const char *file, int line) {
  if (is_true) return;
  printf("%s:%d: FAILED: %s\n", file, line, what);
  exit(1);
}
