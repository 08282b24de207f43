#!/bin/sh
# Builds the library for C, and runs the programs that call it. It runs in the package's folder.
set -eu

stet build --lib c coldhold.stet -o dist/c

compile() {
  cc -O2 -Wall -Wextra -Werror -iquote dist/c "${2:-hosts/c}/$1.c" dist/c/libcoldhold.a -pthread -o "dist/$1"
}

compile tests
dist/tests

compile heaps
dist/heaps

compile demo
dist/demo > dist/demo.txt
diff hosts/c/demo.expected dist/demo.txt

# Callers copy README.md's programs, which are the blocks of C that begin with #include.
rm -f dist/readme*
awk '
  /^```/ { file = "" }
  previous == "```c" && /^#include/ { file = "dist/readme" ++count ".c" }
  file { print > file }
  { previous = $0 }
' README.md
for source in dist/readme*.c; do
  name=$(basename "$source" .c)
  compile "$name" dist
  "dist/$name"
done > dist/printed.txt
diff hosts/c/readme.expected dist/printed.txt

compile scale
dist/scale
