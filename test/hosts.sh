#!/bin/sh
# Builds the library for C, and runs the programs that call it. It runs in the package's folder.
set -eu

stet build --lib c coldhold.stet -o dist/c

compile() {
  cc -O2 -Wall -Wextra -Werror -iquote dist/c "hosts/c/$1.c" dist/c/libcoldhold.a -pthread -o "dist/$1"
}

compile tests
dist/tests

compile heaps
dist/heaps

compile demo
dist/demo > dist/demo.txt
diff hosts/c/demo.expected dist/demo.txt

compile scale
dist/scale
