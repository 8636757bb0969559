#!/bin/sh
# Builds the library for C, and runs the programs in hosts/c and README.md. It runs in the
# package's folder.
set -eu

stet build --lib c railyard.stet -o dist/c
cc -O2 -c dist/c/railyard_rt.c -o dist/railyard_rt.o

compile() {
  cc -O2 -Wall -Wextra -Werror -iquote dist/c "hosts/c/$1.c" dist/railyard_rt.o dist/c/librailyard.a \
    -pthread -o "dist/$1"
}

compile test_calls
dist/test_calls

compile test_size
dist/test_size

compile demo
dist/demo > dist/demo.txt
diff hosts/c/demo.txt dist/demo.txt
dist/demo train > dist/demo_train.txt
diff hosts/c/demo_train.txt dist/demo_train.txt

status=0
dist/demo 301 > dist/blocked.txt || status=$?
test "$status" = 1
grep -qx "Car 301 can't be dug out: it has no way to get there." dist/blocked.txt

# README.md's example has to print just what's shown there.
shown() { sed -n "/^\`\`\`$1\$/,/^\`\`\`\$/p" README.md | sed '1d;$d'; }
shown c > dist/example.c
cc -O2 -Wall -Wextra -Werror -iquote dist/c dist/example.c dist/railyard_rt.o dist/c/librailyard.a \
  -pthread -o dist/example
dist/example > dist/example.txt
shown text | diff - dist/example.txt
