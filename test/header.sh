#!/bin/sh
# Checks the claims that railyard.h shows to C callers. It runs in the package's folder.
set -eu

stet build --lib c railyard.stet -o dist/header

# A released header calls any `claim every method` "not proved", even though it is.
if grep 'every \(pub \)\?method' dist/header/railyard.h; then
  echo "State this claim on each method instead." >&2
  exit 1
fi

# So this stands in for one: each call that edits a yard has to say what becomes of the connections.
awk '
  /^\/\/ - `.*old @connections/ { has_claim = 1 }
  /^static inline .*\(railyard_Yard \*self.*;$/ {
    calls++
    if (!has_claim) { print "No claim about the connections: " $0; missing++ }
  }
  !/^\/\// { has_claim = 0 }
  END { exit missing || !calls }
' dist/header/railyard.h
