#!/bin/sh
# Proofs are about the source, and most tests run as native code, but players get JavaScript.
set -e

# In Stet 56's JavaScript, `x == some(:first)` is true for none and false for :first, if that's the
# first case of a variant in which other cases hold values. `x == :first` and `x is some(:first)` work.
if grep -rnE --include='*.stet' '[!=]= *some\(|some\(.*\) *[!=]=' site/src; then
  echo 'Compare with the plain value, or use `is`. The browser gets some of these wrong.'
  exit 1
fi

stet test --js site/src/rules
