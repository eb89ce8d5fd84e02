#!/bin/sh
# Builds the library for C++, and runs the C++ tests and the viewer. It runs in the package's folder.
set -e

stet build --lib c drape.stet -o dist/c
for program in tests hem_tests viewer; do
  c++ -std=c++17 -O2 -Wall -Wextra -iquote dist/c hosts/cpp/$program.cpp dist/c/libdrape.a \
    -pthread -o dist/$program
done

dist/tests
dist/hem_tests

rm -rf dist/tried
dist/viewer dist/tried too-small-wool > dist/report.txt
grep -q 'standing (settled): hem 5[0-4]' dist/report.txt
grep -q 'piece 0 is tight .* near the hips' dist/report.txt
grep -q PNG dist/tried/too-small-wool.png

dist/viewer dist/tried leveled-wool > dist/report.txt
grep -q 'leveled for 55 cm: hem 5[45]\.. to 55\.. cm' dist/report.txt
grep -q PNG dist/tried/leveled-wool.png
