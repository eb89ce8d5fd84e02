#!/bin/sh
# Builds README.md's example, and checks that it prints what README.md shows. It runs in the
# package's folder.
set -e

folder=dist/readme
stet build --lib c drape.stet -o $folder/c

# Prints the lines of the blocks that are marked with a language.
blocks() { awk -v start='```'"$1" '/^```/ { is_inside = $0 == start; next } is_inside' README.md; }

# The later blocks go at the end of main, so its closing brace is moved after them.
{ blocks cpp | grep -vx '}'; echo '}'; } > $folder/example.cpp
c++ -std=c++17 -O2 -iquote $folder/c -iquote hosts/cpp $folder/example.cpp $folder/c/libdrape.a \
  -pthread -o $folder/example

$folder/example > $folder/printed.txt
blocks text | diff - $folder/printed.txt
