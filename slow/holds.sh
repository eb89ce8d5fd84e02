#!/bin/sh
# Runs the C++ tests with every way of holding the pieces, every slope of the arm, every lean, every
# full skirt under hanging arms, every count of gores, two wide hems and waists that are divided
# ever more finely. That takes a few minutes. Run it in the package's folder.
set -e

stet build --lib c drape.stet -o dist/c
c++ -std=c++17 -O2 -Wall -Wextra -iquote dist/c hosts/cpp/tests.cpp dist/c/libdrape.a \
  -pthread -o dist/tests
dist/tests --every-hold
