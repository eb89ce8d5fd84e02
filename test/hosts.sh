#!/bin/sh
# Builds the library for C++, and runs the C++ tests and the viewer. It runs in the package's folder.
set -e

stet build --lib c drape.stet -o dist/c
for program in tests hem_tests viewer; do
  c++ -std=c++17 -O2 -Wall -Wextra -iquote dist/c hosts/cpp/$program.cpp dist/c/libdrape.a \
    -pthread -o dist/$program
done

dist/tests
dist/hem_tests

rm -rf dist/tried
dist/viewer dist/tried too-small-wool > dist/report.txt
grep -q 'standing (settled): hem 5[0-4]' dist/report.txt
grep -q 'piece 0 is tight .* near the hips' dist/report.txt
grep -q PNG dist/tried/too-small-wool.png

dist/viewer dist/tried leveled-wool > dist/report.txt
grep -q 'leveled for 55 cm: hem 5[45]\.. to 55\.. cm' dist/report.txt
grep -q PNG dist/tried/leveled-wool.png

cat > dist/usage.txt <<END
usage: viewer FOLDER [SKIRT], where the skirts are:
  flared-wool
  flared-silk
  gathered-silk
  straight-wool
  too-small-wool
  leveled-wool
END

# With these arguments, the viewer has to show its usage and leave an empty folder empty.
expect_usage() {
  rm -rf dist/empty
  mkdir dist/empty
  status=0
  (cd dist/empty && ../viewer "$@") 2> dist/errors.txt || status=$?
  test $status -eq 2
  diff dist/usage.txt dist/errors.txt
  rmdir dist/empty
}

expect_usage
expect_usage pictures tartan-kilt
