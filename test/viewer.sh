#!/bin/sh
# Builds and runs the viewer. It runs in the package's folder.
set -e

folder=dist/viewer-test
rm -rf $folder
stet build --lib c drape.stet -o $folder/c
c++ -std=c++17 -O2 -Wall -Wextra -iquote $folder/c hosts/cpp/viewer.cpp $folder/c/libdrape.a \
  -pthread -o $folder/viewer
cd $folder

./viewer tried too-small-wool > report.txt
grep -q 'standing (settled): hem 5[0-4]' report.txt
grep -q 'piece 0 is tight .* near the hips' report.txt
grep -q PNG tried/too-small-wool.png

./viewer tried leveled-wool > report.txt
grep -q 'leveled for 55 cm: hem 5[45]\.. to 55\.. cm' report.txt
grep -q PNG tried/leveled-wool.png

cat > usage.txt <<END
usage: viewer FOLDER [SKIRT], where the skirts are:
  flared-wool
  flared-silk
  gathered-silk
  straight-wool
  too-small-wool
  leveled-wool
END

# With these arguments, the viewer has to show its usage and leave an empty folder empty.
expect_usage() {
  mkdir empty
  status=0
  (cd empty && ../viewer "$@") 2> errors.txt || status=$?
  test $status -eq 2
  diff usage.txt errors.txt
  rmdir empty
}

expect_usage
expect_usage pictures tartan-kilt
