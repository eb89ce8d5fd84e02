#!/bin/sh
# Builds and runs the C++ tests, and passes them its arguments. It runs in the package's folder.
set -e

folder=dist/cpp-tests
rm -rf $folder
stet build --lib c drape.stet -o $folder/c

# They're compiled side by side. If one fails, so does the link.
for source in hosts/cpp/tests/*.cpp; do
  c++ -std=c++17 -O2 -Wall -Wextra -iquote $folder/c -c $source -o $folder/$(basename $source).o &
done

wait
c++ $folder/*.o $folder/c/libdrape.a -pthread -o $folder/tests
$folder/tests "$@"
