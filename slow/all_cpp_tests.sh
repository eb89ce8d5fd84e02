#!/bin/sh
# Runs the C++ tests, including those that are marked as slow. That takes a few minutes. Run it in
# the package's folder.
exec test/cpp.sh --with-slow
