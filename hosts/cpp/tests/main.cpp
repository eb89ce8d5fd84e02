// Runs the C++ tests side by side. Those that are marked as slow only run with --with-slow.
#include <cstdio>
#include <future>

#include "checks.hpp"

// Each of these has a file of its own.
Tests arms_tests();
Tests holding_tests();
Tests leveling_tests();
Tests moving_tests();
Tests origin_tests();
Tests outlines_tests();
Tests refusals_tests();
Tests settling_tests();
Tests sizes_tests();
Tests weight_tests();

int main(int argc, char **argv) {
  bool runs_slow = argc == 2 && std::string(argv[1]) == "--with-slow";
  if (argc > 1 && !runs_slow) {
    std::fprintf(stderr, "usage: tests [--with-slow]\n");
    return 2;
  }

  std::vector<std::pair<std::string, std::future<void>>> runs;
  for (auto subject : {arms_tests, holding_tests, leveling_tests, moving_tests, origin_tests, outlines_tests,
                       refusals_tests, settling_tests, sizes_tests, weight_tests}) {
    for (const Test &test : subject()) {
      if (test.pace == quick || runs_slow) runs.emplace_back(test.name, std::async(std::launch::async, test.run));
    }
  }

  int failures = 0;
  for (auto &[name, run] : runs) {
    try {
      run.get();
      std::printf("passed: %s\n", name.c_str());
    } catch (const std::exception &error) {
      std::printf("FAILED: %s, %s\n", name.c_str(), error.what());
      failures++;
    }
  }

  return failures == 0 ? 0 : 1;
}
