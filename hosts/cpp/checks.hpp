// What the C++ tests share.
#pragma once

#include <cstdio>
#include <functional>
#include <future>

#include "wardrobe.hpp"

#define CHECK(condition) \
  if (!(condition)) throw std::runtime_error("line " + std::to_string(__LINE__) + ": " #condition)

inline std::string refusal(const std::function<void()> &call) {
  try {
    call();
  } catch (const drape::Refused &refused) {
    return refused.what();
  }

  return "nothing was refused";
}

// The mannequin with arms that hang beside it, whose hands are this far from its middle.
inline std::vector<drape::Capsule> with_arms(double hands) {
  std::vector<drape::Capsule> body = wardrobe::mannequin;
  for (double side : {1, -1}) body.push_back({{0.18 * side, 1.38, 0}, {hands * side, 0.72, 0}, 0.04});
  return body;
}

// Draws every piece elsewhere on the table, and holds and pins the cloth exactly where it was.
inline drape::Pattern shifted(drape::Pattern pattern, double x, double y = 0) {
  for (drape::Pin &pin : pattern.pins) pin.at = {pin.at.x + x, pin.at.y + y};
  for (drape::Piece &piece : pattern.pieces) {
    for (drape::Corner &corner : piece.outline) corner.at = {corner.at.x + x, corner.at.y + y};

    drape::Placement &held = piece.placement;
    double sine = std::sin(-x * held.curl), cosine = std::cos(-x * held.curl);
    drape::Point facing = cross(held.across, held.up);
    held.at = held.at + (held.across * sine + facing * (cosine - 1)) * (1 / held.curl) - held.up * y;
    held.across = held.across * cosine - facing * sine;
  }

  return pattern;
}

inline drape::Pattern curled(drape::Pattern pattern, double curl) {
  for (drape::Piece &piece : pattern.pieces) piece.placement.curl = curl;
  return pattern;
}

using Tests = std::vector<std::pair<std::string, std::function<void()>>>;

// Runs them side by side, and returns the program's exit code.
inline int run(const Tests &tests) {
  std::vector<std::future<void>> runs;
  for (const auto &test : tests) runs.push_back(std::async(std::launch::async, test.second));

  int failures = 0;
  for (size_t i = 0; i < runs.size(); i++) {
    try {
      runs[i].get();
      std::printf("passed: %s\n", tests[i].first.c_str());
    } catch (const std::exception &error) {
      std::printf("FAILED: %s, %s\n", tests[i].first.c_str(), error.what());
      failures++;
    }
  }

  return failures == 0 ? 0 : 1;
}
