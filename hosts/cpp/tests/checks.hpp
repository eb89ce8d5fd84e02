// The checks that the C++ tests share. Their geometry is their own, and not the library's.
#pragma once

#include <algorithm>
#include <functional>

#include "../wardrobe.hpp"

using namespace wardrobe;

enum Pace { quick, slow };

struct Test {
  std::string name;
  std::function<void()> run;
  Pace pace = quick;
};

using Tests = std::vector<Test>;

#define CHECK(condition) \
  if (!(condition)) throw std::runtime_error(__FILE__ ":" + std::to_string(__LINE__) + ": " #condition)

inline std::string refusal(const std::function<void()> &call) {
  try {
    call();
  } catch (const drape::Refused &refused) {
    return refused.what();
  }

  return "nothing was refused";
}

// Tries points all over each triangle. The pins are right on the body, give or take their rounding.
inline bool is_outside(const Garment &garment) {
  Shape shape = garment.shape();
  for (const Capsule &capsule : garment.body()) {
    Point axis = capsule.to - capsule.from;
    for (const auto &[t] : shape.triangles) {
      Point a = shape.points[t[0]].at, b = shape.points[t[1]].at, c = shape.points[t[2]].at;
      for (int i = 0; i <= 6; i++) {
        for (int j = 0; i + j <= 6; j++) {
          Point offset = a + (b - a) * (i / 6.0) + (c - a) * (j / 6.0) - capsule.from;
          double along = std::clamp(dot(offset, axis) / dot(axis, axis), 0.0, 1.0);
          if (!(length(offset - axis * along) > capsule.radius - 1e-12)) return false;
        }
      }
    }
  }

  return true;
}

inline bool pins_hold(const Garment &garment, const Pattern &pattern, double turn) {
  auto points = garment.shape().points;
  return std::all_of(pattern.pins.begin(), pattern.pins.end(), [&](const Pin &pin) {
    return std::any_of(points.begin(), points.end(), [&](const ClothPoint &point) {
      return point.piece == pin.piece && std::hypot(point.spot.x - pin.at.x, point.spot.y - pin.at.y) < 1e-6 &&
             length(point.at - turned(pin.to, turn)) < 1e-12;
    });
  });
}

inline double furthest_move(const Shape &from, const Shape &to) {
  double furthest = 0;
  for (size_t i = 0; i < from.points.size(); i++) {
    furthest = std::max(furthest, length(to.points[i].at - from.points[i].at));
  }

  return furthest;
}

// What the designer is told about a settled skirt.
struct Fit {
  std::vector<TightPlace> places;
  Hem hem;

  explicit Fit(const Garment &garment) : places(garment.tight_places()), hem(garment.hem().value()) {}

  // Left and right count as the same part. It's -1 if nothing is tight.
  int64_t worst_part() const {
    int64_t part = places.empty() ? -1 : places[0].capsule.value();
    if (part == right_thigh) return left_thigh;
    if (part == right_shin) return left_shin;
    return part;
  }

  double worst_stretch() const { return places.empty() ? 0 : places[0].stretch; }
  bool has_hem_within(double low, double high) const { return low <= hem.lowest && hem.highest <= high; }

  bool is_only_tight_within(double low, double high) const {
    return std::all_of(places.begin(), places.end(),
                       [&](const TightPlace &place) { return low <= place.lowest && place.highest <= high; });
  }
};

inline void check_same_answer(const Fit &fit, const Fit &wanted, double hem_within = 0.015) {
  CHECK(fit.worst_part() == wanted.worst_part());
  CHECK(std::abs(fit.worst_stretch() - wanted.worst_stretch()) <= std::max(0.02, wanted.worst_stretch() / 4));
  CHECK(std::abs(fit.hem.lowest - wanted.hem.lowest) <= hem_within);
  CHECK(std::abs(fit.hem.highest - wanted.hem.highest) <= hem_within);
}

inline Fit fit_of(const Pattern &pattern, const std::vector<Capsule> &body = mannequin) {
  Garment garment(pattern, body);
  CHECK(garment.settle() == State::settled && is_outside(garment) && pins_hold(garment, pattern, 0));
  return Fit(garment);
}

inline Fit fit_after_step(Garment &garment, const std::vector<Pose> &poses, double seconds) {
  garment.step(poses, seconds);
  CHECK(garment.settle() == State::settled);
  return Fit(garment);
}
