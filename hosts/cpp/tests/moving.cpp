// A skirt gets the same answer when the whole body leans, turns or walks.
#include "checks.hpp"

namespace {

// Turns posed capsules about the origin. `axis` is level, and is +x for a lean forward.
std::vector<Pose> leaned(std::vector<Pose> poses, Point axis, double degrees) {
  Point lean = axis * std::sin(degrees * pi / 360);
  double real = std::cos(degrees * pi / 360);
  for (Pose &pose : poses) {
    const double *parts = pose.turn.parts.data;
    Point turn = {parts[0], parts[1], parts[2]}, both = turn * real + lean * parts[3] + cross(lean, turn);
    pose = {{{{both.x, both.y, both.z, real * parts[3] - dot(lean, turn)}}},
            pose.at + cross(lean, cross(lean, pose.at) + pose.at * real) * 2};
  }

  return poses;
}

void lean_leaves_a_roomy_waist_unreported(Point axis, double degrees) {
  Garment garment(straight_skirt(wool, 0.73, 1.06, 0.60), mannequin);
  CHECK(garment.settle() == State::settled);

  Fit fit = fit_after_step(garment, leaned(pose(0, 0), axis, degrees), 1);
  CHECK(fit.worst_part() == left_thigh && 0.34 <= fit.worst_stretch() && fit.worst_stretch() <= 0.44);
  for (const TightPlace &place : fit.places) CHECK(place.capsule != waist);
}

void lifted_leg_still_pulls_in_a_lean() {
  Garment garment(straight_skirt(wool, 0.73, 1.06, 0.95), mannequin);
  CHECK(garment.settle() == State::settled);
  for (double degrees : {0, 10}) {
    Fit fit = fit_after_step(garment, leaned(pose(0, 1.2), {1, 0, 0}, degrees), 1);
    CHECK(fit.worst_part() == left_thigh && fit.worst_stretch() > 0.25);
  }
}

// Lifts a leg in one step, in which the whole body also turns, or goes `ahead` along z.
Fit fit_after_stride(double turn, double ahead) {
  Garment garment(straight_skirt(wool, 0.73, 1.06, 1.06), mannequin);
  CHECK(garment.settle() == State::settled);

  std::vector<Pose> poses = pose(turn, 1.0);
  for (Pose &each : poses) each.at.z += ahead;
  return fit_after_step(garment, poses, 3);
}

void stride_gets_the_answer_of_a_lift() {
  Fit lifted = fit_after_stride(0, 0);
  CHECK(lifted.worst_part() == left_thigh && 0.066 <= lifted.worst_stretch() && lifted.worst_stretch() <= 0.086);
  CHECK(lifted.has_hem_within(0.52, 0.715));

  for (auto [turn, ahead] : {std::pair(0.0, 0.3), {0, 1}, {0, -1}, {-3, 0}}) {
    Fit fit = fit_after_stride(turn, ahead);
    check_same_answer(fit, lifted, 0.025);
    CHECK(fit.places[0].capsule == left_thigh);
  }
}

}  // namespace

Tests moving_tests() {
  return {
      {"a slight lean forward", [] { lean_leaves_a_roomy_waist_unreported({1, 0, 0}, 3); }},
      {"a lean forward", [] { lean_leaves_a_roomy_waist_unreported({1, 0, 0}, 10); }, slow},
      {"a slight lean sideways", [] { lean_leaves_a_roomy_waist_unreported({0, 0, 1}, 3); }, slow},
      {"a lean sideways", [] { lean_leaves_a_roomy_waist_unreported({0, 0, 1}, 10); }, slow},
      {"a lean with a leg lifted", lifted_leg_still_pulls_in_a_lean},
      {"a stride in one step", stride_gets_the_answer_of_a_lift},
  };
}
