// A skirt goes under the arms, a cape over them, and a sleeve on one.
#include "checks.hpp"
#include "variations.hpp"

namespace {

// Wears a wool skirt and, in the same pattern, a wool sleeve that has room. The arm is `slope`
// degrees below level.
void sleeve_and_skirt_leave_each_other_alone(double slope, bool is_skirt_small) {
  double sine = std::sin(slope * pi / 180), cosine = std::cos(slope * pi / 180);
  Point shoulder = {0.3, 1.38, 0}, along = {cosine, -sine, 0}, over = {sine, cosine, 0}, across = {0, 0, -1};
  Point start = shoulder + along * 0.05;

  std::vector<Capsule> body = mannequin;
  int64_t arm = body.size(), sleeve = 2;
  body.push_back({shoulder, shoulder + along * 0.55, 0.045});

  Pattern pattern = is_skirt_small ? straight_skirt(wool, 0.73, 0.90, 1.00) : straight_skirt(wool, 0.73, 1.06, 1.06);
  pattern.pieces.push_back({{{{-0.15, 0}, 0}, {{-0.15, -0.4}, 0}, {{0.15, -0.4}, 0}, {{0.15, 0}, 0}},
                            wool,
                            {start + over * 0.06, across, along * -1, 1 / 0.06}});
  pattern.seams.push_back({{sleeve, 3, 2}, {sleeve, 0, 1}});
  for (double turns : {-0.5, -0.25, 0.0, 0.25}) {
    Point out = over * std::cos(2 * pi * turns) + across * std::sin(2 * pi * turns);
    pattern.pins.push_back({sleeve, {0.3 * turns, 0}, arm, start + out * 0.045});
  }

  Garment garment(pattern, body);
  CHECK(garment.settle() == State::settled && is_outside(garment));
  for (const ClothPoint &point : garment.shape().points) {
    if (point.piece == sleeve && point.spot.y < -0.399) CHECK(std::abs(dot(point.at - start, along) - 0.4) <= 0.015);
  }

  Fit fit(garment);
  for (const TightPlace &place : fit.places) CHECK(place.piece != sleeve);
  if (is_skirt_small) {
    CHECK(fit.worst_part() == hips && 0.07 <= fit.worst_stretch() && fit.worst_stretch() <= 0.12);
  } else {
    CHECK(fit.places.empty() && fit.has_hem_within(0.51, 0.53));
  }
}

constexpr size_t first_arm = head + 1;

void full_skirt_goes_on_under_the_arms(const Pattern &skirt, double hands, double low, double high) {
  Fit fit = fit_of(skirt, with_arms(hands));
  CHECK(fit.places.empty() && fit.has_hem_within(low, high));
}

void small_skirt_is_tight_at_the_hips_and_not_the_arms() {
  Fit fit = fit_of(curled(straight_skirt(wool, 0.73, 0.85, 1.70), 0), with_arms(0.26));
  CHECK(fit.worst_part() == hips && 0.15 <= fit.worst_stretch() && fit.worst_stretch() <= 0.23);
  for (const TightPlace &place : fit.places) CHECK(place.capsule.value() < int64_t(first_arm));
}

void cape_goes_over_the_arms() {
  // It's the flared skirt as a full circle, at half the size, which makes its opening 36 cm.
  Pattern cape = flared_skirt(wool, 1, 2 * 0.62);
  auto to_neck = [](Point on_waist) { return Point{0, 1.45, 0} + Point{on_waist.x, 0, on_waist.z} * (0.05 / waist_radius); };
  for (Piece &piece : cape.pieces) {
    for (Corner &corner : piece.outline) corner = {{corner.at.x / 2, corner.at.y / 2}, corner.bow / 2};
    piece.placement.at = to_neck(piece.placement.at);
  }

  for (Pin &pin : cape.pins) pin = {pin.piece, {pin.at.x / 2, pin.at.y / 2}, neck, to_neck(pin.to)};

  std::vector<Capsule> body = with_arms(0.33);
  body.push_back({body[first_arm].from, body[first_arm + 1].from, 0.04});
  Fit fit = fit_of(cape, body);
  CHECK(fit.places.empty() && fit.has_hem_within(0.83, 1.00));

  // The arms are 0.24 out at the highest that the hem may be.
  for (double side : {1, -1}) {
    CHECK(std::any_of(fit.hem.points.begin(), fit.hem.points.end(),
                      [&](const ClothPoint &point) { return point.at.x * side > 0.3 && std::abs(point.at.z) < 0.04; }));
  }
}

}  // namespace

Tests arms_tests() {
  Tests tests = {
      {"flared wool, with arms", [] { full_skirt_goes_on_under_the_arms(flared_skirt(wool), 0.33, 0.42, 0.49); }},
      {"flared silk, with arms",
       [] { full_skirt_goes_on_under_the_arms(flared_skirt(silk), 0.33, 0.42, 0.49); }, slow},
      {"flared wool, with close arms",
       [] { full_skirt_goes_on_under_the_arms(flared_skirt(wool), 0.26, 0.42, 0.49); }, slow},
      {"flared wool, with wide arms",
       [] { full_skirt_goes_on_under_the_arms(flared_skirt(wool), 0.45, 0.42, 0.49); }, slow},
      {"gathered wool, with arms",
       [] { full_skirt_goes_on_under_the_arms(gathered_skirt(wool), 0.33, 0.31, 0.38); }, slow},
      {"gathered silk, with arms",
       [] { full_skirt_goes_on_under_the_arms(gathered_skirt(silk), 0.33, 0.31, 0.38); }, slow},
      {"a small skirt, with arms", small_skirt_is_tight_at_the_hips_and_not_the_arms},
      {"a cape", cape_goes_over_the_arms},
  };

  for (int slope : {-30, 0, 10, 20, 30, 45, 60, 75, 90}) {
    std::string name = "a sleeve at " + std::to_string(slope) + " degrees, with a ";
    Pace pace = slope == 20 ? quick : slow;
    tests.push_back({name + "roomy skirt", [=] { sleeve_and_skirt_leave_each_other_alone(slope, false); }, pace});
    tests.push_back({name + "small skirt", [=] { sleeve_and_skirt_leave_each_other_alone(slope, true); }, pace});
  }

  return tests;
}
