// A pattern or a pose that makes no sense is refused with a reason.
#include "checks.hpp"

namespace {

void bad_pins_are_explained() {
  auto refusal_for = [](Flat spot, Point place) {
    Pattern skirt = straight_skirt(wool, 0.73, 1.06, 1.06);
    skirt.pins.push_back({0, spot, waist, place});
    return refusal([&] { Garment(skirt, mannequin, 0.05); });
  };

  CHECK(refusal_for({0, -0.1}, {0, 0.95, 0}) == "pin 8 would be inside the body or under the floor");
  CHECK(refusal_for({0, 0.1}, {0, 1.15, 0.11}) == "pin 8 misses its piece");
  CHECK(refusal_for({0, 0}, {0, 1.05, 0.12}) == "pin 8 and an earlier one hold the same spot in different places");
}

void mistakes_are_explained() {
  Pattern skirt = straight_skirt(wool, 0.73, 1.06, 1.06), wrong = skirt;
  wrong.seams[3].b.piece = -1;
  CHECK(refusal([&] { Garment(wrong, mannequin); }) == "seam 3 doesn't join two different edges");
  CHECK(refusal([&] { Garment({}, {}); }) == "the pattern has no pieces");

  Garment garment(skirt, mannequin);
  Shape before = garment.shape();
  CHECK(refusal([&] { garment.step({}, 0.1); }) == "there has to be one pose for each capsule");
  CHECK(refusal([&] { garment.step(pose(NAN, 0), 0.1); }).find("pose 0") == 0);
  CHECK(refusal([&] { garment.settle(-1); }).find("the time") == 0);
  CHECK(furthest_move(before, garment.shape()) == 0);
}

}  // namespace

Tests refusals_tests() {
  return {
      {"bad pins", bad_pins_are_explained},
      {"mistakes", mistakes_are_explained},
  };
}
