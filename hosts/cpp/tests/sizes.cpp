// A skirt that's too small is tight in the right place.
#include "checks.hpp"
#include "variations.hpp"

namespace {

// Friction keeps the stretch from spreading evenly, so its peak is up to `peak` times its mean.
void small_skirt_is_tight_at_the_hips(Fabric fabric, double at_hips, double peak = 1.3) {
  Garment garment(straight_skirt(fabric, 0.73, at_hips, at_hips), mannequin);
  CHECK(garment.settle() == State::settled && is_outside(garment));

  auto places = garment.tight_places();
  CHECK(places.size() >= 2 && places[0].capsule == hips);
  CHECK(places[0].lowest < hip_height && hip_height < places[0].highest);

  double lack = 0.985 / at_hips - 1;
  CHECK(0.8 * lack < places[0].stretch && places[0].stretch < peak * lack + 0.005);
}

void small_skirt_without_pins_is_tight_at_the_hips(Fabric fabric) {
  Pattern skirt = straight_skirt(fabric, 0.73, 0.90, 1.00);
  skirt.pins.clear();
  CHECK(fit_of(skirt).worst_part() == hips);
}

// The skirt's hips are 15 cm below its waist, where the mannequin measures 96.2 cm.
void flared_skirt_is_tight_if_it_lacks_3_points_beyond_its_give(Fabric fabric, double at_hem) {
  double at_hips = 0.962 / (1 + fabric.give + 0.03);
  CHECK(fit_of(held(straight_skirt(fabric, 0.73, at_hips, at_hem), {0.1, 0.1})).worst_part() == hips);
}

void straight_skirt_is_tight_if_it_only_just_lacks_its_give() {
  CHECK(fit_of(straight_skirt(silk, 0.73, 0.967, 0.967)).worst_part() == hips);
}

}  // namespace

Tests sizes_tests() {
  return {
      {"3% too small", [] { small_skirt_is_tight_at_the_hips(wool, 0.955); }},
      {"a fifth too small", [] { small_skirt_is_tight_at_the_hips(silk, 0.8); }},
      {"half the size", [] { small_skirt_is_tight_at_the_hips(wool, 0.5, 1.7); }},
      {"a small knit", [] { small_skirt_is_tight_at_the_hips(jersey, 0.65); }},
      {"wool without pins", [] { small_skirt_without_pins_is_tight_at_the_hips(wool); }},
      {"silk without pins", [] { small_skirt_without_pins_is_tight_at_the_hips(silk); }},
      {"flared wool's limit", [] { flared_skirt_is_tight_if_it_lacks_3_points_beyond_its_give(wool, 1.3); }},
      {"flared silk's limit", [] { flared_skirt_is_tight_if_it_lacks_3_points_beyond_its_give(silk, 2.0); }},
      {"a straight skirt's limit", straight_skirt_is_tight_if_it_only_just_lacks_its_give},
  };
}
