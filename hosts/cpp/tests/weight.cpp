// A garment is judged where it was placed or pinned, and not where its weight drags it.
#include "checks.hpp"

namespace {

// The gathered skirt with another waistband, and only its first few pins.
Pattern banded_skirt(Fabric fabric, Fabric band, double around, size_t pins = 0) {
  Pattern skirt = gathered_skirt(fabric);
  skirt.pins.resize(pins);
  for (Pin &pin : skirt.pins) pin.at.x *= around / 0.72;

  Piece &piece = skirt.pieces[0];
  for (Corner &corner : piece.outline) corner.at.x *= around / 0.72;
  piece.fabric = band;
  piece.placement.at.z = around / (2 * pi);
  piece.placement.curl = 2 * pi / around;
  return skirt;
}

void weight_draws_no_warning(const Pattern &pattern) { CHECK(fit_of(pattern).places.empty()); }

// A wool tube that hangs in front of the body, from a jersey strap on each side.
Pattern tube_on_straps() {
  double radius = 1.2 / (2 * pi);
  std::vector<Corner> outline = {{{-0.6, 0}, 0}, {{-0.6, -0.6}, 0}, {{0.6, -0.6}, 0}};
  for (double x : {0.6, 0.305, 0.295, -0.295, -0.305}) outline.push_back({{x, 0}, 0});

  Pattern pattern;
  pattern.pieces = {{outline, wool, {{0, 1.25, 0.6 + radius}, {1, 0, 0}, {0, 1, 0}, 1 / radius}}};
  pattern.seams = {{{0, 0, 1}, {0, 3, 2}}};
  pattern.hem = {{0, 1, 2}};
  for (int strap : {1, 2}) {
    double side = strap == 1 ? 1 : -1;
    Point top = {side * radius, 1.5, 0.6};
    pattern.pieces.push_back({{{{-0.005, 0}, 0}, {{-0.005, -0.25}, 0}, {{0.005, -0.25}, 0}, {{0.005, 0}, 0}},
                              jersey,
                              {top, {0, 0, -side}, {0, 1, 0}, 0}});
    pattern.seams.push_back({{strap, 1, 2}, {0, 3 + 2 * strap, 2 + 2 * strap}});
    pattern.pins.push_back({strap, {0, 0}, chest, top});
  }

  return pattern;
}

void is_tight_without_pins(Pattern skirt, Part part, double stretch) {
  skirt.pins.clear();
  Fit fit = fit_of(skirt);
  CHECK(fit.worst_part() == part && std::abs(fit.worst_stretch() - stretch) <= 0.01);
}

void lifted_leg_pulls_on_a_skirt_and_not_on_its_sagging_band() {
  Pattern skirt = banded_skirt(wool, jersey, 0.72);
  skirt.pieces[1] = tube(wool, 1.04, waist_height - 0.04, 0.5);
  Garment garment(skirt, mannequin, 0.05);
  CHECK(garment.settle() == State::settled && garment.tight_places().empty());

  Fit fit = fit_after_step(garment, pose(0, 1.0), 3);
  CHECK(fit.worst_part() == left_thigh && 0.10 <= fit.worst_stretch() && fit.worst_stretch() <= 0.17);
  for (const TightPlace &place : fit.places) CHECK(place.piece != 0);
}

}  // namespace

Tests weight_tests() {
  return {
      {"a wool band that slides", [] { weight_draws_no_warning(banded_skirt(wool, wool, 0.72)); }},
      {"a wider wool band", [] { weight_draws_no_warning(banded_skirt(wool, wool, 0.76)); }},
      {"a silk band that slides", [] { weight_draws_no_warning(banded_skirt(silk, silk, 0.72)); }},
      {"a wider silk band", [] { weight_draws_no_warning(banded_skirt(silk, silk, 0.76)); }},
      {"a jersey band", [] { weight_draws_no_warning(banded_skirt(wool, jersey, 0.72)); }},
      {"a jersey band on one pin", [] { weight_draws_no_warning(banded_skirt(wool, jersey, 0.72, 1)); }},
      {"jersey straps", [] { weight_draws_no_warning(tube_on_straps()); }},
      {"a band of 62 cm", [] { is_tight_without_pins(banded_skirt(wool, wool, 0.62), waist, 0.12); }},
      {"a band of 66 cm", [] { is_tight_without_pins(banded_skirt(wool, wool, 0.66), waist, 0.05); }},
      {"hips of 90 cm", [] { is_tight_without_pins(straight_skirt(wool, 0.73, 0.90, 1.06), hips, 0.08); }},
      {"a leg lifted under a jersey band", lifted_leg_pulls_on_a_skirt_and_not_on_its_sagging_band},
  };
}
