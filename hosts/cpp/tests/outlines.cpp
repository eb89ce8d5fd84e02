// A roomy skirt settles however many gores it has, and however finely its waist is traced.
#include "checks.hpp"

namespace {

// It has a pin at the top of each seam, which is given for just one of the two gores.
void gored_skirt_settles(int gores, double spacing) {
  double top = 0.73 / 2 / gores, hip = 1.08 / 2 / gores, hem = 1.9 / 2 / gores;
  std::vector<Corner> outline = {{{-top, 0}, 0},   {{-hip, -0.15}, 0}, {{-hem, -0.6}, 0},
                                 {{hem, -0.6}, 0}, {{hip, -0.15}, 0},  {{top, 0}, 0}};

  Pattern skirt;
  for (int i = 0; i < gores; i++) {
    double bearing = 2 * pi * i / gores;
    Placement held = {turned({0, waist_height, 0.17}, bearing), turned({1, 0, 0}, bearing), {0, 1, 0}, 1 / 0.17};
    skirt.pieces.push_back({outline, wool, held});
    skirt.seams.push_back({{i, 5, 4}, {(i + 1) % gores, 0, 1}});
    skirt.seams.push_back({{i, 4, 3}, {(i + 1) % gores, 1, 2}});
    skirt.pins.push_back({i, outline[0].at, waist, on_waist(bearing - pi / gores)});
    skirt.hem.push_back({i, 2, 3});
  }

  Garment garment(skirt, mannequin, spacing);
  CHECK(garment.settle() == State::settled && is_outside(garment));
  Fit fit(garment);
  CHECK(fit.places.empty() && fit.has_hem_within(0.44, 0.50));
}

// Each piece's waist has this many edges, as if it had been traced from paper.
void traced_skirt_comes_to_rest(int edges) {
  Pattern skirt = straight_skirt(silk, 0.73, 1.06, 1.06);
  for (Piece &piece : skirt.pieces) {
    double right = piece.outline.back().at.x;
    for (int i = 1; i < edges; i++) piece.outline.push_back({{right - 2 * right * i / edges, 0}, 0});
  }

  Garment garment(skirt, mannequin);
  CHECK(garment.settle() == State::settled);
  CHECK(is_outside(garment) && garment.tight_places().empty());
}

}  // namespace

Tests outlines_tests() {
  Tests tests;
  for (int gores = 8; gores <= 24; gores++) {
    std::string name = std::to_string(gores) + " gores";
    Pace pace = gores == 20 || gores == 23 ? quick : slow;
    tests.push_back({name, [=] { gored_skirt_settles(gores, drape_usual_spacing); }, pace});
    tests.push_back({name + ", at 5 cm", [=] { gored_skirt_settles(gores, 0.05); }});
  }

  for (int edges = 30; edges <= 360; edges += 19) {
    std::string name = "a waist of " + std::to_string(edges) + " edges";
    tests.push_back({name, [=] { traced_skirt_comes_to_rest(edges); }, slow});
  }

  return tests;
}
