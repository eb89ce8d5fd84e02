// Cloth falls, comes to rest outside the body and keeps its pins.
#include "checks.hpp"

namespace {

void roomy_skirt_keeps_every_rule(const Pattern &pattern) {
  Garment garment(pattern, mannequin);
  for (int frame = 1; frame <= 60; frame++) {
    garment.step(pose(frame * pi / 60, frame * 0.01), 1.0 / 60);
    if (frame % 15 != 0) continue;
    CHECK(pins_hold(garment, pattern, frame * pi / 60) && is_outside(garment));
    CHECK(garment.tight_places().empty());
  }

  CHECK(garment.settle() == State::settled);
  CHECK(pins_hold(garment, pattern, pi) && is_outside(garment) && garment.tight_places().empty());

  Shape settled = garment.shape();
  garment.step(pose(60 * pi / 60, 60 * 0.01), 600);
  CHECK(furthest_move(settled, garment.shape()) == 0);

  // A turn that's too small to matter wakes the cloth, which should then find nowhere to go.
  garment.step(pose(pi + 1e-9, 0.6), 1);
  CHECK(furthest_move(settled, garment.shape()) < 0.001);
}

void wool_hangs_in_fewer_and_deeper_folds_than_silk() {
  // A fold that stands out lifts its part of the hem, by up to `rise`.
  auto hang = [](Fabric fabric, double rise) {
    Garment garment(flared_skirt(fabric, 0.75, 0.5), mannequin);
    CHECK(garment.settle() == State::settled);

    Hem hem = garment.hem().value();
    CHECK(waist_height - 0.5 < hem.lowest && hem.highest < waist_height - 0.5 + rise);

    std::vector<double> radii;
    for (const ClothPoint &point : hem.points) radii.push_back(std::hypot(point.at.x, point.at.z));
    radii.erase(std::unique(radii.begin(), radii.end()), radii.end());

    int folds = 0;
    for (size_t i = 2; i < radii.size(); i++) folds += radii[i - 2] < radii[i - 1] && radii[i - 1] > radii[i];
    return std::pair(*std::max_element(radii.begin(), radii.end()), folds);
  };

  auto [wool_reach, wool_folds] = hang(wool, 0.07);
  auto [silk_reach, silk_folds] = hang(silk, 0.03);
  CHECK(wool_reach > silk_reach + 0.02 && 3 * wool_folds < 2 * silk_folds);
}

// It's flat and exactly upright, and is only pinned at its foot. Its free edge is the hem.
void silk_bib_falls(bool has_apron) {
  Placement held = {{0, 1.05, 0.14}, {1, 0, 0}, {0, 1, 0}, 0};
  Pattern bib;
  bib.pieces = {{{{{-0.1, 0}, 0}, {{0.1, 0}, 0}, {{0.1, 0.25}, 0}, {{-0.1, 0.25}, 0}}, silk, held}};
  for (double x : {-0.1, 0.1}) bib.pins.push_back({0, {x, 0}, waist, {x, 1.05, 0.14}});
  bib.hem = {{0, 2, 3}};
  if (has_apron) {
    bib.pieces.push_back({{{{-0.1, 0}, 0}, {{-0.1, -0.5}, 0}, {{0.1, -0.5}, 0}, {{0.1, 0}, 0}}, silk, held});
    bib.seams = {{{0, 0, 1}, {1, 0, 3}}};
  }

  Garment first(bib, mannequin), second(bib, mannequin);
  CHECK(first.settle() == State::settled && second.settle() == State::settled);
  CHECK(first.hem()->highest < 1 && furthest_move(first.shape(), second.shape()) == 0);
}

void square_falls_to_the_floor_with_no_mannequin() {
  Placement level = {{0, 0.5, 0}, {1, 0, 0}, {0, 0, -1}, 0};
  Pattern square;
  square.pieces = {{{{{0, 0}, 0}, {{0.3, 0}, 0}, {{0.3, 0.3}, 0}, {{0, 0.3}, 0}}, wool, level}};
  square.hem = {{0, 0, 1}};

  Garment garment(square, {});
  garment.step({}, 0.1);
  CHECK(garment.settle() == State::settled && garment.tight_places().empty());
  CHECK(0 <= garment.hem()->lowest && garment.hem()->highest < 0.001);
}

}  // namespace

Tests settling_tests() {
  return {
      {"flared wool", [] { roomy_skirt_keeps_every_rule(flared_skirt(wool)); }},
      {"flared silk", [] { roomy_skirt_keeps_every_rule(flared_skirt(silk)); }},
      {"gathered silk", [] { roomy_skirt_keeps_every_rule(gathered_skirt(silk)); }},
      {"wool and silk", wool_hangs_in_fewer_and_deeper_folds_than_silk},
      {"a bib", [] { silk_bib_falls(false); }},
      {"a bib on an apron", [] { silk_bib_falls(true); }},
      {"no mannequin", square_falls_to_the_floor_with_no_mannequin},
  };
}
