// Where a piece lies on the table makes no difference to how it hangs.
#include "checks.hpp"
#include "variations.hpp"

namespace {

Fit fit_when_shifted(const Pattern &skirt, double x) {
  Fit fit = fit_of(shifted(skirt, x));
  check_same_answer(fit, fit_of(skirt));
  return fit;
}

void a_line_may_be_drawn_from_its_edge(double curl) {
  Fit fit = fit_when_shifted(curled(straight_skirt(wool, 0.73, 1.10, 1.90), curl), 0.475);
  CHECK(fit.places.empty() && fit.has_hem_within(0.46, 0.53));
}

void small_skirt_may_be_drawn_from_its_edge() {
  Fit fit = fit_when_shifted(curled(straight_skirt(wool, 0.73, 0.90, 1.90), 8), 0.475);
  CHECK(fit.worst_part() == hips && 0.08 <= fit.worst_stretch() && fit.worst_stretch() <= 0.10);
}

void skirt_may_be_drawn_across_the_table() {
  Pattern skirt = curled(straight_skirt(wool, 0.73, 1.10, 1.30), 6.25);
  for (Flat shift : {Flat{1, 0}, Flat{-1, 0}, Flat{2.5, 1}}) {
    Fit fit = fit_of(shifted(skirt, shift.x, shift.y));
    CHECK(fit.places.empty() && fit.has_hem_within(0.51, 0.53));
  }
}

}  // namespace

Tests origin_tests() {
  return {
      {"drawn from the edge", [] { a_line_may_be_drawn_from_its_edge(6.25); }},
      {"drawn from the edge, and curled more", [] { a_line_may_be_drawn_from_its_edge(8); }},
      {"drawn from the edge, and too small", small_skirt_may_be_drawn_from_its_edge},
      {"drawn across the table", skirt_may_be_drawn_across_the_table},
  };
}
