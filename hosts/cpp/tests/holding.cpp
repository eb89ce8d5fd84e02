// How high the pieces are held, and how tightly they're curled, makes no difference.
#include "checks.hpp"
#include "variations.hpp"

namespace {

constexpr Hold rough_holds[] = {{-0.02, -0.02}, {-0.05, -0.05}, {-0.1, -0.1}, {0.03, 0.03},
                                {0.05, 0.05},   {0.1, 0.1},     {0.05, -0.05}};

// A straight skirt's measurements, and what has to be true of it however it's held.
struct Cut {
  const char *name;
  double waist, hips, hem;
  void (*check)(const Fit &);

  Pattern in(Fabric fabric) const { return straight_skirt(fabric, waist, hips, hem); }
};

const Cut cuts[] = {
    {"small at the hips", 0.73, 0.90, 1.00,
     [](const Fit &fit) {
       CHECK(fit.worst_part() == hips && 0.07 <= fit.worst_stretch() && fit.worst_stretch() <= 0.12);
       CHECK(fit.is_only_tight_within(0, 1.0) && fit.has_hem_within(0.50, 0.54));
     }},
    {"small and flared", 0.73, 0.85, 1.60,
     [](const Fit &fit) { CHECK(fit.worst_part() == hips && fit.worst_stretch() >= 0.05); }},
    {"small at the knees", 0.73, 1.06, 0.70,
     [](const Fit &fit) {
       CHECK((fit.worst_part() == left_thigh || fit.worst_part() == left_shin) && fit.places[0].at.y < 0.62);
       CHECK(fit.is_only_tight_within(0, 0.70));
       CHECK(fit.has_hem_within(0.50, 0.54));
     }},
    {"small at the waist", 0.62, 1.10, 1.20,
     [](const Fit &fit) { CHECK(fit.worst_part() == waist && fit.is_only_tight_within(0.95, INFINITY)); }},
    {"barely small", 0.73, 0.955, 0.955,
     [](const Fit &fit) {
       CHECK(0.02 <= fit.worst_stretch() && fit.worst_stretch() <= 0.06);
       for (const TightPlace &place : fit.places) CHECK(place.capsule == hips);
     }},
    {"roomy", 0.73, 1.06, 1.06,
     [](const Fit &fit) { CHECK(fit.places.empty() && fit.has_hem_within(0.51, 0.53)); }},
};

void holds_make_no_difference(const Cut &cut, Fabric fabric) {
  Pattern skirt = cut.in(fabric);
  Fit exact = fit_of(skirt);
  cut.check(exact);

  for (Hold hold : rough_holds) {
    Fit rough = fit_of(held(skirt, hold));
    cut.check(rough);
    check_same_answer(rough, exact);
  }
}

// The curl holds the hem's corners past the sides of the body.
void wide_hem_draws_no_warning(double at_hem, double curl) {
  CHECK(fit_of(curled(straight_skirt(wool, 0.72, 1.20, at_hem), curl)).places.empty());
}

}  // namespace

Tests holding_tests() {
  Tests tests = {
      {"a 240 cm hem at curl 4", [] { wide_hem_draws_no_warning(2.4, 4); }, slow},
      {"a 200 cm hem at curl 5", [] { wide_hem_draws_no_warning(2.0, 5); }, slow},
  };

  // The quick tests take the holds in turn.
  size_t turn = 0;
  for (auto [fabric_name, fabric] : {std::pair("wool, ", wool), std::pair("silk, ", silk)}) {
    for (const Cut &cut : cuts) {
      std::string name = std::string(fabric_name) + cut.name;
      Hold hold = rough_holds[turn++ % std::size(rough_holds)];
      tests.push_back({name, [=, fabric = fabric] { cut.check(fit_of(held(cut.in(fabric), hold))); }});
      tests.push_back({name + ", every hold", [=, fabric = fabric] { holds_make_no_difference(cut, fabric); }, slow});
    }
  }

  return tests;
}
