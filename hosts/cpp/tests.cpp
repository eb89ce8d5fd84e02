// Checks the sample skirts from C++, at the usual spacing. The tests run side by side. To save time
// they try only some of the ways to hold a skirt's pieces, one slope for an arm, one lean, one full
// skirt under hanging arms, two counts of gores, and no wide hem or traced waist, unless they're
// given --every-hold.
#include <algorithm>

#include "checks.hpp"

using namespace wardrobe;

namespace {

// Tries points all over each triangle. The pins are right on the body, give or take their rounding.
bool is_outside(const Garment &garment) {
  Shape shape = garment.shape();
  for (const Capsule &capsule : garment.body()) {
    Point axis = capsule.to - capsule.from;
    for (const auto &[t] : shape.triangles) {
      Point a = shape.points[t[0]].at, b = shape.points[t[1]].at, c = shape.points[t[2]].at;
      for (int i = 0; i <= 6; i++) {
        for (int j = 0; i + j <= 6; j++) {
          Point offset = a + (b - a) * (i / 6.0) + (c - a) * (j / 6.0) - capsule.from;
          double along = std::clamp(dot(offset, axis) / dot(axis, axis), 0.0, 1.0);
          if (!(length(offset - axis * along) > capsule.radius - 1e-12)) return false;
        }
      }
    }
  }

  return true;
}

bool pins_hold(const Garment &garment, const Pattern &pattern, double turn) {
  auto points = garment.shape().points;
  return std::all_of(pattern.pins.begin(), pattern.pins.end(), [&](const Pin &pin) {
    return std::any_of(points.begin(), points.end(), [&](const ClothPoint &point) {
      return point.piece == pin.piece && std::hypot(point.spot.x - pin.at.x, point.spot.y - pin.at.y) < 1e-6 &&
             length(point.at - turned(pin.to, turn)) < 1e-12;
    });
  });
}

double furthest_move(const Shape &from, const Shape &to) {
  double furthest = 0;
  for (size_t i = 0; i < from.points.size(); i++) {
    furthest = std::max(furthest, length(to.points[i].at - from.points[i].at));
  }

  return furthest;
}

void roomy_skirt_keeps_every_rule(const Pattern &pattern) {
  Garment garment(pattern, mannequin);
  for (int frame = 1; frame <= 60; frame++) {
    garment.step(pose(frame * pi / 60, frame * 0.01), 1.0 / 60);
    if (frame % 15 != 0) continue;
    CHECK(pins_hold(garment, pattern, frame * pi / 60) && is_outside(garment));
    CHECK(garment.tight_places().empty());
  }

  CHECK(garment.settle() == State::settled);
  CHECK(pins_hold(garment, pattern, pi) && is_outside(garment) && garment.tight_places().empty());

  Shape settled = garment.shape();
  garment.step(pose(60 * pi / 60, 60 * 0.01), 600);
  CHECK(furthest_move(settled, garment.shape()) == 0);

  // A turn that's too small to matter wakes the cloth, which should then find nowhere to go.
  garment.step(pose(pi + 1e-9, 0.6), 1);
  CHECK(furthest_move(settled, garment.shape()) < 0.001);
}

void wool_hangs_in_fewer_and_deeper_folds_than_silk() {
  // A fold that stands out lifts its part of the hem, by up to `rise`.
  auto hang = [](Fabric fabric, double rise) {
    Garment garment(flared_skirt(fabric, 0.75, 0.5), mannequin);
    CHECK(garment.settle() == State::settled);

    Hem hem = garment.hem().value();
    CHECK(waist_height - 0.5 < hem.lowest && hem.highest < waist_height - 0.5 + rise);

    std::vector<double> radii;
    for (const ClothPoint &point : hem.points) radii.push_back(std::hypot(point.at.x, point.at.z));
    radii.erase(std::unique(radii.begin(), radii.end()), radii.end());

    int folds = 0;
    for (size_t i = 2; i < radii.size(); i++) folds += radii[i - 2] < radii[i - 1] && radii[i - 1] > radii[i];
    return std::pair(*std::max_element(radii.begin(), radii.end()), folds);
  };

  auto [wool_reach, wool_folds] = hang(wool, 0.07);
  auto [silk_reach, silk_folds] = hang(silk, 0.03);
  CHECK(wool_reach > silk_reach + 0.02 && 3 * wool_folds < 2 * silk_folds);
}

// Friction keeps the stretch from spreading evenly, so its peak is up to `peak` times its mean.
void small_skirt_is_tight_at_the_hips(Fabric fabric, double at_hips, double peak = 1.3) {
  Garment garment(straight_skirt(fabric, 0.73, at_hips, at_hips), mannequin);
  CHECK(garment.settle() == State::settled && is_outside(garment));

  auto places = garment.tight_places();
  CHECK(places.size() >= 2 && places[0].capsule == hips);
  CHECK(places[0].lowest < hip_height && hip_height < places[0].highest);

  double lack = 0.985 / at_hips - 1;
  CHECK(0.8 * lack < places[0].stretch && places[0].stretch < peak * lack + 0.005);
}

// How far a straight skirt's front and back are held above where they belong.
struct Hold {
  double front, back;
};

constexpr Hold rough_holds[] = {{-0.02, -0.02}, {-0.05, -0.05}, {-0.1, -0.1}, {0.03, 0.03},
                                {0.05, 0.05},   {0.1, 0.1},     {0.05, -0.05}};

// What the designer is told about a settled skirt.
struct Fit {
  std::vector<TightPlace> places;
  Hem hem;

  explicit Fit(const Garment &garment) : places(garment.tight_places()), hem(garment.hem().value()) {}

  // Left and right count as the same part. It's -1 if nothing is tight.
  int64_t worst_part() const {
    int64_t part = places.empty() ? -1 : places[0].capsule.value();
    if (part == right_thigh) return left_thigh;
    if (part == right_shin) return left_shin;
    return part;
  }

  double worst_stretch() const { return places.empty() ? 0 : places[0].stretch; }
  bool has_hem_within(double low, double high) const { return low <= hem.lowest && hem.highest <= high; }

  bool is_only_tight_within(double low, double high) const {
    return std::all_of(places.begin(), places.end(),
                       [&](const TightPlace &place) { return low <= place.lowest && place.highest <= high; });
  }
};

void check_same_answer(const Fit &fit, const Fit &wanted, double hem_within = 0.015) {
  CHECK(fit.worst_part() == wanted.worst_part());
  CHECK(std::abs(fit.worst_stretch() - wanted.worst_stretch()) <= std::max(0.02, wanted.worst_stretch() / 4));
  CHECK(std::abs(fit.hem.lowest - wanted.hem.lowest) <= hem_within);
  CHECK(std::abs(fit.hem.highest - wanted.hem.highest) <= hem_within);
}

Fit fit_of(const Pattern &pattern, const std::vector<Capsule> &body = mannequin) {
  Garment garment(pattern, body);
  CHECK(garment.settle() == State::settled && is_outside(garment) && pins_hold(garment, pattern, 0));
  return Fit(garment);
}

Pattern held(Pattern skirt, Hold hold) {
  skirt.pieces[0].placement.at.y += hold.front;
  skirt.pieces[1].placement.at.y += hold.back;
  return skirt;
}

// A straight skirt's measurements, and what has to be true of it however it's held.
struct Cut {
  const char *name;
  double waist, hips, hem;
  void (*check)(const Fit &);

  Pattern in(Fabric fabric) const { return straight_skirt(fabric, waist, hips, hem); }
};

const Cut cuts[] = {
    {"small at the hips", 0.73, 0.90, 1.00,
     [](const Fit &fit) {
       CHECK(fit.worst_part() == hips && 0.07 <= fit.worst_stretch() && fit.worst_stretch() <= 0.12);
       CHECK(fit.is_only_tight_within(0, 1.0) && fit.has_hem_within(0.50, 0.54));
     }},
    {"small and flared", 0.73, 0.85, 1.60,
     [](const Fit &fit) { CHECK(fit.worst_part() == hips && fit.worst_stretch() >= 0.05); }},
    {"small at the knees", 0.73, 1.06, 0.70,
     [](const Fit &fit) {
       CHECK((fit.worst_part() == left_thigh || fit.worst_part() == left_shin) && fit.places[0].at.y < 0.62);
       CHECK(fit.is_only_tight_within(0, 0.70));
       CHECK(fit.has_hem_within(0.50, 0.54));
     }},
    {"small at the waist", 0.62, 1.10, 1.20,
     [](const Fit &fit) { CHECK(fit.worst_part() == waist && fit.is_only_tight_within(0.95, INFINITY)); }},
    {"barely small", 0.73, 0.955, 0.955,
     [](const Fit &fit) {
       CHECK(0.02 <= fit.worst_stretch() && fit.worst_stretch() <= 0.06);
       for (const TightPlace &place : fit.places) CHECK(place.capsule == hips);
     }},
    {"roomy", 0.73, 1.06, 1.06,
     [](const Fit &fit) { CHECK(fit.places.empty() && fit.has_hem_within(0.51, 0.53)); }},
};

void holds_make_no_difference(const Cut &cut, Fabric fabric) {
  Pattern skirt = cut.in(fabric);
  Fit exact = fit_of(skirt);
  cut.check(exact);

  for (Hold hold : rough_holds) {
    Fit rough = fit_of(held(skirt, hold));
    cut.check(rough);
    check_same_answer(rough, exact);
  }
}

void small_skirt_without_pins_is_tight_at_the_hips(Fabric fabric) {
  Pattern skirt = straight_skirt(fabric, 0.73, 0.90, 1.00);
  skirt.pins.clear();
  CHECK(fit_of(skirt).worst_part() == hips);
}

// The skirt's hips are 15 cm below its waist, where the mannequin measures 96.2 cm.
void flared_skirt_is_tight_if_it_lacks_3_points_beyond_its_give(Fabric fabric, double at_hem) {
  double at_hips = 0.962 / (1 + fabric.give + 0.03);
  CHECK(fit_of(held(straight_skirt(fabric, 0.73, at_hips, at_hem), {0.1, 0.1})).worst_part() == hips);
}

void straight_skirt_is_tight_if_it_only_just_lacks_its_give() {
  CHECK(fit_of(straight_skirt(silk, 0.73, 0.967, 0.967)).worst_part() == hips);
}

// The curl holds the hem's corners past the sides of the body.
void wide_hem_draws_no_warning(double at_hem, double curl) {
  CHECK(fit_of(curled(straight_skirt(wool, 0.72, 1.20, at_hem), curl)).places.empty());
}

// Each piece's waist has this many edges, as if it had been traced from paper.
void traced_skirt_comes_to_rest(int edges) {
  Pattern skirt = straight_skirt(silk, 0.73, 1.06, 1.06);
  for (Piece &piece : skirt.pieces) {
    double right = piece.outline.back().at.x;
    for (int i = 1; i < edges; i++) piece.outline.push_back({{right - 2 * right * i / edges, 0}, 0});
  }

  Garment garment(skirt, mannequin);
  CHECK(garment.settle() == State::settled);
  CHECK(is_outside(garment) && garment.tight_places().empty());
}

// Wears a wool skirt and, in the same pattern, a wool sleeve that has room. The arm is `slope`
// degrees below level.
void sleeve_and_skirt_leave_each_other_alone(double slope, bool is_skirt_small) {
  double sine = std::sin(slope * pi / 180), cosine = std::cos(slope * pi / 180);
  Point shoulder = {0.3, 1.38, 0}, along = {cosine, -sine, 0}, over = {sine, cosine, 0}, across = {0, 0, -1};
  Point start = shoulder + along * 0.05;

  std::vector<Capsule> body = mannequin;
  int64_t arm = body.size(), sleeve = 2;
  body.push_back({shoulder, shoulder + along * 0.55, 0.045});

  Pattern pattern = is_skirt_small ? straight_skirt(wool, 0.73, 0.90, 1.00) : straight_skirt(wool, 0.73, 1.06, 1.06);
  pattern.pieces.push_back({{{{-0.15, 0}, 0}, {{-0.15, -0.4}, 0}, {{0.15, -0.4}, 0}, {{0.15, 0}, 0}},
                            wool,
                            {start + over * 0.06, across, along * -1, 1 / 0.06}});
  pattern.seams.push_back({{sleeve, 3, 2}, {sleeve, 0, 1}});
  for (double turns : {-0.5, -0.25, 0.0, 0.25}) {
    Point out = over * std::cos(2 * pi * turns) + across * std::sin(2 * pi * turns);
    pattern.pins.push_back({sleeve, {0.3 * turns, 0}, arm, start + out * 0.045});
  }

  Garment garment(pattern, body);
  CHECK(garment.settle() == State::settled && is_outside(garment));
  for (const ClothPoint &point : garment.shape().points) {
    if (point.piece == sleeve && point.spot.y < -0.399) CHECK(std::abs(dot(point.at - start, along) - 0.4) <= 0.015);
  }

  Fit fit(garment);
  for (const TightPlace &place : fit.places) CHECK(place.piece != sleeve);
  if (is_skirt_small) {
    CHECK(fit.worst_part() == hips && 0.07 <= fit.worst_stretch() && fit.worst_stretch() <= 0.12);
  } else {
    CHECK(fit.places.empty() && fit.has_hem_within(0.51, 0.53));
  }
}

constexpr size_t first_arm = head + 1;

void full_skirt_goes_on_under_the_arms(const Pattern &skirt, double hands, double low, double high) {
  Fit fit = fit_of(skirt, with_arms(hands));
  CHECK(fit.places.empty() && fit.has_hem_within(low, high));
}

void small_skirt_is_tight_at_the_hips_and_not_the_arms() {
  Fit fit = fit_of(curled(straight_skirt(wool, 0.73, 0.85, 1.70), 0), with_arms(0.26));
  CHECK(fit.worst_part() == hips && 0.15 <= fit.worst_stretch() && fit.worst_stretch() <= 0.23);
  for (const TightPlace &place : fit.places) CHECK(place.capsule.value() < int64_t(first_arm));
}

void cape_goes_over_the_arms() {
  // It's the flared skirt as a full circle, at half the size, which makes its opening 36 cm.
  Pattern cape = flared_skirt(wool, 1, 2 * 0.62);
  auto to_neck = [](Point on_waist) { return Point{0, 1.45, 0} + Point{on_waist.x, 0, on_waist.z} * (0.05 / waist_radius); };
  for (Piece &piece : cape.pieces) {
    for (Corner &corner : piece.outline) corner = {{corner.at.x / 2, corner.at.y / 2}, corner.bow / 2};
    piece.placement.at = to_neck(piece.placement.at);
  }

  for (Pin &pin : cape.pins) pin = {pin.piece, {pin.at.x / 2, pin.at.y / 2}, neck, to_neck(pin.to)};

  std::vector<Capsule> body = with_arms(0.33);
  body.push_back({body[first_arm].from, body[first_arm + 1].from, 0.04});
  Fit fit = fit_of(cape, body);
  CHECK(fit.places.empty() && fit.has_hem_within(0.83, 1.00));

  // The arms are 0.24 out at the highest that the hem may be.
  for (double side : {1, -1}) {
    CHECK(std::any_of(fit.hem.points.begin(), fit.hem.points.end(),
                      [&](const ClothPoint &point) { return point.at.x * side > 0.3 && std::abs(point.at.z) < 0.04; }));
  }
}

// Turns posed capsules about the origin. `axis` is level, and is +x for a lean forward.
std::vector<Pose> leaned(std::vector<Pose> poses, Point axis, double degrees) {
  Point lean = axis * std::sin(degrees * pi / 360);
  double real = std::cos(degrees * pi / 360);
  for (Pose &pose : poses) {
    const double *parts = pose.turn.parts.data;
    Point turn = {parts[0], parts[1], parts[2]}, both = turn * real + lean * parts[3] + cross(lean, turn);
    pose = {{{{both.x, both.y, both.z, real * parts[3] - dot(lean, turn)}}},
            pose.at + cross(lean, cross(lean, pose.at) + pose.at * real) * 2};
  }

  return poses;
}

Fit fit_after_step(Garment &garment, const std::vector<Pose> &poses, double seconds) {
  garment.step(poses, seconds);
  CHECK(garment.settle() == State::settled);
  return Fit(garment);
}

void lean_leaves_a_roomy_waist_unreported(Point axis, double degrees) {
  Garment garment(straight_skirt(wool, 0.73, 1.06, 0.60), mannequin);
  CHECK(garment.settle() == State::settled);

  Fit fit = fit_after_step(garment, leaned(pose(0, 0), axis, degrees), 1);
  CHECK(fit.worst_part() == left_thigh && 0.34 <= fit.worst_stretch() && fit.worst_stretch() <= 0.44);
  for (const TightPlace &place : fit.places) CHECK(place.capsule != waist);
}

void lifted_leg_still_pulls_in_a_lean() {
  Garment garment(straight_skirt(wool, 0.73, 1.06, 0.95), mannequin);
  CHECK(garment.settle() == State::settled);
  for (double degrees : {0, 10}) {
    Fit fit = fit_after_step(garment, leaned(pose(0, 1.2), {1, 0, 0}, degrees), 1);
    CHECK(fit.worst_part() == left_thigh && fit.worst_stretch() > 0.25);
  }
}

Fit fit_when_shifted(const Pattern &skirt, double x) {
  Fit fit = fit_of(shifted(skirt, x));
  check_same_answer(fit, fit_of(skirt));
  return fit;
}

void a_line_may_be_drawn_from_its_edge(double curl) {
  Fit fit = fit_when_shifted(curled(straight_skirt(wool, 0.73, 1.10, 1.90), curl), 0.475);
  CHECK(fit.places.empty() && fit.has_hem_within(0.46, 0.53));
}

void small_skirt_may_be_drawn_from_its_edge() {
  Fit fit = fit_when_shifted(curled(straight_skirt(wool, 0.73, 0.90, 1.90), 8), 0.475);
  CHECK(fit.worst_part() == hips && 0.08 <= fit.worst_stretch() && fit.worst_stretch() <= 0.10);
}

void skirt_may_be_drawn_across_the_table() {
  Pattern skirt = curled(straight_skirt(wool, 0.73, 1.10, 1.30), 6.25);
  for (Flat shift : {Flat{1, 0}, Flat{-1, 0}, Flat{2.5, 1}}) {
    Fit fit = fit_of(shifted(skirt, shift.x, shift.y));
    CHECK(fit.places.empty() && fit.has_hem_within(0.51, 0.53));
  }
}

// Lifts a leg in one step, in which the whole body also turns, or goes `ahead` along z.
Fit fit_after_stride(double turn, double ahead) {
  Garment garment(straight_skirt(wool, 0.73, 1.06, 1.06), mannequin);
  CHECK(garment.settle() == State::settled);

  std::vector<Pose> poses = pose(turn, 1.0);
  for (Pose &each : poses) each.at.z += ahead;
  return fit_after_step(garment, poses, 3);
}

void stride_gets_the_answer_of_a_lift() {
  Fit lifted = fit_after_stride(0, 0);
  CHECK(lifted.worst_part() == left_thigh && 0.066 <= lifted.worst_stretch() && lifted.worst_stretch() <= 0.086);
  CHECK(lifted.has_hem_within(0.52, 0.715));

  for (auto [turn, ahead] : {std::pair(0.0, 0.3), {0, 1}, {0, -1}, {-3, 0}}) {
    Fit fit = fit_after_stride(turn, ahead);
    check_same_answer(fit, lifted, 0.025);
    CHECK(fit.places[0].capsule == left_thigh);
  }
}

// It has a pin at the top of each seam, which is given for just one of the two gores.
void gored_skirt_settles(int gores, double spacing) {
  double top = 0.73 / 2 / gores, hip = 1.08 / 2 / gores, hem = 1.9 / 2 / gores;
  std::vector<Corner> outline = {{{-top, 0}, 0},   {{-hip, -0.15}, 0}, {{-hem, -0.6}, 0},
                                 {{hem, -0.6}, 0}, {{hip, -0.15}, 0},  {{top, 0}, 0}};

  Pattern skirt;
  for (int i = 0; i < gores; i++) {
    double bearing = 2 * pi * i / gores;
    Placement held = {turned({0, waist_height, 0.17}, bearing), turned({1, 0, 0}, bearing), {0, 1, 0}, 1 / 0.17};
    skirt.pieces.push_back({outline, wool, held});
    skirt.seams.push_back({{i, 5, 4}, {(i + 1) % gores, 0, 1}});
    skirt.seams.push_back({{i, 4, 3}, {(i + 1) % gores, 1, 2}});
    skirt.pins.push_back({i, outline[0].at, waist, on_waist(bearing - pi / gores)});
    skirt.hem.push_back({i, 2, 3});
  }

  Garment garment(skirt, mannequin, spacing);
  CHECK(garment.settle() == State::settled && is_outside(garment));
  Fit fit(garment);
  CHECK(fit.places.empty() && fit.has_hem_within(0.44, 0.50));
}

// It's flat and exactly upright, and is only pinned at its foot. Its free edge is the hem.
void silk_bib_falls(bool has_apron) {
  Placement held = {{0, 1.05, 0.14}, {1, 0, 0}, {0, 1, 0}, 0};
  Pattern bib;
  bib.pieces = {{{{{-0.1, 0}, 0}, {{0.1, 0}, 0}, {{0.1, 0.25}, 0}, {{-0.1, 0.25}, 0}}, silk, held}};
  for (double x : {-0.1, 0.1}) bib.pins.push_back({0, {x, 0}, waist, {x, 1.05, 0.14}});
  bib.hem = {{0, 2, 3}};
  if (has_apron) {
    bib.pieces.push_back({{{{-0.1, 0}, 0}, {{-0.1, -0.5}, 0}, {{0.1, -0.5}, 0}, {{0.1, 0}, 0}}, silk, held});
    bib.seams = {{{0, 0, 1}, {1, 0, 3}}};
  }

  Garment first(bib, mannequin), second(bib, mannequin);
  CHECK(first.settle() == State::settled && second.settle() == State::settled);
  CHECK(first.hem()->highest < 1 && furthest_move(first.shape(), second.shape()) == 0);
}

// The gathered skirt with another waistband, and only its first few pins.
Pattern banded_skirt(Fabric fabric, Fabric band, double around, size_t pins = 0) {
  Pattern skirt = gathered_skirt(fabric);
  skirt.pins.resize(pins);
  for (Pin &pin : skirt.pins) pin.at.x *= around / 0.72;

  Piece &piece = skirt.pieces[0];
  for (Corner &corner : piece.outline) corner.at.x *= around / 0.72;
  piece.fabric = band;
  piece.placement.at.z = around / (2 * pi);
  piece.placement.curl = 2 * pi / around;
  return skirt;
}

void weight_draws_no_warning(const Pattern &pattern) { CHECK(fit_of(pattern).places.empty()); }

// A wool tube that hangs in front of the body, from a jersey strap on each side.
Pattern tube_on_straps() {
  double radius = 1.2 / (2 * pi);
  std::vector<Corner> outline = {{{-0.6, 0}, 0}, {{-0.6, -0.6}, 0}, {{0.6, -0.6}, 0}};
  for (double x : {0.6, 0.305, 0.295, -0.295, -0.305}) outline.push_back({{x, 0}, 0});

  Pattern pattern;
  pattern.pieces = {{outline, wool, {{0, 1.25, 0.6 + radius}, {1, 0, 0}, {0, 1, 0}, 1 / radius}}};
  pattern.seams = {{{0, 0, 1}, {0, 3, 2}}};
  pattern.hem = {{0, 1, 2}};
  for (int strap : {1, 2}) {
    double side = strap == 1 ? 1 : -1;
    Point top = {side * radius, 1.5, 0.6};
    pattern.pieces.push_back({{{{-0.005, 0}, 0}, {{-0.005, -0.25}, 0}, {{0.005, -0.25}, 0}, {{0.005, 0}, 0}},
                              jersey,
                              {top, {0, 0, -side}, {0, 1, 0}, 0}});
    pattern.seams.push_back({{strap, 1, 2}, {0, 3 + 2 * strap, 2 + 2 * strap}});
    pattern.pins.push_back({strap, {0, 0}, chest, top});
  }

  return pattern;
}

void is_tight_without_pins(Pattern skirt, Part part, double stretch) {
  skirt.pins.clear();
  Fit fit = fit_of(skirt);
  CHECK(fit.worst_part() == part && std::abs(fit.worst_stretch() - stretch) <= 0.01);
}

void lifted_leg_pulls_on_a_skirt_and_not_on_its_sagging_band() {
  Pattern skirt = banded_skirt(wool, jersey, 0.72);
  skirt.pieces[1] = tube(wool, 1.04, waist_height - 0.04, 0.5);
  Garment garment(skirt, mannequin, 0.05);
  CHECK(garment.settle() == State::settled && garment.tight_places().empty());

  Fit fit = fit_after_step(garment, pose(0, 1.0), 3);
  CHECK(fit.worst_part() == left_thigh && 0.10 <= fit.worst_stretch() && fit.worst_stretch() <= 0.17);
  for (const TightPlace &place : fit.places) CHECK(place.piece != 0);
}

void square_falls_to_the_floor_with_no_mannequin() {
  Placement level = {{0, 0.5, 0}, {1, 0, 0}, {0, 0, -1}, 0};
  Pattern square;
  square.pieces = {{{{{0, 0}, 0}, {{0.3, 0}, 0}, {{0.3, 0.3}, 0}, {{0, 0.3}, 0}}, wool, level}};
  square.hem = {{0, 0, 1}};

  Garment garment(square, {});
  garment.step({}, 0.1);
  CHECK(garment.settle() == State::settled && garment.tight_places().empty());
  CHECK(0 <= garment.hem()->lowest && garment.hem()->highest < 0.001);
}

void bad_pins_are_explained() {
  auto refusal_for = [](Flat spot, Point place) {
    Pattern skirt = straight_skirt(wool, 0.73, 1.06, 1.06);
    skirt.pins.push_back({0, spot, waist, place});
    return refusal([&] { Garment(skirt, mannequin, 0.05); });
  };

  CHECK(refusal_for({0, -0.1}, {0, 0.95, 0}) == "pin 8 would be inside the body or under the floor");
  CHECK(refusal_for({0, 0.1}, {0, 1.15, 0.11}) == "pin 8 misses its piece");
  CHECK(refusal_for({0, 0}, {0, 1.05, 0.12}) == "pin 8 and an earlier one hold the same spot in different places");
}

void mistakes_are_explained() {
  Pattern skirt = straight_skirt(wool, 0.73, 1.06, 1.06), wrong = skirt;
  wrong.seams[3].b.piece = -1;
  CHECK(refusal([&] { Garment(wrong, mannequin); }) == "seam 3 doesn't join two different edges");
  CHECK(refusal([&] { Garment({}, {}); }) == "the pattern has no pieces");

  Garment garment(skirt, mannequin);
  Shape before = garment.shape();
  CHECK(refusal([&] { garment.step({}, 0.1); }) == "there has to be one pose for each capsule");
  CHECK(refusal([&] { garment.step(pose(NAN, 0), 0.1); }).find("pose 0") == 0);
  CHECK(refusal([&] { garment.settle(-1); }).find("the time") == 0);
  CHECK(furthest_move(before, garment.shape()) == 0);
}

}  // namespace

int main(int argc, char **argv) {
  Tests tests = {
      {"flared wool", [] { roomy_skirt_keeps_every_rule(flared_skirt(wool)); }},
      {"flared silk", [] { roomy_skirt_keeps_every_rule(flared_skirt(silk)); }},
      {"gathered silk", [] { roomy_skirt_keeps_every_rule(gathered_skirt(silk)); }},
      {"wool and silk", wool_hangs_in_fewer_and_deeper_folds_than_silk},
      {"3% too small", [] { small_skirt_is_tight_at_the_hips(wool, 0.955); }},
      {"a fifth too small", [] { small_skirt_is_tight_at_the_hips(silk, 0.8); }},
      {"half the size", [] { small_skirt_is_tight_at_the_hips(wool, 0.5, 1.7); }},
      {"a small knit", [] { small_skirt_is_tight_at_the_hips(jersey, 0.65); }},
      {"wool without pins", [] { small_skirt_without_pins_is_tight_at_the_hips(wool); }},
      {"silk without pins", [] { small_skirt_without_pins_is_tight_at_the_hips(silk); }},
      {"flared wool's limit", [] { flared_skirt_is_tight_if_it_lacks_3_points_beyond_its_give(wool, 1.3); }},
      {"flared silk's limit", [] { flared_skirt_is_tight_if_it_lacks_3_points_beyond_its_give(silk, 2.0); }},
      {"a straight skirt's limit", straight_skirt_is_tight_if_it_only_just_lacks_its_give},
      {"flared wool, with arms", [] { full_skirt_goes_on_under_the_arms(flared_skirt(wool), 0.33, 0.42, 0.49); }},
      {"a small skirt, with arms", small_skirt_is_tight_at_the_hips_and_not_the_arms},
      {"a cape", cape_goes_over_the_arms},
      {"a slight lean forward", [] { lean_leaves_a_roomy_waist_unreported({1, 0, 0}, 3); }},
      {"a lean with a leg lifted", lifted_leg_still_pulls_in_a_lean},
      {"drawn from the edge", [] { a_line_may_be_drawn_from_its_edge(6.25); }},
      {"drawn from the edge, and curled more", [] { a_line_may_be_drawn_from_its_edge(8); }},
      {"drawn from the edge, and too small", small_skirt_may_be_drawn_from_its_edge},
      {"drawn across the table", skirt_may_be_drawn_across_the_table},
      {"a stride in one step", stride_gets_the_answer_of_a_lift},
      {"a bib", [] { silk_bib_falls(false); }},
      {"a bib on an apron", [] { silk_bib_falls(true); }},
      {"a wool band that slides", [] { weight_draws_no_warning(banded_skirt(wool, wool, 0.72)); }},
      {"a wider wool band", [] { weight_draws_no_warning(banded_skirt(wool, wool, 0.76)); }},
      {"a silk band that slides", [] { weight_draws_no_warning(banded_skirt(silk, silk, 0.72)); }},
      {"a wider silk band", [] { weight_draws_no_warning(banded_skirt(silk, silk, 0.76)); }},
      {"a jersey band", [] { weight_draws_no_warning(banded_skirt(wool, jersey, 0.72)); }},
      {"a jersey band on one pin", [] { weight_draws_no_warning(banded_skirt(wool, jersey, 0.72, 1)); }},
      {"jersey straps", [] { weight_draws_no_warning(tube_on_straps()); }},
      {"a band of 62 cm", [] { is_tight_without_pins(banded_skirt(wool, wool, 0.62), waist, 0.12); }},
      {"a band of 66 cm", [] { is_tight_without_pins(banded_skirt(wool, wool, 0.66), waist, 0.05); }},
      {"hips of 90 cm", [] { is_tight_without_pins(straight_skirt(wool, 0.73, 0.90, 1.06), hips, 0.08); }},
      {"a leg lifted under a jersey band", lifted_leg_pulls_on_a_skirt_and_not_on_its_sagging_band},
      {"no mannequin", square_falls_to_the_floor_with_no_mannequin},
      {"bad pins", bad_pins_are_explained},
      {"mistakes", mistakes_are_explained},
  };

  bool tries_every_hold = argc == 2 && std::string(argv[1]) == "--every-hold";
  size_t turn = 0;
  for (auto [name, fabric] : {std::pair("wool, ", wool), std::pair("silk, ", silk)}) {
    for (const Cut &cut : cuts) {
      Hold hold = rough_holds[turn++ % std::size(rough_holds)];
      tests.emplace_back(std::string(name) + cut.name, [=, fabric = fabric] {
        if (tries_every_hold) return holds_make_no_difference(cut, fabric);
        cut.check(fit_of(held(cut.in(fabric), hold)));
      });
    }
  }

  for (int slope : {-30, 0, 10, 20, 30, 45, 60, 75, 90}) {
    if (slope != 20 && !tries_every_hold) continue;
    std::string sleeve = "a sleeve at " + std::to_string(slope) + " degrees";
    tests.emplace_back(sleeve + ", with a roomy skirt", [=] { sleeve_and_skirt_leave_each_other_alone(slope, false); });
    tests.emplace_back(sleeve + ", with a small skirt", [=] { sleeve_and_skirt_leave_each_other_alone(slope, true); });
  }

  for (int gores = 8; gores <= 24; gores++) {
    std::string name = std::to_string(gores) + " gores";
    tests.emplace_back(name + ", at 5 cm", [=] { gored_skirt_settles(gores, 0.05); });
    if (gores != 20 && gores != 23 && !tries_every_hold) continue;
    tests.emplace_back(name, [=] { gored_skirt_settles(gores, drape_usual_spacing); });
  }

  if (tries_every_hold) {
    tests.emplace_back("flared silk, with arms",
                       [] { full_skirt_goes_on_under_the_arms(flared_skirt(silk), 0.33, 0.42, 0.49); });
    tests.emplace_back("flared wool, with close arms",
                       [] { full_skirt_goes_on_under_the_arms(flared_skirt(wool), 0.26, 0.42, 0.49); });
    tests.emplace_back("flared wool, with wide arms",
                       [] { full_skirt_goes_on_under_the_arms(flared_skirt(wool), 0.45, 0.42, 0.49); });
    tests.emplace_back("gathered wool, with arms",
                       [] { full_skirt_goes_on_under_the_arms(gathered_skirt(wool), 0.33, 0.31, 0.38); });
    tests.emplace_back("gathered silk, with arms",
                       [] { full_skirt_goes_on_under_the_arms(gathered_skirt(silk), 0.33, 0.31, 0.38); });
    tests.emplace_back("a lean forward", [] { lean_leaves_a_roomy_waist_unreported({1, 0, 0}, 10); });
    tests.emplace_back("a slight lean sideways", [] { lean_leaves_a_roomy_waist_unreported({0, 0, 1}, 3); });
    tests.emplace_back("a lean sideways", [] { lean_leaves_a_roomy_waist_unreported({0, 0, 1}, 10); });
    tests.emplace_back("a 240 cm hem at curl 4", [] { wide_hem_draws_no_warning(2.4, 4); });
    tests.emplace_back("a 200 cm hem at curl 5", [] { wide_hem_draws_no_warning(2.0, 5); });
    for (int edges = 30; edges <= 360; edges += 19) {
      tests.emplace_back("a waist of " + std::to_string(edges) + " edges", [=] { traced_skirt_comes_to_rest(edges); });
    }
  }

  return run(tests);
}
