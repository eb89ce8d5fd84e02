// Levels the hems of the sample skirts from C++, at a spacing of 5 cm.
#include <cstring>

#include "checks.hpp"
#include "variations.hpp"

namespace {

constexpr double spacing = 0.05;

// None of these types has padding.
template <class Item>
bool is_same(const Item &a, const Item &b) {
  return std::memcmp(&a, &b, sizeof a) == 0;
}

template <class Item>
bool is_same(const std::vector<Item> &a, const std::vector<Item> &b) {
  return std::equal(a.begin(), a.end(), b.begin(), b.end(), [](auto &x, auto &y) { return is_same(x, y); });
}

bool is_same(const Pattern &a, const Pattern &b) {
  auto is_same_piece = [](const Piece &x, const Piece &y) {
    return is_same(x.outline, y.outline) && is_same(x.fabric, y.fabric) && is_same(x.placement, y.placement);
  };

  return std::equal(a.pieces.begin(), a.pieces.end(), b.pieces.begin(), b.pieces.end(), is_same_piece) &&
         is_same(a.seams, b.seams) && is_same(a.pins, b.pins) && is_same(a.hem, b.hem);
}

Point spot_of(const Pattern &pattern, int64_t piece, int64_t corner) {
  Flat at = pattern.pieces[piece].outline[corner].at;
  return {at.x, at.y, 0};
}

Point chord_of(const Pattern &pattern, Edge edge) {
  return spot_of(pattern, edge.piece, edge.to) - spot_of(pattern, edge.piece, edge.from);
}

bool has_corner(const Piece &piece, Corner corner) {
  return std::any_of(piece.outline.begin(), piece.outline.end(), [&](Corner own) { return is_same(own.at, corner.at); });
}

// Returns the corners along a piece's hem.
std::vector<Point> hem_of(const Pattern &pattern, int64_t piece) {
  std::vector<Point> spots;
  for (Edge edge : pattern.hem) {
    if (edge.piece != piece) continue;
    if (spots.empty()) spots.push_back(spot_of(pattern, piece, edge.from));
    spots.push_back(spot_of(pattern, piece, edge.to));
  }

  return spots;
}

// Counts the seams whose edges differ by more than a millimeter. These skirts' are all straight.
int count_gathers(const Pattern &pattern) {
  return std::count_if(pattern.seams.begin(), pattern.seams.end(), [&](const Seam &seam) {
    return std::abs(length(chord_of(pattern, seam.a)) - length(chord_of(pattern, seam.b))) > 0.001;
  });
}

// Levels a skirt, and checks rules 11 and 12.
Leveled checked(const Pattern &given, double height, double within = 0.01, const std::vector<Capsule> &body = mannequin,
                bool keeps_alike = false) {
  Leveled told = level_hem(given, body, spacing, height, keeps_alike);
  const Pattern &made = told.pattern;
  Garment garment(made, body, spacing);
  CHECK(garment.settle() == State::settled);
  CHECK(garment.hem()->lowest == told.lowest && garment.hem()->highest == told.highest);
  CHECK(height - within <= told.lowest && told.highest <= height + within);

  auto places = garment.tight_places();
  CHECK(places.size() == told.tight_places.size());
  for (size_t i = 0; i < places.size(); i++) {
    CHECK(places[i].stretch == told.tight_places[i].stretch && places[i].triangles == told.tight_places[i].triangles);
  }

  CHECK(is_same(made.pins, given.pins) && made.pieces.size() == given.pieces.size());
  CHECK(count_gathers(made) == count_gathers(given));
  for (size_t i = 1; i < made.hem.size(); i++) {
    if (made.hem[i].piece != made.hem[i - 1].piece) continue;
    Point before = chord_of(made, made.hem[i - 1]), after = chord_of(made, made.hem[i]);
    CHECK(dot(before, after) > length(before) * length(after) * std::cos(15 * pi / 180));
  }

  return told;
}

std::string refusal_for(const Pattern &pattern, double height, double side = spacing) {
  return refusal([&] { level_hem(pattern, mannequin, side, height); });
}

void a_line_skirt_is_trimmed(Fabric fabric) {
  Pattern given = straight_skirt(fabric, 0.73, 1.20, 2.00);
  Leveled told = checked(given, 0.55);
  CHECK(told.tight_places.empty());
  for (int piece : {0, 1}) {
    double least = 1, most = 0;
    for (Point spot : hem_of(told.pattern, piece)) {
      least = std::min(least, spot.y + 0.55);
      most = std::max(most, spot.y + 0.55);
    }

    CHECK(0.01 <= least && least + 0.02 < most && most <= 0.10);
    for (int corner : {0, 1, 4, 5}) CHECK(has_corner(told.pattern.pieces[piece], given.pieces[piece].outline[corner]));
  }

  CHECK(is_same(level_hem(told.pattern, mannequin, spacing, 0.55).pattern, told.pattern));
}

void straight_skirt_is_lengthened() {
  Pattern made = checked(straight_skirt(wool, 0.73, 1.06, 1.06), 0.30).pattern;
  for (int piece : {0, 1}) {
    auto hem = hem_of(made, piece);
    for (Point spot : hem) CHECK(0.21 <= -0.55 - spot.y && -0.55 - spot.y <= 0.24);
    CHECK(std::abs(hem.back().x - hem.front().x - 0.53) < 1e-9);
  }
}

void straight_skirt_is_cut_above_the_hips() {
  Pattern given = straight_skirt(wool, 0.73, 1.06, 1.06), made = checked(given, 0.96).pattern;
  CHECK(made.seams.size() == 2);
  for (int piece : {0, 1}) {
    for (int corner : {1, 4}) CHECK(!has_corner(made.pieces[piece], given.pieces[piece].outline[corner]));
  }
}

void heap_on_the_floor_is_cut_off() {
  Pattern given = straight_skirt(silk, 0.73, 1.08, 1.60);
  for (Piece &piece : given.pieces) piece.outline[2].at.y = piece.outline[3].at.y = -1.35;

  Pattern made = checked(given, 0.015).pattern;
  for (int piece : {0, 1}) {
    CHECK(!hem_of(made, piece).empty());
    for (Point spot : hem_of(made, piece)) CHECK(1.03 <= -spot.y && -spot.y <= 1.08);
  }
}

void straight_cut_gores_are_rounded() {
  Pattern given = flared_skirt(wool);
  for (Piece &piece : given.pieces) piece.outline[1].bow = 0;

  Pattern made = checked(given, 0.55, 0.025).pattern;
  for (int i = 0; i < 4; i++) {
    CHECK(length(chord_of(made, made.seams[i].a)) < length(chord_of(given, given.seams[i].a)));
    auto hem = hem_of(made, i);
    CHECK(hem[hem.size() / 2].y < spot_of(given, i, 1).y);
  }
}

// It's short and full, so no smooth hem comes within 1 cm, and a new cut may well be worse.
void leveling_again_does_no_harm() {
  Leveled once = checked(gathered_skirt(wool), 0.76, 0.025), twice = checked(once.pattern, 0.76, 0.025);
  auto error = [](const Leveled &told) { return std::max(0.76 - told.lowest, told.highest - 0.76); };
  CHECK(0.01 < error(once) && error(twice) <= error(once));
}

void gathered_skirt_keeps_its_band() {
  Pattern given = gathered_skirt(wool), made = checked(given, 0.45).pattern;
  CHECK(is_same(made.pieces[0].outline, given.pieces[0].outline) && is_same(made.seams[2].a, given.seams[2].a));
  CHECK(length(chord_of(made, made.seams[2].b)) == 1.8);
  CHECK(refusal_for(given, 1.03) == "the cut would take off all of piece 1");
}

void tapered_skirt_becomes_tight() {
  Pattern given = straight_skirt(wool, 0.73, 1.06, 0.80);
  Garment garment(given, mannequin, spacing);
  CHECK(garment.settle() == State::settled && garment.tight_places().empty());

  TightPlace worst = checked(given, 0.15).tight_places.at(0);
  CHECK((worst.capsule == left_shin || worst.capsule == right_shin) && 0.12 <= worst.stretch && worst.stretch <= 0.25);
}

void small_skirt_stays_tight() {
  TightPlace worst = checked(straight_skirt(wool, 0.73, 0.90, 1.10), 0.60).tight_places.at(0);
  CHECK(worst.capsule == hips && 0.05 <= worst.stretch && worst.stretch <= 0.11);
}

void low_pin_is_kept() {
  Pattern given = straight_skirt(wool, 0.73, 1.06, 1.06);
  given.pins.push_back({0, {0, -0.19}, hips, {0, 0.87, 0.127}});
  CHECK(checked(given, 0.60).pattern.pins.size() == 9);
  CHECK(refusal_for(given, 0.96) == "the cut would take off pin 8");
}

void mistakes_are_explained() {
  Pattern skirt = straight_skirt(wool, 0.73, 1.06, 1.06);
  for (double height : {0.0, 51.0, double(NAN)}) {
    CHECK(refusal_for(skirt, height) == "the height has to be from 1 cm to 50 m");
  }

  CHECK(refusal_for(skirt, 0.60, 0.11) == refusal([&] { Garment(skirt, mannequin, 0.11); }));
  skirt.hem.clear();
  CHECK(refusal_for(skirt, 0.60) == "the pattern names no hem");
}

// Counts the different pieces, by their outlines and hems.
size_t count_templates(const Pattern &pattern) {
  size_t count = 0;
  for (size_t a = 0; a < pattern.pieces.size(); a++) {
    bool is_new = true;
    for (size_t b = 0; b < a; b++) {
      is_new &= !is_same(pattern.pieces[a].outline, pattern.pieces[b].outline) ||
                !is_same(hem_of(pattern, a), hem_of(pattern, b));
    }

    count += is_new;
  }

  return count;
}

// Levels a skirt whose pieces are all alike, and checks rule 13 too.
Leveled checked_alike(const Pattern &given, double height, double within) {
  Leveled told = checked(given, height, within, mannequin, true);
  CHECK(count_templates(given) == 1 && count_templates(told.pattern) == 1);
  return told;
}

void silk_gores_are_kept_alike() {
  CHECK(checked_alike(flared_skirt(silk), 0.60, 0.02).tight_places.empty());
  CHECK(count_templates(level_hem(flared_skirt(silk), mannequin, spacing, 0.60).pattern) == 4);
}

void front_and_back_are_kept_alike() {
  Pattern given = straight_skirt(wool, 0.73, 1.06, 1.06);
  for (Point spot : hem_of(checked_alike(given, 0.30, 0.015).pattern, 0)) {
    CHECK(0.21 <= -0.55 - spot.y && -0.55 - spot.y <= 0.24);
  }

  Pattern cut = checked_alike(given, 0.96, 0.015).pattern;
  for (int corner : {1, 4}) CHECK(!has_corner(cut.pieces[0], given.pieces[0].outline[corner]));
}

void unlike_pieces_are_leveled_as_usual() {
  Leveled off = level_hem(gathered_skirt(wool), mannequin, spacing, 0.45);
  Leveled on = level_hem(gathered_skirt(wool), mannequin, spacing, 0.45, true);
  CHECK(is_same(on.pattern, off.pattern) && on.lowest == off.lowest && on.highest == off.highest);
  CHECK(on.tight_places.empty() && off.tight_places.empty());
}

// Two like panels that hang flat and clear of the body. The second is 4 cm higher, and is drawn
// `shift` further along the table.
Pattern two_panels(double shift) {
  Pattern pattern;
  for (int i : {0, 1}) {
    double x = shift * i;
    Point top = {0, 1 + 0.04 * i, 0.3 + 0.1 * i};
    Placement held = {top - Point{x, 0, 0}, {1, 0, 0}, {0, 1, 0}, 0};
    std::vector<Corner> outline = {{{x - 0.1, 0}, 0}, {{x - 0.1, -0.3}, 0}, {{x + 0.1, -0.3}, 0}, {{x + 0.1, 0}, 0}};
    pattern.pieces.push_back({outline, wool, held});
    pattern.hem.push_back({i, 1, 2});
    for (double side : {-0.1, 0.1}) pattern.pins.push_back({i, {x + side, 0}, waist, top + Point{side, 0, 0}});
  }

  return pattern;
}

void copy_that_is_shifted_on_the_table_is_not_alike() {
  auto is_as_long_as = [](const Leveled &told, int piece, double wanted) {
    auto hem = hem_of(told.pattern, piece);
    return !hem.empty() &&
           std::all_of(hem.begin(), hem.end(), [&](Point spot) { return std::abs(spot.y + wanted) <= 0.002; });
  };

  Leveled alike = checked_alike(two_panels(0), 0.60, 0.021);
  CHECK(is_as_long_as(alike, 0, 0.42) && is_as_long_as(alike, 1, 0.42));

  Leveled off = checked(two_panels(0.5), 0.60), on = checked(two_panels(0.5), 0.60, 0.01, mannequin, true);
  CHECK(is_as_long_as(on, 0, 0.40) && is_as_long_as(on, 1, 0.44));
  CHECK(is_same(on.pattern, off.pattern) && on.lowest == off.lowest && on.highest == off.highest);
}

void gores_that_differ_are_left_so() {
  Pattern once = checked(flared_skirt(wool), 0.50).pattern;
  CHECK(count_templates(once) == 4 && is_same(level_hem(once, mannequin, spacing, 0.50, true).pattern, once));
}

void keeping_alike_is_refused_as_usual() {
  Pattern skirt = straight_skirt(wool, 0.73, 1.06, 1.06);
  CHECK(refusal([&] { level_hem(skirt, mannequin, spacing, 0, true); }) == "the height has to be from 1 cm to 50 m");
  skirt.hem.clear();
  CHECK(refusal([&] { level_hem(skirt, mannequin, spacing, 0.60, true); }) == "the pattern names no hem");
}

void skirt_that_is_drawn_from_its_edge_is_cut_level(double curl) {
  Pattern skirt = shifted(curled(straight_skirt(wool, 0.73, 1.10, 1.90), curl), 0.475);
  Garment garment(shifted(level_hem(skirt, mannequin, spacing, 0.60).pattern, -0.475), mannequin, spacing);
  CHECK(garment.settle() == State::settled);
  CHECK(0.585 <= garment.hem()->lowest && garment.hem()->highest <= 0.615);
}

}  // namespace

Tests leveling_tests() {
  return {
      {"an A-line in wool", [] { a_line_skirt_is_trimmed(wool); }},
      {"an A-line in silk", [] { a_line_skirt_is_trimmed(silk); }},
      {"lengthened", straight_skirt_is_lengthened},
      {"cut above the hips", straight_skirt_is_cut_above_the_hips},
      {"gores that were cut straight", straight_cut_gores_are_rounded},
      {"flared", [] { checked(flared_skirt(wool), 0.50, 0.025); }},
      {"flared, with arms", [] { checked(flared_skirt(wool), 0.50, 0.025, with_arms(0.33)); }},
      {"on the floor", [] { checked(flared_skirt(wool, 0.5, 1.3), 0.05, 0.025); }},
      {"heaped on the floor", heap_on_the_floor_is_cut_off},
      {"gathered", gathered_skirt_keeps_its_band},
      {"leveled twice", leveling_again_does_no_harm},
      {"tapered", tapered_skirt_becomes_tight},
      {"too small", small_skirt_stays_tight},
      {"a low pin", low_pin_is_kept},
      {"drawn from the edge", [] { skirt_that_is_drawn_from_its_edge_is_cut_level(6.25); }},
      {"drawn from the edge, and curled more", [] { skirt_that_is_drawn_from_its_edge_is_cut_level(8); }},
      {"mistakes in leveling", mistakes_are_explained},
      {"like gores in silk", silk_gores_are_kept_alike},
      {"like gores in wool", [] { checked_alike(flared_skirt(wool, 0.5), 0.55, 0.02); }},
      {"a like front and back", front_and_back_are_kept_alike},
      {"no like pieces", unlike_pieces_are_leveled_as_usual},
      {"a copy that's shifted on the table", copy_that_is_shifted_on_the_table_is_not_alike},
      {"gores that were leveled apart", gores_that_differ_are_left_so},
      {"mistakes in keeping alike", keeping_alike_is_refused_as_usual},
  };
}
