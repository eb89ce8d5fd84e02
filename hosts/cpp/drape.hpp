// The library's C interface in C++'s terms: values that free themselves, and exceptions.
// drape.h, which the library's build writes, documents each type and function.
#pragma once

#include <optional>
#include <stdexcept>
#include <string>
#include <vector>

// Otherwise its types are hidden, and GCC warns about each struct that holds one.
#define STET_HIDES_NOTHING
#include "drape.h"

namespace drape {

using Point = drape_Vec3F64;
using Flat = drape_Vec2F64;
using Pose = drape_PoseF64;
using Capsule = drape_Capsule;
using Fabric = drape_Fabric;
using Corner = drape_Corner;
using Placement = drape_Placement;
using Edge = drape_Edge;
using Seam = drape_Seam;
using Pin = drape_Pin;
using ClothPoint = drape_ClothPoint;
using Triangle = drape_IntArray3;

enum class State {
  moving = drape_State_moving,
  settled = drape_State_settled,
  snagged = drape_State_snagged,
};

struct Piece {
  std::vector<Corner> outline;
  Fabric fabric;
  Placement placement;
};

struct Pattern {
  std::vector<Piece> pieces;
  std::vector<Seam> seams;
  std::vector<Pin> pins;
  std::vector<Edge> hem;
};

struct Shape {
  std::vector<ClothPoint> points;
  std::vector<Triangle> triangles;
};

struct Hem {
  double lowest, highest;
  std::vector<ClothPoint> points;
};

struct TightPlace {
  int64_t piece;
  double stretch;
  Flat spot;
  Point at;
  std::optional<int64_t> capsule;
  double lowest, highest;
  std::vector<int64_t> triangles;
};

// Thrown when the library refuses a call, which leaves the garment as it was.
struct Refused : std::runtime_error {
  drape_Problem problem;

  explicit Refused(drape_Problem why) : std::runtime_error(explain(why)), problem(why) {}

 private:
  static std::string explain(drape_Problem why) {
    drape_Text text = drape_explain(&why);
    std::string message(text.data, text.size);
    drape_drop_Text(&text);
    return message;
  }
};

namespace detail {

// With a capacity of 0, the library only reads the list.
template <class List, class Item>
List lend(const std::vector<Item> &items) {
  return {const_cast<Item *>(items.data()), items.size(), 0};
}

template <class Item, class List>
std::vector<Item> copy(const List &list) {
  return {list.data, list.data + list.size};
}

// Passes `call` the pattern as the library takes it.
template <class Call>
auto with_lent(const Pattern &pattern, Call call) {
  std::vector<drape_Piece> pieces;
  for (const Piece &piece : pattern.pieces) {
    pieces.push_back({lend<drape_CornerList>(piece.outline), piece.fabric, piece.placement});
  }

  drape_Pattern lent = {lend<drape_PieceList>(pieces), lend<drape_SeamList>(pattern.seams),
                        lend<drape_PinList>(pattern.pins), lend<drape_EdgeList>(pattern.hem)};
  return call(&lent);
}

inline Pattern copy_pattern(const drape_Pattern &made) {
  Pattern pattern = {{}, copy<Seam>(made.seams), copy<Pin>(made.pins), copy<Edge>(made.hem)};
  for (const auto &piece : copy<drape_Piece>(made.pieces)) {
    pattern.pieces.push_back({copy<Corner>(piece.outline), piece.fabric, piece.placement});
  }

  return pattern;
}

inline std::vector<TightPlace> copy_places(const drape_TightPlaceList &made) {
  std::vector<TightPlace> places;
  for (const auto &place : copy<drape_TightPlace>(made)) {
    auto capsule = place.capsule.is_some ? std::optional(place.capsule.value) : std::nullopt;
    places.push_back({place.piece, place.stretch, place.spot, place.at, capsule, place.lowest,
                      place.highest, copy<int64_t>(place.triangles)});
  }

  return places;
}

}  // namespace detail

class Garment {
 public:
  Garment(const Pattern &pattern, const std::vector<Capsule> &body,
          double spacing = drape_usual_spacing) {
    auto made = detail::with_lent(pattern, [&](const drape_Pattern *lent) {
      return drape_Garment_new(lent, {body.data(), body.size()}, spacing);
    });

    if (made.kind == drape_GarmentOrProblem_failed) throw Refused(made.failed);
    handle = made.ok;
  }

  Garment(const Garment &) = delete;
  Garment &operator=(const Garment &) = delete;
  ~Garment() { drape_drop_Garment(&handle); }

  void step(const std::vector<Pose> &poses, double seconds) {
    auto result = drape_Garment_step(&handle, {poses.data(), poses.size()}, seconds);
    if (result.kind == drape_NothingOrProblem_failed) throw Refused(result.failed);
  }

  State settle(double seconds = 60) {
    auto result = drape_Garment_settle(&handle, seconds);
    if (result.kind == drape_StateOrProblem_failed) throw Refused(result.failed);
    return State(result.ok);
  }

  State state() const { return State(drape_Garment_state(&handle)); }

  Shape shape() const {
    drape_Shape made = drape_Garment_shape(&handle);
    Shape shape = {detail::copy<ClothPoint>(made.points), detail::copy<Triangle>(made.triangles)};
    drape_drop_Shape(&made);
    return shape;
  }

  std::optional<Hem> hem() const {
    drape_HemOrNone made = drape_Garment_hem(&handle);
    if (!made.is_some) return std::nullopt;
    Hem hem = {made.value.lowest, made.value.highest, detail::copy<ClothPoint>(made.value.points)};
    drape_drop_Hem(&made.value);
    return hem;
  }

  std::vector<TightPlace> tight_places() const {
    drape_TightPlaceList made = drape_Garment_tight_places(&handle);
    auto places = detail::copy_places(made);
    drape_drop_TightPlaceList(&made);
    return places;
  }

  std::vector<Capsule> body() const {
    drape_CapsuleList made = drape_Garment_body(&handle);
    auto body = detail::copy<Capsule>(made);
    drape_drop_CapsuleList(&made);
    return body;
  }

 private:
  drape_Garment handle;
};

struct Leveled {
  Pattern pattern;
  double lowest, highest;
  std::vector<TightPlace> tight_places;
};

inline Leveled level_hem(const Pattern &pattern, const std::vector<Capsule> &body, double spacing, double height,
                         bool keeps_alike = false) {
  auto made = detail::with_lent(pattern, [&](const drape_Pattern *lent) {
    return drape_level_hem(lent, {body.data(), body.size()}, spacing, height, keeps_alike);
  });

  if (made.kind == drape_LeveledOrProblem_failed) throw Refused(made.failed);
  Leveled leveled = {detail::copy_pattern(made.ok.pattern), made.ok.lowest, made.ok.highest,
                     detail::copy_places(made.ok.tight_places)};
  drape_drop_Leveled(&made.ok);
  return leveled;
}

}  // namespace drape
