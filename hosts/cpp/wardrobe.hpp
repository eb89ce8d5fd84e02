// A made-up mannequin with its poses, and fabrics and skirts to try on it.
#pragma once

#include <cmath>

#include "drape.hpp"

inline drape::Point operator+(drape::Point a, drape::Point b) { return {a.x + b.x, a.y + b.y, a.z + b.z}; }
inline drape::Point operator*(drape::Point a, double s) { return {a.x * s, a.y * s, a.z * s}; }
inline drape::Point operator-(drape::Point a, drape::Point b) { return a + b * -1; }
inline double dot(drape::Point a, drape::Point b) { return a.x * b.x + a.y * b.y + a.z * b.z; }
inline double length(drape::Point a) { return std::sqrt(dot(a, a)); }
inline drape::Point cross(drape::Point a, drape::Point b) {
  return {a.y * b.z - a.z * b.y, a.z * b.x - a.x * b.z, a.x * b.y - a.y * b.x};
}

namespace wardrobe {

using namespace drape;

constexpr double pi = 3.141592653589793;

// Weight, bending length, give and friction.
constexpr Fabric wool = {0.45, 0.035, 0.02, 0.5};
constexpr Fabric silk = {0.05, 0.010, 0.02, 0.3};
constexpr Fabric jersey = {0.20, 0.012, 0.30, 0.6};

enum Part { waist, hips, left_thigh, left_shin, right_thigh, right_shin, chest, neck, head };

constexpr const char *part_names[] = {"waist",      "hips",  "left thigh", "left shin", "right thigh",
                                      "right shin", "chest", "neck",       "head"};

constexpr double waist_height = 1.05, waist_radius = 0.11, hip_height = 0.87;

// It faces +z, and measures 69 cm around the waist and 99 cm around the hips.
inline const std::vector<Capsule> mannequin = {
    {{0, 0.95, 0}, {0, 1.2, 0}, waist_radius},
    {{-0.05, hip_height, 0}, {0.05, hip_height, 0}, 0.125},
    {{0.085, 0.84, 0}, {0.08, 0.52, 0}, 0.07},
    {{0.08, 0.50, 0}, {0.08, 0.05, 0}, 0.05},
    {{-0.085, 0.84, 0}, {-0.08, 0.52, 0}, 0.07},
    {{-0.08, 0.50, 0}, {-0.08, 0.05, 0}, 0.05},
    {{-0.03, 1.28, 0}, {0.03, 1.28, 0}, 0.125},
    {{0, 1.35, 0}, {0, 1.5, 0}, 0.045},
    {{0, 1.55, 0}, {0, 1.59, 0}, 0.085},
};

// Turns a point about the vertical, from +z toward +x.
inline Point turned(Point p, double angle) {
  return {p.x * std::cos(angle) + p.z * std::sin(angle), p.y, p.z * std::cos(angle) - p.x * std::sin(angle)};
}

// The mannequin is turned by one angle, with its left thigh lifted by another and its shin hanging.
inline std::vector<Pose> pose(double turn, double lift) {
  double ts = std::sin(turn / 2), tc = std::cos(turn / 2);
  double ls = std::sin(-lift / 2), lc = std::cos(-lift / 2);
  auto lifted = [&](Point p) -> Point {
    return {p.x, p.y * std::cos(lift) + p.z * std::sin(lift), p.z * std::cos(lift) - p.y * std::sin(lift)};
  };

  Point hip = mannequin[left_thigh].from, knee = mannequin[left_thigh].to;
  std::vector<Pose> poses(mannequin.size(), Pose{{{{0, ts, 0, tc}}}, {0, 0, 0}});
  poses[left_thigh] = {{{{tc * ls, ts * lc, -ts * ls, tc * lc}}}, turned(hip - lifted(hip), turn)};
  poses[left_shin].at = turned(hip + lifted(knee - hip) - knee, turn);
  return poses;
}

inline Point on_waist(double bearing) { return turned({0, waist_height, waist_radius}, bearing); }

// Four gores that make up `fullness` of a circle, pinned at each seam and between them.
inline Pattern flared_skirt(Fabric fabric, double fullness = 0.75, double length = 0.62) {
  double inner = 0.72 / (2 * pi * fullness), outer = inner + length, half = pi * fullness / 4;
  double sine = std::sin(half), cosine = std::cos(half);

  Pattern skirt;
  for (int i = 0; i < 4; i++) {
    double bearing = i * pi / 2;
    std::vector<Corner> outline = {{{-inner * sine, inner - inner * cosine}, 0},
                                   {{-outer * sine, inner - outer * cosine}, outer - outer * cosine},
                                   {{outer * sine, inner - outer * cosine}, 0},
                                   {{inner * sine, inner - inner * cosine}, inner * cosine - inner}};
    Point up = {0, std::sqrt(1 - fullness * fullness), -fullness};
    Placement held = {on_waist(bearing), turned({1, 0, 0}, bearing), turned(up, bearing), 0};
    skirt.pieces.push_back({outline, fabric, held});
    skirt.seams.push_back({{i, 3, 2}, {(i + 1) % 4, 0, 1}});
    skirt.pins.push_back({i, outline[0].at, waist, on_waist(bearing - pi / 4)});
    skirt.pins.push_back({i, {0, 0}, waist, on_waist(bearing)});
    skirt.hem.push_back({i, 1, 2});
  }

  return skirt;
}

// A front and a back, with these measurements all the way around.
inline Pattern straight_skirt(Fabric fabric, double at_waist, double at_hips, double at_hem) {
  double drop = waist_height - hip_height - 0.03, length = 0.55;
  std::vector<Corner> outline = {{{-at_waist / 4, 0}, 0},    {{-at_hips / 4, -drop}, 0},
                                 {{-at_hem / 4, -length}, 0}, {{at_hem / 4, -length}, 0},
                                 {{at_hips / 4, -drop}, 0},   {{at_waist / 4, 0}, 0}};

  Pattern skirt;
  for (int i = 0; i < 2; i++) {
    Placement held = {turned({0, waist_height, 0.16}, i * pi), turned({1, 0, 0}, i * pi), {0, 1, 0}, 4};
    skirt.pieces.push_back({outline, fabric, held});
    skirt.seams.push_back({{i, 5, 4}, {1 - i, 0, 1}});
    skirt.seams.push_back({{i, 4, 3}, {1 - i, 1, 2}});
    skirt.hem.push_back({i, 2, 3});
    for (double across : {-0.5, -0.25, 0.0, 0.25}) {
      skirt.pins.push_back({i, {across * at_waist / 2, 0}, waist, on_waist((i + across) * pi)});
    }
  }

  return skirt;
}

// A rectangle that's rolled to its own size around the body, with its top edge at the height `top`.
inline Piece tube(Fabric fabric, double around, double top, double length) {
  double radius = around / (2 * pi);
  return {{{{-around / 2, 0}, 0}, {{-around / 2, -length}, 0}, {{around / 2, -length}, 0}, {{around / 2, 0}, 0}},
          fabric,
          {{0, top, radius}, {1, 0, 0}, {0, 1, 0}, 1 / radius}};
}

// A waistband, and a length of cloth that's gathered onto it. Each is sewn up the back.
inline Pattern gathered_skirt(Fabric fabric, double length = 0.7) {
  Pattern skirt;
  skirt.pieces = {tube(fabric, 0.72, waist_height, 0.04), tube(fabric, 1.8, waist_height - 0.04, length)};
  skirt.seams = {{{0, 0, 1}, {0, 3, 2}}, {{1, 0, 1}, {1, 3, 2}}, {{0, 1, 2}, {1, 0, 3}}};
  skirt.hem = {{1, 1, 2}};
  for (int i = -4; i < 4; i++) skirt.pins.push_back({0, {0.09 * i, 0}, waist, on_waist(i * pi / 4)});
  return skirt;
}

}  // namespace wardrobe
