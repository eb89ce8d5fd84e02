// Changes that the C++ tests make to the wardrobe's mannequin and patterns.
#pragma once

#include "../wardrobe.hpp"

using namespace wardrobe;

// The mannequin with arms that hang beside it, whose hands are this far from its middle.
inline std::vector<Capsule> with_arms(double hands) {
  std::vector<Capsule> body = mannequin;
  for (double side : {1, -1}) body.push_back({{0.18 * side, 1.38, 0}, {hands * side, 0.72, 0}, 0.04});
  return body;
}

// Draws every piece elsewhere on the table, and holds and pins the cloth exactly where it was.
inline Pattern shifted(Pattern pattern, double x, double y = 0) {
  for (Pin &pin : pattern.pins) pin.at = {pin.at.x + x, pin.at.y + y};
  for (Piece &piece : pattern.pieces) {
    for (Corner &corner : piece.outline) corner.at = {corner.at.x + x, corner.at.y + y};

    Placement &held = piece.placement;
    double sine = std::sin(-x * held.curl), cosine = std::cos(-x * held.curl);
    Point facing = cross(held.across, held.up);
    held.at = held.at + (held.across * sine + facing * (cosine - 1)) * (1 / held.curl) - held.up * y;
    held.across = held.across * cosine - facing * sine;
  }

  return pattern;
}

inline Pattern curled(Pattern pattern, double curl) {
  for (Piece &piece : pattern.pieces) piece.placement.curl = curl;
  return pattern;
}

// How far a straight skirt's front and back are held above where they belong.
struct Hold {
  double front, back;
};

inline Pattern held(Pattern skirt, Hold hold) {
  skirt.pieces[0].placement.at.y += hold.front;
  skirt.pieces[1].placement.at.y += hold.back;
  return skirt;
}
