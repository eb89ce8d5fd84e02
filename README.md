# Drape Before You Cut
A cloth library for a costume viewer in C++. It sews flat pattern pieces together, hangs them on a mannequin made of capsules, and moves the cloth as the mannequin moves. It returns the draped shape, the hem's height and the places where the garment is too tight.

## Try it
    stet build --lib c drape.stet -o dist/c
    c++ -std=c++17 -O2 -iquote dist/c hosts/cpp/viewer.cpp dist/c/libdrape.a -pthread -o dist/viewer
    dist/viewer dist/pictures

In about a minute, that tries on five skirts, among them one pattern in both heavy wool and light silk. For each it prints the hem and the tight places, and saves a picture of it standing, turning and with a leg lifted, with tight cloth in red. To try just one, add its name, such as `flared-silk`.

## Call it
hosts/cpp/drape.hpp wraps the C interface, and dist/c/drape.h documents every field. Lengths are in meters, y is up, and the floor is at y = 0. Build this as you did the viewer, adding `-iquote hosts/cpp`.
```cpp
#include <cstdio>
#include "drape.hpp"

int main() {
  // A tube 90 cm around, for hips that measure 94.
  std::vector<drape::Capsule> body = {{{0, 0.9, 0}, {0, 1.3, 0}, 0.11}, {{0, 0.85, 0}, {0, 0.85, 0}, 0.15}};
  drape::Fabric wool = {0.45, 0.035, 0.02, 0.5};  // Weight, bending length, give and friction.
  drape::Placement rolled = {{0, 1.05, 0.17}, {1, 0, 0}, {0, 1, 0}, 1 / 0.17};  // At, across, up and curl.

  drape::Pattern skirt;
  skirt.pieces = {{{{{-0.45, 0}, 0}, {{-0.45, -0.5}, 0}, {{0.45, -0.5}, 0}, {{0.45, 0}, 0}}, wool, rolled}};
  skirt.seams = {{{0, 0, 1}, {0, 3, 2}}};  // An edge is a piece and two of its corners.
  skirt.hem = {{0, 1, 2}};
  skirt.pins = {{0, {0, 0}, 0, {0, 1.05, 0.11}}, {0, {0.45, 0}, 0, {0, 1.05, -0.11}}};  // Piece, spot, capsule, place.

  drape::Garment garment(skirt, body);  // This throws drape::Refused if the pattern makes no sense.
  drape::Pose quarter_turn = {{{{0, 0.7071, 0, 0.7071}}}, {0, 0, 0}};  // A quaternion (x, y, z, w) and a shift.
  garment.step({quarter_turn, quarter_turn}, 1.0);
  if (garment.settle() != drape::State::settled) return 1;

  std::printf("the hem is %.2f m up\n", garment.hem()->lowest);
  for (const auto &place : garment.tight_places()) {
    std::printf("stretched by %.0f%% at %.2f m\n", 100 * place.stretch, place.at.y);
  }
}
```
- **Pieces** have straight or curved edges and a fabric each. A placement holds a piece roughly on its own side of the body, and the seams and pins pull it in from there. A seam between edges of different lengths is gathered.
- **A placement may be 10 cm high or low** if its piece is pinned, or is joined by seams to a piece that is, because the pins decide its height. It still has to be on its own side of the body, so a flat piece that's held over a level arm can't start under it. Nothing corrects it sideways. **A garment with no pins is worn where it's placed,** so hold that at the height where it belongs.
- **A pose** is a rigid move for each capsule, from where it was first given. Pins move with their capsule.
- **Tight** means that the body or the pins stretch the cloth further than its fabric's `give`. Stretch from the cloth's own weight or swing is left out. The figure is the place's peak, which beside a pin can be twice what the pattern lacks.
- **A part that has room** isn't reported because another part is too small, so long as no capsule is tilted from how it was given. That covers a pull along the body or a limb, but not one across cloth that joins limbs which are far from parallel, such as a long skirt on a seated figure, or the chest of a shirt whose arms are held out. Pulling from a lifted leg, or between pins that are too far apart, is reported.
- **A limb may be given at any slope.** A close-fitting sleeve or trouser leg settles at its cut length, and if it's too small it's tight by about what it lacks. The figure runs a little high, so one that's within a point or two of its give may be reported. Once it lacks more than half, the figure can be far too high. A loose sleeve slides down its arm, as it would in life.
- **Parts that aren't sewn together,** such as a sleeve and a skirt in one pattern, are each put on and judged by their own fit and pins.
- **A flared skirt** that lacks less than 3 percentage points beyond its give may ride up and draw no warning. With a give of 2%, that's one that lacks less than 5%, measured against the body at the height where that part of the pattern hangs.
- **Spacing,** the constructor's last argument, is the side of a triangle, and is usually 2.5 cm. A knee-length flared skirt then has 2,600 points, and takes about 18 ms a frame at 60 frames a second, on one core. Half the spacing takes eight times as long. Mixing heavy and light fabrics is slower too. A coarse spacing makes tight cloth come out short: a hem that grips the knees is about 1 cm too high at 5 cm, and 4 cm at 10.

Cloth passes through itself, and a fabric has no grain. Use a garment from one thread at a time. hosts/cpp/wardrobe.hpp has more patterns, and a mannequin with poses.

## How sure it is
**Proved:**
- After every call, each pinned point of the mesh is exactly where its capsule's pose takes the pin. No pin is dropped, though two on one spot may be merged if they agree to a millimeter. That the right point of the mesh was picked is only tested.
- Once the cloth is at rest, nothing about the garment changes for as long as the pose is held. That it comes to rest, and only counts as resting when it really is, is only tested.
- A step that's refused changes nothing.
- The hem's points are points of the shape that's returned, and if they're finite, its two heights are those of the lowest and the highest. That they're on the edges that were named is only tested.
- The tight places hold every triangle whose measured stretch is more than its give, and no other. Measuring that stretch is only tested.

**Checked on every call:** the state is only `settled` if no part of any triangle is more than 1 mm inside a capsule. Otherwise cloth at rest is `snagged`.

**Only tested:** all of the physics. That includes that cloth stays wholly outside the body, that skirts from 3% too small to half their size are tight in the right place, that roomy ones draw no warning, that the height at which pinned pieces are held makes no difference, that a narrow hem draws no warning further up, the limit for flared skirts, that sleeves from roomy to 41% too small get the same verdict and length at any slope, that a sleeve makes no difference to a skirt, and that a strip droops as its bending length says. Cutting, sewing and the refusal of bad input are only tested too. The fabrics are made up, and nothing has been compared with real cloth.

| Folder | What it has |
|-|-|
| drape.stet | The calls |
| inputs/ | Patterns, fabrics and the reasons for a refusal |
| cutting/ | From a pattern to a sewn mesh of triangles |
| body/ | Capsules, poses and pins |
| cloth/ | The simulation |
| fitting/ | The shape, the hem and the tight places |
| tests/ | Tests of whole garments |
| hosts/cpp/ | The C++ wrapper, the viewer and its tests, which test/hosts.sh builds and runs |
| slow/ | holds.sh, which runs the C++ tests with every way of holding the pieces and every slope of the arm. The gate leaves it out |
