# Drape Before You Cut
This library shows a costume designer how a garment will hang before she cuts the fabric. A viewer written in C++ gives it flat pattern pieces, their seams and pins, and a mannequin made of capsules. It sews the pieces together, hangs them on the mannequin, and moves the cloth as the mannequin moves. It returns the draped shape, the hem's height and the places where the garment is too tight. It can also recut the pattern so that its hem hangs level.

## See it work
These commands build the library and a small viewer, and run the viewer:

    stet build --lib c drape.stet -o dist/c
    c++ -std=c++17 -O2 -iquote dist/c hosts/cpp/viewer.cpp dist/c/libdrape.a -pthread -o dist/viewer
    dist/viewer dist/pictures

In about a minute, it tries on five skirts in wool and silk. For each it prints the hem and the tight places, and saves a picture with tight cloth in red. It then levels a sixth, and draws its flat pieces with the old hem in blue and the new one in orange. To run just one skirt, add its name, such as `flared-silk`.

## Try on a garment
Lengths are in meters, y is up, and the floor is at y = 0. A pattern has four lists:
- The **pieces** each have an outline of straight or curved edges, a fabric and a placement. The placement holds the piece roughly on its own side of the body, either flat or rolled by a *curl*, and the seams and pins pull it in from there.
- The **seams** each join two edges. If one edge is longer, it's gathered.
- The **pins** each fasten a spot of a piece to a place, which then moves with one capsule.
- The **hem** names the edges whose height you want.

This program puts a narrow skirt on a mannequin, turns the mannequin, and lets the cloth settle:
```cpp
#include <cstdio>
#include "drape.hpp"

int main() {
  // A tube 90 cm around, for hips that measure 94.
  std::vector<drape::Capsule> body = {{{0, 0.9, 0}, {0, 1.3, 0}, 0.11}, {{0, 0.85, 0}, {0, 0.85, 0}, 0.15}};
  drape::Fabric wool = {0.45, 0.035, 0.02, 0.5};  // Weight, bending length, give and friction.
  drape::Placement rolled = {{0, 1.05, 0.17}, {1, 0, 0}, {0, 1, 0}, 1 / 0.17};  // At, across, up and curl.

  drape::Pattern skirt;
  skirt.pieces = {{{{{-0.45, 0}, 0}, {{-0.45, -0.5}, 0}, {{0.45, -0.5}, 0}, {{0.45, 0}, 0}}, wool, rolled}};
  skirt.seams = {{{0, 0, 1}, {0, 3, 2}}};  // An edge is a piece and two of its corners.
  skirt.hem = {{0, 1, 2}};
  skirt.pins = {{0, {0, 0}, 0, {0, 1.05, 0.11}}, {0, {0.45, 0}, 0, {0, 1.05, -0.11}}};  // Piece, spot, capsule, place.

  drape::Garment garment(skirt, body);  // This throws drape::Refused if the pattern makes no sense.
  drape::Pose quarter_turn = {{{{0, 0.7071, 0, 0.7071}}}, {0, 0, 0}};  // A quaternion (x, y, z, w) and a shift.
  garment.step({quarter_turn, quarter_turn}, 1.0);
  if (garment.settle() != drape::State::settled) return 1;

  std::printf("the hem is %.2f m up\n", garment.hem()->lowest);
  for (const auto &place : garment.tight_places()) {
    std::printf("stretched by %.0f%% at %.2f m\n", 100 * place.stretch, place.at.y);
  }
}
```
Save it as example.cpp, and then build and run it:

    c++ -std=c++17 -O2 -iquote dist/c -iquote hosts/cpp example.cpp dist/c/libdrape.a -pthread -o dist/example
    dist/example

It prints:
```text
the hem is 0.55 m up
stretched by 5% at 0.84 m
```
A step takes one *pose* for each capsule, which is a rigid move from where that capsule was first given, and the seconds that the move lasts. To draw the cloth, ask `garment.shape()` for its points and triangles.

A place is *tight* if the body or the pins stretch it further than its fabric's *give*, which is 2% for this wool. Stretch from the cloth's own weight or swing is left out.

Cloth is `moving` until it comes to rest, and is then `settled` or `snagged`. **If it's `snagged`, don't trust the hem or the tight places,** because the cloth is caught in the body or on it.

hosts/cpp/drape.hpp wraps the C interface, and dist/c/drape.h documents every field. hosts/cpp/wardrobe.hpp has more patterns, and a whole mannequin with poses.

## Level its hem
`level_hem` recuts a pattern so that its hem hangs at the height that you ask for. To level the skirt above for 60 cm, add these lines at the end of `main`:
```cpp
// The pattern, the mannequin, the spacing and the height. This throws drape::Refused too.
drape::Leveled level = drape::level_hem(skirt, body, drape_usual_spacing, 0.6);
std::printf("the hem is %.3f to %.3f m up\n", level.lowest, level.highest);
std::printf("tight places: %zu\n", level.tight_places.size());
drape::Garment recut(level.pattern, body);  // It's an ordinary pattern.
```
It goes on to print:
```text
the hem is 0.600 to 0.601 m up
tight places: 1
```
The *spacing* is the side of the triangles that the cloth is divided into, and is usually 2.5 cm. On the same mannequin and at the same spacing, the new hem hangs within 1 cm of the height, or 2.5 cm where folds are deep. A pattern that's already within 1 cm comes back exactly as it was.

Only the hem end of a piece changes. Cloth that's too low is cut off, with any corners, edges and seams on it, and where it's too high, the sides carry straight on. The new hem is a row of curved edges about 10 cm long, so **corners and seams are renumbered.** Pieces and pins aren't.

Each piece gets its own line, so four gores that were alike come back different. To cut them from one template, pass `true` as a last argument, `keeps_alike`. Like pieces then come back with exactly the same outline and hem edges.

## What's proved and what's only tested
**All of the physics is only tested, and so is whether a verdict is right.** The same goes for cutting, sewing and the refusal of a bad pattern. The fabrics are made up, and nothing has been compared with real cloth.

These rules are proved of the calls that the viewer makes, whenever they return. Each is followed by the part of it that's only tested.
- **Pins hold.** Each pinned point of the shape is exactly where its capsule's pose takes the pin. No pin is dropped, though two on one spot may be merged if they agree to a millimeter.
  - It's only tested that the pinned point is the spot of cloth that you chose.
- **Cloth at rest lies still.** Nothing about the garment changes for as long as the pose is held, and any change of pose makes the state `moving`. Cloth only counts as at rest if it's within 0.1 mm of where it was when it went quiet.
  - It's only tested that it was quiet for half a second, and that cloth comes to rest at all.
- **Settled cloth is outside the body.** Cloth at rest is `settled` if no triangle of the shape is more than 1 mm inside a capsule, and the check for caught cloth finds none. Otherwise it's `snagged`. That holds because it's checked whenever the cloth is at rest.
  - It's only tested that a triangle's distance from a capsule is measured rightly, and that the check finds all caught cloth and no other. It's also only tested that garments don't snag, that they go on straight and stay above the floor, and that a settled one is shown at the size that it was cut.
- **A step that's refused changes nothing.** It's refused exactly when its time is out of range, its poses fail their check, or a pin would end up in the body or the floor. Otherwise each capsule gets the pose that was asked for it.
  - It's only tested which poses fail the check, and what path the body takes to them.
- **The hem is the cloth that's shown.** Its points are points of the shape. If they're finite, its two heights are those of the lowest and the highest.
  - It's only tested that those points cover the edges that you named, and no others.
- **Tight places hold every triangle that's stretched past its fabric's give, and no other.** Each triangle's stretch is measured against the flat pattern, on an *eased* copy of the cloth, which has no weight but is still pinned. Each place has the stretch and the piece of its worst triangle, and the worst place is first. If every triangle is within its give both in the shape that's shown and as the garment was put on, there's no warning.
  - It's only tested **that easing keeps the stretch of a bad cut and lets go of the rest, so that a garment that's too small is reported and a roomy one isn't.** The choice of copy is only tested too: cloth that its weight has dragged is measured on one that starts as it was put on, and the rest on one that starts as it's shown. So are the formula for one triangle's stretch, and a place's position, heights and capsule.
- **A leveled pattern hangs as you were told.** Put on the same mannequin at the same spacing, it's `settled` after 60 seconds, with exactly the hem heights and tight places that came with it. Those heights are within 2.5 cm of the one that you asked for. That holds because each cut is hung and checked on every call.
  - It's only tested **that the edges that the new pattern names as its hem are the whole of the new hem,** and the heights only cover those edges. Finding a cut, coming within 1 cm and choosing the reason for a refusal are only tested too.
- **Leveling keeps every pin, the order of the pieces, and their fabrics and placements.** A piece that has no edge in the hem is unchanged. So is a pattern whose hem already settles within 1 cm of the height.
  - It's only tested **that the outline above the hem is kept, that the seams are kept and still match, and that the hem is smooth.**
- **With `keeps_alike`, like pieces stay alike.** Any two pieces with a hem that were alike come back with exactly the same outline and hem edges.
  - It's only tested that their line suits them all, beyond the 2.5 cm above, and that the option makes no difference where no two are alike.

The tests try each rule in NOTES.md, on skirts, sleeves, trousers, a shirt and a cape, and on drawn patterns that nobody would mean. For rules 4 and 5, they compare drawn skirts on drawn bodies with a tape measure. The shirt is tried on just one body. The drawn skirts use a spacing of 5 cm, and nearly all leveling is tested at 5 cm or more.

## Limits
In what follows, a garment *lacks* 5% if the body measures 5% more than it does, and a *point* is a percentage point. Cloth passes through itself, and a fabric has no grain. Use a garment from one thread at a time.

### Placing the pieces
- A piece may be drawn anywhere on the table. Only where its cloth is held counts, and not where its origin is.
- A garment with no pins is worn where it's placed, so hold it at the height where it belongs.
- A piece that's pinned, or is joined by seams to one that is, may be held 10 cm high or low. The pins along the garment's top decide its height, and pins that hitch up the hem don't count. Nothing corrects it sideways.
- A piece always has to start on its own side of the body. So a flat piece that's held over a level arm can't start under it, and a cape that's held through the shoulders may be `snagged`.
- A curl that's too tight is loosened until the edges of each seam face the same way, so you can roll a wide hem or a full sleeve as you would a narrow one. That may not be enough for a ring of pieces that all start out facing the same way.
- Parts that aren't sewn together, such as a sleeve and a skirt in one pattern, are each put on and judged by their own fit and pins.

### Arms, legs and snags
- Unless the garment is far too small, a snag usually means that a piece was held through the body or across a limb that isn't its own, or that cloth is trapped between two limbs that touch or nearly do. Cloth that only lies over a limb, as it could in life, isn't caught.
- A seam closes around each limb whose middle its pieces are held across, and stops short of the next. So hold a trouser leg short of the middle of the other leg, and a shirt's side short of the middle of the arm.
- Flat pieces do for ordinary trousers, and for arms down to 45 degrees. Wider legs or lower arms need a curl, such as 8 for a leg and 4 for a shirt.
- Trousers need a gap between the legs, of 5 mm at the usual spacing and 2 cm at a spacing of 5 cm. With less, they either go on properly or are `snagged`. Legs that are cut with no room to spare need a wider gap.
- Arms may hang beside a skirt, however full it is. A limb that comes down past a garment's top stays outside it, so a skirt or trousers go under the arms, and a cape goes over them. If the cloth is held across such a limb, the limb is held out while the garment is put on, and is then lowered.
- For that, the arm has to begin above all of the cloth that's sewn together, and from there down its capsules have to touch each other and not the body. So a full dress that reaches the shoulders, or a skirt under a hand that rests on the hip, may be `snagged`. For the dress, give the arms held out, and lower them with a pose.
- A limb may be given at any slope. A close-fitting sleeve or trouser leg settles at its cut length, and a loose sleeve slides down its arm, as it would in life.

### Moving the mannequin
- In one step the body turns the shorter way, and half a turn may go either way. The body carries its limbs as it turns and shifts, so a stride needn't be made in frames.
- A brisk move swings the cloth, which can change a pull by a few points.

### Reading the tight places
- A place's stretch is its peak. Beside a pin, at a shaped waist or where a flare begins, that can be twice what the pattern lacks, or more. So a shaped waist may be reported once it lacks half of its give.
- A sleeve or a trouser leg that's too small is tight by about what it lacks. The figure runs a little high, so one that's within a point or two of its give may be reported. Once it lacks more than half, the figure can be far too high.
- A knit on one pin may be reported a point or so sooner than one that's pinned all around.
- A flared skirt that lacks less than 3 points beyond its give may ride up and draw no warning. With a give of 2%, that's one that lacks less than 5%, measured against the body at the height where that part of the pattern hangs. A straight skirt that narrows steeply from its hips to its waist can ride up there too, and hide up to 2 points.
- A pull from a lifted leg, or between pins that are too far apart, is reported.
- A part that has room isn't reported because another part is too small, so long as no capsule that the garment touches or is pinned to is tilted against the others. The whole body may lean. That covers a pull along the body or a limb, but not one across cloth that joins limbs which are far from parallel, such as a long skirt on a seated figure, or the chest of a shirt whose arms are held out.

### Cloth that its weight drags
- A garment is judged where you placed or pinned it. So a roomy waistband that slides onto the hips draws no warning, and nor does a strap that stretches. A band that's too small for the waist is reported even if it's shown on the floor.
- A part counts as dragged if stretched cloth in it is more than 1 cm lower on the body than it was placed. Its tight places are then those that it would have with no weight. Each names the capsule where it was placed, but has the position and heights of the cloth that's shown.
- A lifted limb's pull is judged where the cloth hangs, dragged or not.

### Spacing and speed
- The spacing is the last argument of a garment's constructor. At the usual one, a knee-length flared skirt has 2,600 points, and takes about 18 ms a frame at 60 frames a second, on one core. Half the spacing takes eight times as long. Mixing heavy and light fabrics is slower too.
- A coarse spacing makes tight cloth come out short: a hem that grips the knees is about 1 cm too high at 5 cm, and 4 cm at 10. It can also miss a part that lacks up to 3 points more than its give, so judge a close fit at the usual spacing.
- At a spacing of 5 cm, pins that are 1 to 2 mm under a roomy waist's edge get it falsely reported, by up to 11%. Put them on the edge, or use the usual spacing.
- For each part that's held across a hanging arm, the constructor takes about 60 frames longer, and the cloth has mostly fallen when it returns.
- For a garment that has been dragged, `tight_places` takes a few times as long.
- Leveling hangs the garment two to eight times, whether or not like pieces are kept alike. A plain skirt usually takes two, and a full one six. A garment that's much longer once it's recut takes longer to hang each time.

### The leveled hem
- To cut off a heap on the floor, ask for 1.5 cm. A skirt whose whole hem lies on the floor is already level at 1 cm, however long it is.
- A tapered skirt gets narrower as it's lengthened, and may become tight.
- The line is smoothed over about 30 cm, a piece at a time. So it doesn't follow narrow folds, but one that's as wide as a gore gives that gore a gentle curve. A spacing of 5 cm makes folds that wide in flared wool, where that can come to 6 cm, so level a full skirt at the usual spacing before you cut it.

### When leveling is refused
It's refused in these cases, with a reason that names any pin or piece:
- The garment can't be made, the pattern names no hem, or the height isn't from 1 cm to 50 m.
- The cut would take off a pin or a whole piece, divide a piece (as by crossing a dart from the waist), or enter a piece where it has no hem.
- Lengthening a piece would make its edges cross.
- The garment is snagged, or is still moving after 60 seconds, as given or as recut.
- No cut that was tried came within 2.5 cm. That's common for a full skirt that's stiff, or is cut shorter than about 30 cm, since its folds stand out. It's occasional for a longer one, and a height that's a few millimeters different may then succeed.

The reason can mislead if the hem runs up a side. Such a piece may be refused as needing "three or more corners", though nothing is wrong with its corners. Name only its lower edges as the hem.

### Keeping like pieces alike
- Pieces are alike if, as you give them, their outlines are exactly the same, corner for corner and with the same bows, and the same edges of each are in the hem. Their fabrics, placements and pins don't count. Mirror images aren't alike, and nor is a copy that's shifted on the table or begins at another corner.
- Each set gets one line, which is the mean of those that its pieces would have, centered between the highest cloth and the lowest. If no two pieces with a hem are alike, the option makes no difference.
- The hem may be a little less even, so it needn't come within 1 cm. The flared wool skirt, leveled for 60 cm, is out by 2.1 cm where separate lines leave 1.9. It's still refused beyond 2.5 cm, as it is if like pieces hang more than 5 cm apart.
- Seams still match, so pieces that are sewn to the same edge of like pieces are all cut at the same place along it.

## Work on the library
To check a change, run `stet prove --thorough` and then `stet test --thorough --scripts`.

| Where | What it has |
|-|-|
| drape.stet | The calls. trials.stet is the part of it that cuts and hangs until a hem is level |
| inputs/ | Patterns, fabrics and the reasons for a refusal |
| cutting/ | From a pattern to a sewn mesh of triangles |
| body/ | Capsules, poses and pins |
| cloth/ | The simulation, and putting a garment on, which begins in dressing.stet |
| fitting/ | The shape, the hem, whether cloth is caught, and the fit check, which begins in fit.stet |
| hemming/ | From a hanging garment to a chalk line, and from that to a recut pattern |
| tests/ | Tests of whole garments. studio.tests makes them, and verdicts.tests settles and compares them |
| hosts/cpp/ | The C++ wrapper and the viewer. Its tests/ has a file for each subject |
| test/ | Scripts that build and run the C++ tests, the viewer and the example on this page |
| slow/ | all_cpp_tests.sh, which adds the C++ tests that are marked as slow. Run it by hand |
