# Drape Before You Cut
A cloth library for a costume viewer in C++. It sews flat pattern pieces together, hangs them on a mannequin made of capsules, and moves the cloth as the mannequin moves. It returns the draped shape, the hem's height and the places where the garment is too tight. It can also recut the pattern so that its hem hangs level.

## Try it
    stet build --lib c drape.stet -o dist/c
    c++ -std=c++17 -O2 -iquote dist/c hosts/cpp/viewer.cpp dist/c/libdrape.a -pthread -o dist/viewer
    dist/viewer dist/pictures

In about a minute, that tries on five skirts, among them one pattern in both heavy wool and light silk. For each it prints the hem and the tight places, and saves a picture of it standing, turning and with a leg lifted, with tight cloth in red. It then levels an A-line skirt, `leveled-wool`, and saves its flat pieces with the old hem in blue and the new one in orange. To run just one, add its name, such as `flared-silk`.

## Call it
hosts/cpp/drape.hpp wraps the C interface, and dist/c/drape.h documents every field. Lengths are in meters, y is up, and the floor is at y = 0. Build this as you did the viewer, adding `-iquote hosts/cpp`.
```cpp
#include <cstdio>
#include "drape.hpp"

int main() {
  // A tube 90 cm around, for hips that measure 94.
  std::vector<drape::Capsule> body = {{{0, 0.9, 0}, {0, 1.3, 0}, 0.11}, {{0, 0.85, 0}, {0, 0.85, 0}, 0.15}};
  drape::Fabric wool = {0.45, 0.035, 0.02, 0.5};  // Weight, bending length, give and friction.
  drape::Placement rolled = {{0, 1.05, 0.17}, {1, 0, 0}, {0, 1, 0}, 1 / 0.17};  // At, across, up and curl.

  drape::Pattern skirt;
  skirt.pieces = {{{{{-0.45, 0}, 0}, {{-0.45, -0.5}, 0}, {{0.45, -0.5}, 0}, {{0.45, 0}, 0}}, wool, rolled}};
  skirt.seams = {{{0, 0, 1}, {0, 3, 2}}};  // An edge is a piece and two of its corners.
  skirt.hem = {{0, 1, 2}};
  skirt.pins = {{0, {0, 0}, 0, {0, 1.05, 0.11}}, {0, {0.45, 0}, 0, {0, 1.05, -0.11}}};  // Piece, spot, capsule, place.

  drape::Garment garment(skirt, body);  // This throws drape::Refused if the pattern makes no sense.
  drape::Pose quarter_turn = {{{{0, 0.7071, 0, 0.7071}}}, {0, 0, 0}};  // A quaternion (x, y, z, w) and a shift.
  garment.step({quarter_turn, quarter_turn}, 1.0);
  if (garment.settle() != drape::State::settled) return 1;

  std::printf("the hem is %.2f m up\n", garment.hem()->lowest);
  for (const auto &place : garment.tight_places()) {
    std::printf("stretched by %.0f%% at %.2f m\n", 100 * place.stretch, place.at.y);
  }
}
```
It prints:
```text
the hem is 0.55 m up
stretched by 5% at 0.84 m
```
- **Pieces** have straight or curved edges and a fabric each. A placement holds a piece roughly on its own side of the body, and the seams and pins pull it in from there. A seam between edges of different lengths is gathered.
- **A piece may be drawn anywhere on the table.** Only where its cloth is held counts, and not where its origin is.
- **A placement may be 10 cm high or low** if its piece is pinned, or is joined by seams to a piece that is, because the pins along the garment's top decide its height. Pins that hitch up the hem don't count. It still has to be on its own side of the body, so a flat piece that's held over a level arm can't start under it, and a cape that's held through the shoulders may be `snagged`. Nothing corrects it sideways. **A garment with no pins is worn where it's placed,** so hold that at the height where it belongs.
- **A curl that's too tight is loosened,** so a wide hem or a full sleeve can be rolled as you would a narrow one. It's loosened until the edges of each seam face the same way. That may not be enough for a ring of pieces that all start out facing the same way.
- **A seam closes around the limbs that its pieces are held across,** and stops short of the next. So hold a trouser leg short of the middle of the other leg, and a shirt's side short of the middle of the arm. Flat pieces do for ordinary trousers, and for arms down to 45 degrees. Wider legs or lower arms need a curl, such as 8 for a leg and 4 for a shirt.
- **If the state is `snagged`, don't trust the hem or the tight places.** The cloth is caught in the body or on it. Unless the garment is far too small, it usually means that a piece was held through the body, or across a limb that isn't its own, or that cloth is trapped between two limbs that touch or nearly do. Cloth that only lies over a limb, as it could in life, isn't caught.
- **Arms may hang beside a skirt,** however full it is. A limb that comes down past a garment's top stays outside it, so a skirt or trousers go under the arms, and a cape goes over them. If the cloth is held across such a limb, the limb is held out while the garment is put on, and is then lowered. So the constructor takes longer, by about 60 frames for each part that is, and the cloth has mostly fallen when it returns. **The limit** is that the arm has to begin above all of the cloth that's sewn together, and from there down its capsules have to touch each other and not the body. So a full dress that reaches the shoulders, or a skirt under a hand that rests on the hip, may be `snagged`. For the dress, give the arms held out, and lower them with a pose.
- **A pose** is a rigid move for each capsule, from where it was first given. Pins move with their capsule. In one step the body turns the shorter way, and carries its limbs as it turns and shifts, so a stride needn't be made in frames. Half a turn may go either way. A brisk move also swings the cloth, which can change a pull by a few points.
- **Tight** means that the body or the pins stretch the cloth further than its fabric's `give`. Stretch from the cloth's own weight or swing is left out. The figure is the place's peak, which beside a pin, at a shaped waist or where a flare begins can be twice what the pattern lacks, or more. So a shaped waist may be reported once it lacks half of its give.
- **A garment is judged where you placed or pinned it,** and not where its weight drags it. A roomy waistband that slides onto the hips draws no warning, and nor does a strap that stretches. One that's too small for the waist is reported at the waist's capsule, even if it's shown on the floor. A part counts as dragged if stretched cloth in it is more than 1 cm lower on the body than it was placed. Its tight places are then those that it would have with no weight, though their positions and heights are those of the cloth that's shown. A lifted leg's pull is judged where the cloth hangs. For a garment that has been dragged, `tight_places` takes a few times as long. A knit on one pin may be reported a point or so sooner than one that's pinned all around.
- **A part that has room** isn't reported because another part is too small, so long as no capsule that the garment touches or is pinned to is tilted against the others. The whole body may lean. That covers a pull along the body or a limb, but not one across cloth that joins limbs which are far from parallel, such as a long skirt on a seated figure, or the chest of a shirt whose arms are held out. Pulling from a lifted leg, or between pins that are too far apart, is reported.
- **A limb may be given at any slope.** A close-fitting sleeve or trouser leg settles at its cut length, and if it's too small it's tight by about what it lacks. The figure runs a little high, so one that's within a point or two of its give may be reported. Once it lacks more than half, the figure can be far too high. A loose sleeve slides down its arm, as it would in life.
- **Parts that aren't sewn together,** such as a sleeve and a skirt in one pattern, are each put on and judged by their own fit and pins.
- **A flared skirt** that lacks less than 3 percentage points beyond its give may ride up and draw no warning. With a give of 2%, that's one that lacks less than 5%, measured against the body at the height where that part of the pattern hangs. A straight skirt that narrows steeply from its hips to its waist can ride up there too, and hide up to 2 points.
- **Spacing,** the constructor's last argument, is the side of a triangle, and is usually 2.5 cm. A knee-length flared skirt then has 2,600 points, and takes about 18 ms a frame at 60 frames a second, on one core. Half the spacing takes eight times as long. Mixing heavy and light fabrics is slower too. A coarse spacing makes tight cloth come out short: a hem that grips the knees is about 1 cm too high at 5 cm, and 4 cm at 10. It can also miss a part that lacks up to 3 points more than its give, so judge a close fit at the usual spacing.
- **At a coarse spacing, pins just under an edge can draw a false warning.** At 5 cm, pins that are 1 to 2 mm under a roomy waist's edge get it reported by up to 11%. Put them on the edge, or use the usual spacing.
- **Trousers need a gap between the legs,** of 5 mm at the usual spacing and 2 cm at a spacing of 5 cm. With less, they either go on properly or are `snagged`. Legs that are cut with no room to spare need a wider gap.

Cloth passes through itself, and a fabric has no grain. Use a garment from one thread at a time. hosts/cpp/wardrobe.hpp has more patterns, and a mannequin with poses.

## Level a hem
```cpp
// The pattern, the mannequin, the spacing and the height. This throws drape::Refused too.
drape::Leveled level = drape::level_hem(skirt, body, drape_usual_spacing, 0.6);
std::printf("the hem is %.3f to %.3f m up\n", level.lowest, level.highest);
std::printf("tight places: %zu\n", level.tight_places.size());
drape::Garment recut(level.pattern, body);  // It's an ordinary pattern.
```
With those lines at the end of `main`, it goes on to print:
```text
the hem is 0.600 to 0.601 m up
tight places: 1
```
- **The hem hangs within 1 cm of the height,** on the mannequin as it's given and at that spacing. Where folds are deep it may be out by 2.5 cm. A pattern that's already within 1 cm comes back exactly as it was.
- **To cut off a heap on the floor, ask for 1.5 cm.** A skirt whose whole hem lies on the floor is already level at 1 cm, however long it is.
- **Only the hem end of a piece changes.** Cloth that's too low is cut off, with any corners, edges and seams on it. Where it's too high, the sides carry straight on, so a tapered skirt gets narrower and may be tight. The new hem is a row of curved edges about 10 cm long, so **corners and seams are renumbered.** Pieces and pins aren't.
- **The line is smoothed over about 30 cm,** a piece at a time. So it doesn't follow narrow folds, but one that's as wide as a gore gives that gore a gentle curve. A spacing of 5 cm makes folds that wide in flared wool, where that can come to 6 cm, so level a full skirt at the usual spacing before you cut it.
- **It hangs the garment two to eight times.** A plain skirt usually takes two, and a full one six. A garment that's much longer once it's recut takes longer to hang each time.
- **It's refused,** with a reason that names any pin or piece, if:
  - the garment can't be made, the pattern names no hem, or the height isn't from 1 cm to 50 m
  - the cut would take off a pin or a whole piece, divide a piece (as by crossing a dart from the waist), or enter a piece where it has no hem
  - lengthening a piece would make its edges cross
  - the garment is snagged, or is still moving after 60 seconds, as given or as recut
  - no cut that was tried came within 2.5 cm. That's common for a full skirt that's stiff, or is cut shorter than about 30 cm, since its folds stand out. It's occasional for a longer one, and a height that's a few millimeters different may then succeed.
- **The reason can mislead if the hem runs up a side.** Such a piece may be refused as needing "three or more corners", though nothing is wrong with its corners. Name only its lower edges as the hem.

### Cut like pieces from one template
Each piece usually gets its own line, so four gores that were alike come back different. A last argument keeps them alike:
```cpp
bool keeps_alike = true;
drape::Leveled stacked = drape::level_hem(skirt, body, drape_usual_spacing, 0.6, keeps_alike);
```
- **Pieces are alike** if their outlines are exactly the same, corner for corner and with the same bows, and the same edges of each are in the hem. Their fabrics, placements and pins don't count. Mirror images aren't alike, and nor is a copy that's shifted on the table or begins at another corner.
- **They come back with exactly the same outline and hem edges.** Each set gets one line, which is the mean of those that its pieces would have, centered between the highest cloth and the lowest. If no two pieces with a hem are alike, the option makes no difference.
- **The hem may be a little less even,** so it needn't come within 1 cm. The flared wool skirt, leveled for 60 cm, is out by 2.1 cm where separate lines leave 1.9. It's still refused beyond 2.5 cm, as it is if like pieces hang more than 5 cm apart, and it's still hung at most eight times.
- **Seams still match,** so pieces that are sewn to the same edge of like pieces are all cut at the same place along it.

## How sure it is
**Proved,** of the calls that the viewer makes, whenever they return. Each rule is followed by the part of it that's only tested.
- **Pins hold.** Each pinned point of the shape is exactly where its capsule's pose takes the pin. No pin is dropped, though two on one spot may be merged if they agree to a millimeter.
  - Only tested: that the pinned point is the spot of cloth that you chose.
- **Cloth at rest lies still.** Nothing about the garment changes for as long as the pose is held, and any change of pose makes the state `moving`. Cloth only counts as at rest if it's within 0.1 mm of where it was when it went quiet.
  - Only tested: that it was quiet for half a second, and that cloth comes to rest at all.
- **Settled cloth is outside the body.** Cloth at rest is `settled` if no triangle of the shape is more than 1 mm inside a capsule, and the check for caught cloth finds none. Otherwise it's `snagged`. That holds because it's checked whenever the cloth is at rest.
  - Only tested: measuring a triangle's distance from a capsule, and that the check finds all caught cloth and no other. Also that garments don't snag, that they go on straight and stay above the floor, and that a settled one is shown at the size that it was cut.
- **A step that's refused changes nothing.** It's refused exactly when its time is out of range, its poses fail their check, or a pin would end up in the body or the floor. Otherwise each capsule gets the pose that was asked for it.
  - Only tested: which poses fail the check, and the path that the body takes to them.
- **The hem is the cloth that's shown.** Its points are points of the shape. If they're finite, its two heights are those of the lowest and the highest.
  - Only tested: that those points cover the edges that you named, and no others.
- **Tight places hold every triangle that's stretched past its fabric's give, and no other.** Each triangle's stretch is measured against the flat pattern, on one of two *eased* copies of the cloth, which have no weight but are still pinned. Each place has the stretch and the piece of its worst triangle, and the worst place is first. If no triangle is past its give, either in the shape that's shown or as the garment was put on, there's no warning.
  - Only tested: **that easing keeps the stretch of a bad cut and lets go of the rest, so that a garment that's too small is reported and a roomy one isn't.** Also that cloth which its weight has dragged is measured on the copy that starts as it was put on, and the rest on the one that starts as it's shown. Also the formula for one triangle's stretch, and a place's position, heights and capsule.
- **A leveled pattern hangs as you were told.** Put on the same mannequin at the same spacing, it's `settled` after 60 seconds, with exactly the hem heights and tight places that came with it. Those heights are within 2.5 cm of the one that you asked for. That holds because each cut is hung and checked on every call.
  - Only tested: **that the edges that the new pattern names as its hem are the whole of the new hem.** The heights only cover those edges. Also that a cut is found, that it comes within 1 cm, and which reason a refusal gives.
- **Leveling keeps every pin, the order of the pieces, and their fabrics and placements.** A piece that has no edge in the hem is unchanged. So is a pattern whose hem already settles within 1 cm of the height. At a height of 1 cm, that includes a skirt whose hem lies flat on the floor, however long it is.
  - Only tested: **that the outline above the hem is kept, that the seams are kept and still match, and that the hem is smooth.**
- **With `keeps_alike`, like pieces stay alike.** Any two pieces with a hem that were alike come back with exactly the same outline and hem edges.
  - Only tested: that their line suits them all, beyond the 2.5 cm above. Also that the option makes no difference where no two are alike.

**Only tested:** all of the physics, and with it whether a verdict is right. So are cutting, sewing and the refusal of a bad pattern. The fabrics are made up, and nothing has been compared with real cloth.

| Rule in NOTES.md | What the tests try |
|-|-|
| 1 to 3, and 6 | Skirts that settle, turn and kick stay wholly outside the body, keep their pins and have the hem that's shown. A strip droops as its bending length says. Finely traced outlines come to rest, and limbs go around with the body in a half turn |
| 4, too small | Skirts from 3% too small to half their size, and the limit for flared ones. Darts, trousers and a shirt that are too small in one place each. Drawn skirts on drawn bodies, with waists from 57 to 101 cm, against a tape measure. What their coarse spacing misses is tried again at the usual one. Elbows anywhere along a sleeve, and hems that are hitched up |
| 5, roomy | The same garments with room. Very heavy skirts, hems up to 3 m at any curl from 0 to 9, full sleeves, and trousers on legs from 5 mm to 6 cm apart. Skirts of 8 to 30 gores, with a pin on each seam. Drawn waistbands, roomy or too small, and drawn straps, under loads that drag them |
| 7, refusals | Each number out of range, and drawn patterns that nobody would mean |
| 8, holding | Pinned skirts, sleeves, trousers and shirts that are held up to 10 cm high or low |
| 9, other parts | A narrow hem, ankle or cuff draws no warning further up, and neither a sleeve nor a nod of the head makes a difference to a skirt. A narrow hem is judged alike in a lean of up to 10 degrees, in any direction |
| 4 and 5, slopes | Sleeves from roomy to 41% too small, at any slope |
| 10, caught | Trousers on legs that overlap, touch or are up to 2 cm apart, a skirt between the hips and a limb, and a skirt with a needle through it. Trousers that are only too small or only heavy stay settled |
| 5, arms | The viewer's skirts and a cape on hanging arms. Drawn skirts on straight and bent arms, against the same arms lowered by a pose. A skirt and a sleeve together |
| 11 and 12, leveling | The viewer's skirts, also under arms and on the floor, and trousers. Slits, steps, a veil, and each refusal. Drawn skirts with curved, gathered or open sides, and drawn scraps with any edges as their hem. All at a spacing of 5 cm or more, but for the viewer's own skirt |
| 13, like pieces | The viewer's skirts, and trousers. Like pieces of different fabrics, at different heights, with slits, or sewn to unlike ones. Drawn pairs of scraps that are sewn any way, and drawn stars with any edges as their hem. All at a spacing of 5 cm, or with no simulation |
| 14, the table | Skirts, panels that flare to one side, and trousers, up to 3 m from their origins. One skirt is leveled there. Drawn rings of pieces start out in the same place wherever they're drawn |
| 15, strides | Skirts and trousers on a leg that's lifted as the body walks or turns, against the lift alone and against frames. Drawn kicks and bows, with no cloth |
| 16, falling | A silk bib, with and without an apron. Drawn pieces that are stood on pins or on the floor, exactly upright or nearly so |

The shirt is tried on one body. It turns, and swings and lifts an arm. The drawn skirts use a spacing of 5 cm.

| Folder | What it has |
|-|-|
| drape.stet | The calls. trials.stet is the part of it that cuts and hangs until a hem is level |
| inputs/ | Patterns, fabrics and the reasons for a refusal |
| cutting/ | From a pattern to a sewn mesh of triangles |
| body/ | Capsules, poses and pins |
| cloth/ | The simulation |
| fitting/ | The shape, the hem, the tight places and whether cloth is caught |
| hemming/ | From a hanging garment to a chalk line, and from that to a recut pattern |
| tests/ | Tests of whole garments |
| hosts/cpp/ | The C++ wrapper, the viewer and, in tests/, the C++ tests. The scripts in test/ build and run them |
| slow/ | all_cpp_tests.sh, which also runs the C++ tests that are marked as slow. The gate leaves it out |
