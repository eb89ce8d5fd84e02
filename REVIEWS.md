# Reviews
Bugs 1, 3, 4 and 5 have been fixed. Bugs 2 and 6 stay, and README.md gives them as limits. The owner's answers to the three questions are in NOTES.md.

## 2027-01-07, at 72288eb
Two bugs were found. The names below are from hosts/cpp/wardrobe.hpp, and the spacing is the usual one unless another is given.

**Tried,** from C++, with nothing wrong found:
- Hanging: skirts of 4 to 24 gores, gathers up to 5 to 1, belts, knit waistbands, 1 to 144 pins, and fabrics at the ends of their ranges. Hoops, a bustle, capes and trousers. A mannequin that's moved, turned or shrunk.
- Moving: kicks, turns and shifts, both sudden and slow, and jumps, sitting and lifting a sleeved arm.
- Leveling, with like pieces kept alike and not: reversed and renumbered outlines, repeated seams, linings, tiers, godets, trains, scallops, a wrap, and heights from 1 cm to the waist. About 480 drawn scraps caused no panic and unmatched no seam.

### Bug 1: a roomy skirt is twisted or snagged if its pieces are drawn from an edge, and not from the middle
**Input.** Take `straight_skirt(wool, 0.73, 1.1, 1.9)` on `mannequin`, with the curl below. Then draw it from its left edge, so that no x is negative, and hold the cloth exactly where it was:
```cpp
for (auto &pin : skirt.pins) pin.at.x += 0.475;
for (auto &piece : skirt.pieces) {
  for (auto &corner : piece.outline) corner.at.x += 0.475;
  auto &held = piece.placement;
  double angle = -0.475 * held.curl;
  Point facing = cross(held.across, held.up);
  held.at = held.at + (held.across * sin(angle) + facing * (cos(angle) - 1)) * (1 / held.curl);
  held.across = held.across * cos(angle) - facing * sin(angle);
}
```
**The right answer** is the one that it gets when it's drawn from the middle, give or take a fold. It's the same cloth, with the same pins, and every corner is held in the same place. README.md says that a curl that's too tight is loosened, and nothing says where a piece's origin has to be. Rule 10 says that a garment with room settles and draws no warning.

| Curl | Drawn from the middle | Drawn from the edge |
|-|-|-|
| 6.25 | settled, hem 46.5 to 52.4 cm | **settled with no warning, but twisted at the waist,** hem 46.7 to 56.6 cm |
| 8 | settled, hem 46.5 to 52.4 cm | **snagged,** and tight by 354% at the waist |

The twist gets into a recut pattern, also with no warning. At a curl of 5 or 6.25, `level_hem` for 0.60 m says that the hem is within 7 mm. Those pieces, drawn from the middle again so that they go on straight, hang as low as 56.6 cm. At a curl of 8, it refuses the skirt as snagged, though it levels the one that's drawn from the middle.

It's worse for pieces that are laid out across the table. With a hem of 1.3 m and a curl of 6.25, a shift of 1 m is snagged. So are trousers with a curl of 12 and a shift of 0.6 m.

### Bug 2 (minor): leveling says that a sound piece has too few corners
**Input.** One wool piece with corners (-0.1, 0), (-0.2, -0.2), (0, -0.4), (0.2, -0.2) and (0.1, 0), held flat and upright at (0, 1.05, 0.2). Its first and last corners are pinned to `waist`, where they're held. Its hem is the edge from corner 0 to 1. Level it on `mannequin` for 0.75 m, at a spacing of 5 cm.

**The right answer** is a recut pattern, or one of the reasons that README.md lists for `level_hem`. The piece has five good corners, and goes on and settles.

**It's refused with** "piece 0 needs three or more corners, from 1 mm apart to 50 m from its origin", which sends the designer looking for a fault that isn't there. Ten of the drawn scraps got the same. Each had a hem that runs up a side.

### For the owner to decide
README.md allows both of these, but either could waste cloth.
- **Should a skirt that's heaped on the floor count as level at 1 cm?** A silk skirt of four gores, 1.25 m long and 1.6 m around the hem, is about 20 cm too long. Leveled for 1 cm, it comes back uncut, since a hem that lies on the floor is within 1 cm of that. Leveled for 1.1 cm, it's cut to 1.045 m.
- **Should a copy that's shifted on the table count as alike?** With one gore of `flared_skirt(silk)` moved by a nanometer, and leveled for 0.60 m at 5 cm with `keeps_alike`, that gore comes back with a different outline. Nothing in the answer says that it was left out. Gores that are laid out side by side are shifted copies too.

## 2027-01-07, a second review, at 40db27b
Four more bugs were found. The code is the same as above, so those two still stand, and these are numbered after them. Everything is on `mannequin`, at the usual spacing unless another is given.

**Tried,** from C++, with nothing wrong found:
- Hanging: outlines traced every 2 to 10 mm, pieces held inside out, tight mini skirts and tube tops, skirts that start a meter under the floor, and flared skirts held 10 cm high or low. Spacings from 1.25 to 10 cm. In 400 drawn patterns with pins on or beside a gathered seam, each pin held its own spot.
- Mannequins: one made of balls, one with its capsules reversed or given twice, and one on a stand.
- Moving: a skirt and trousers that are tipped level and upside down, tight skirts after repeated kicks, and a shirt whose arms are lowered in a turn.
- Leveling: traced outlines, a skirt with no pins, a heavy knit, a shirt, and a skirt that's heaped on a plinth.

### Bug 3: one step that lifts a leg and also moves the body gives the wrong verdict and hem
**Input.** Lift a leg and walk `z` meters, in one call:
```cpp
Garment garment(straight_skirt(wool, 0.73, 1.06, 1.06), mannequin);
garment.settle();
auto poses = pose(0, 1.0);
for (auto &each : poses) each.at.z += z;
garment.step(poses, 3);
garment.settle();
```
**The right answer** is that of the first row. It's the same pose, somewhere else in the room. The same move gets that answer when it's made in 180 frames, or as a walk and then a lift, a meter either way. Rule 9 says that a pull from a lifted leg is reported. README.md says that limbs go around with the body in one step, and sets no limit on a step.

**What it did.** Each of these is `settled`.

| z | Hem | Worst tight place |
|-|-|-|
| 0 | 52.8 to 70.7 cm | 7.6% on the lifted thigh |
| 0.3 | 52.7 to 73.0 cm | **none** |
| 1 | 52.7 to 74.0 cm | **none** |
| -1 | 53.4 to **59.2 cm** | **18.9% at the waist** |

Giving the step 20 seconds changes nothing. A turn does it too: one step to `pose(-3, 1.0)` draws no warning, and in 60 steps it's tight by 7.6%. It also goes the other way. The tests' wool trousers, with a hip of 1.2 and an ankle of 0.54, draw no warning at `pose(0, 0.6)`. With a `z` of -1 they're tight by 23%, and with -2 by 45%.

### Bug 4: a roomy skirt is reported as tight because of its weight
**Input.** `gathered_skirt(wool)`, with `pins.clear()`. Its waistband is 72 cm, on a waist of 69.

**The right answer** is no warning, as it gets with its eight pins. Rule 5 says that a roomy garment draws none, however heavy it is and however few pins it hangs from. README.md says that stretch from the cloth's own weight is left out.

**What it did.** It settles on the hips, and its waistband is tight in three places, by up to 2.6%. In silk that's 2.5%. A knit that carries heavier cloth is much worse:

| `gathered_skirt(wool)`, with piece 0 in `jersey` | Worst tight place |
|-|-|
| no pins | **38% at the hips** |
| only pin 0 | **37% at the waist** |
| either of those, with piece 1 in `silk` | none |

`level_hem` for 0.20 m passes the warning on, for both skirts that have no pins. It needn't involve the body at all. A wool tube, 1.2 m around and 0.6 m long, that hangs clear of it from two jersey straps of 1 by 25 cm, is tight by 73% in the straps.

### Bug 5 (minor): silk that's held exactly upright above its pins stays standing
**Input.** An apron's bib, pinned only at its foot:
```cpp
Pattern bib;
bib.pieces = {{{{{-0.1, 0}, 0}, {{0.1, 0}, 0}, {{0.1, 0.25}, 0}, {{-0.1, 0.25}, 0}}, silk,
               {{0, 1.05, 0.14}, {1, 0, 0}, {0, 1, 0}, 0}}};
bib.pins = {{0, {-0.1, 0}, waist, {-0.1, 1.05, 0.14}}, {0, {0.1, 0}, waist, {0.1, 1.05, 0.14}}};
bib.hem = {{0, 2, 3}};
```
**The right answer** is that it flops over, since 25 cm of silk can't stand on its edge. With an `up` of (0, 1, 0.001) it does, and its free edge ends up 81 to 88 cm high.

**What it did.** It's `settled`, standing in the air and touching nothing, with that edge 127.8 cm high. So the designer would think that it needs no strap.

### Bug 6 (minor): at a spacing of 5 cm, pins just under an edge get a roomy waist reported
**Input.** `straight_skirt(wool, 0.73, 1.06, 1.06)`, with each pin's `at.y` lowered by 2 mm, at a spacing of 5 cm.

**The right answer** is no warning, as it gets with the pins on the edge, 3 mm under it, or at the usual spacing. Rule 5 has no exception for a coarse spacing, and README.md only says that one can miss a tight part.

**What it did.** It's tight in four places, by up to 5.6% at the waist. At 1.2 mm that's 10.9%.

### For the owner to decide
- **Should rule 8 cover a cape that's held low?** The cape in hosts/cpp/tests.cpp goes on when it's held 5 cm low or 10 cm high. Held 10 cm low it's `snagged`, and tight by 281%. README.md allows that, since it's then held through the shoulders, but rule 8 gives 10 cm either way with no exception.
