# Reviews

## 2027-01-07, at 72288eb
Two bugs were found. The names below are from hosts/cpp/wardrobe.hpp, and the spacing is the usual one unless another is given.

**Tried,** from C++, with nothing wrong found:
- Hanging: skirts of 4 to 24 gores, gathers up to 5 to 1, belts, knit waistbands, 1 to 144 pins, and fabrics at the ends of their ranges. Hoops, a bustle, capes and trousers. A mannequin that's moved, turned or shrunk.
- Moving: kicks, turns and shifts, both sudden and slow, and jumps, sitting and lifting a sleeved arm.
- Leveling, with like pieces kept alike and not: reversed and renumbered outlines, repeated seams, linings, tiers, godets, trains, scallops, a wrap, and heights from 1 cm to the waist. About 480 drawn scraps caused no panic and unmatched no seam.

### Bug 1: a roomy skirt is twisted or snagged if its pieces are drawn from an edge, and not from the middle
**Input.** Take `straight_skirt(wool, 0.73, 1.1, 1.9)` on `mannequin`, with the curl below. Then draw it from its left edge, so that no x is negative, and hold the cloth exactly where it was:
```cpp
for (auto &pin : skirt.pins) pin.at.x += 0.475;
for (auto &piece : skirt.pieces) {
  for (auto &corner : piece.outline) corner.at.x += 0.475;
  auto &held = piece.placement;
  double angle = -0.475 * held.curl;
  Point facing = cross(held.across, held.up);
  held.at = held.at + (held.across * sin(angle) + facing * (cos(angle) - 1)) * (1 / held.curl);
  held.across = held.across * cos(angle) - facing * sin(angle);
}
```
**The right answer** is the one that it gets when it's drawn from the middle, give or take a fold. It's the same cloth, with the same pins, and every corner is held in the same place. README.md says that a curl that's too tight is loosened, and nothing says where a piece's origin has to be. Rule 10 says that a garment with room settles and draws no warning.

| Curl | Drawn from the middle | Drawn from the edge |
|-|-|-|
| 6.25 | settled, hem 46.5 to 52.4 cm | **settled with no warning, but twisted at the waist,** hem 46.7 to 56.6 cm |
| 8 | settled, hem 46.5 to 52.4 cm | **snagged,** and tight by 354% at the waist |

The twist gets into a recut pattern, also with no warning. At a curl of 5 or 6.25, `level_hem` for 0.60 m says that the hem is within 7 mm. Those pieces, drawn from the middle again so that they go on straight, hang as low as 56.6 cm. At a curl of 8, it refuses the skirt as snagged, though it levels the one that's drawn from the middle.

It's worse for pieces that are laid out across the table. With a hem of 1.3 m and a curl of 6.25, a shift of 1 m is snagged. So are trousers with a curl of 12 and a shift of 0.6 m.

### Bug 2 (minor): leveling says that a sound piece has too few corners
**Input.** One wool piece with corners (-0.1, 0), (-0.2, -0.2), (0, -0.4), (0.2, -0.2) and (0.1, 0), held flat and upright at (0, 1.05, 0.2). Its first and last corners are pinned to `waist`, where they're held. Its hem is the edge from corner 0 to 1. Level it on `mannequin` for 0.75 m, at a spacing of 5 cm.

**The right answer** is a recut pattern, or one of the reasons that README.md lists for `level_hem`. The piece has five good corners, and goes on and settles.

**It's refused with** "piece 0 needs three or more corners, from 1 mm apart to 50 m from its origin", which sends the designer looking for a fault that isn't there. Ten of the drawn scraps got the same. Each had a hem that runs up a side.

### For the owner to decide
README.md allows both of these, but either could waste cloth.
- **Should a skirt that's heaped on the floor count as level at 1 cm?** A silk skirt of four gores, 1.25 m long and 1.6 m around the hem, is about 20 cm too long. Leveled for 1 cm, it comes back uncut, since a hem that lies on the floor is within 1 cm of that. Leveled for 1.1 cm, it's cut to 1.045 m.
- **Should a copy that's shifted on the table count as alike?** With one gore of `flared_skirt(silk)` moved by a nanometer, and leveled for 0.60 m at 5 cm with `keeps_alike`, that gore comes back with a different outline. Nothing in the answer says that it was left out. Gores that are laid out side by side are shifted copies too.
