# Notes

## Open questions about the spec
None.

## Rules that must always hold
1. Once my garment has settled, it lies still until I move the mannequin.
2. Settled cloth is outside the body.
3. A pin holds the spot of cloth that I chose at the place that I chose, and goes where that part of the mannequin goes.
4. If I cut a part too small for where I placed or pinned it, by more than its fabric gives, I'm told that it's tight, and where. That holds even if its weight has dragged it to the floor.
   - A sleeve is reported by about what it lacks, at any slope, until it lacks half.
   - At the usual spacing or finer, only two things may go unreported, since they ride up: a flared skirt that lacks less than 3 points more than its give, and a straight skirt's shaped top that lacks up to 2 points more.
   - A coarser spacing isn't refused, and there any part may lack up to 3 points more again and go unreported.
5. A garment that has room where I placed or pinned it, or is within its fabric's give there, settles and draws no warning. That holds however heavy it is, wherever its weight drags it, however few pins it hangs from and at whatever slope the limbs were given. It holds for a skirt with the mannequin's arms at its sides too. The figure is a peak, so there are three margins.
   - Near the give, wool that gives 2% may be reported once it lacks 1.1%, and jersey that gives 30% once it lacks 27.7%. The figure on an arm is about 0.7 points above what the sleeve lacks, up to 2 at a small elbow, and more for a knit.
   - A knit on one pin may be reported a point or so sooner than that.
   - A shaped waist may be reported once it lacks half of its give.
6. The hem's height is the height of the cloth that I'm shown.
7. A pattern or a pose that makes no sense is refused with a reason, and my garment stays as it was.
8. If my garment is pinned, holding its pieces up to 10 cm high or low changes nothing that I'd act on: not whether it's tight, nor the part of the body that's worst. That place's stretch stays within 2 points or a quarter of itself, whichever is more, and the hem within 1.5 cm. That doesn't cover a piece that's then held through the body, such as a cape through the shoulders, which may be snagged.
9. While the limbs that my garment touches stand as they were given, even if the whole body turns, or leans by up to 10 degrees in any direction, a part that's too small doesn't get a separate part reported as tight, if that part has room both around and in length. A pull from a leg that's lifted is still reported.
10. If my garment is caught on the body, I'm told so. It's never called settled. A pose that presses one limb into another isn't refused, and cloth that's trapped between them is `snagged`.
11. When I put a recut pattern on the mannequin that it was leveled on, at the same spacing, it settles with exactly the hem heights and tight places that I was told. No point of its hem is more than 2.5 cm from the height that I asked for.
12. Leveling only changes the hem end of a piece. Every pin is where it was, and seams that matched still match.
13. If I ask for like pieces to be kept alike, pieces that were alike come back with exactly the same outline and hem edges.
14. The same cloth, held and pinned in the same place, gets the same answer wherever I drew it on the table, give or take a fold.
15. A limb's move gets the same answer whether or not the whole body shifts across the floor or turns in that step, give or take how the cloth swung. In a brisk move, the swing may change a pull by a few points.
16. Cloth that's too limp to stand falls, however exactly I hold it. It may fall either way, but the same input always gets the same answer.

## Other rules

### What's refused
- Lengths go up to 50 m, a call covers at most an hour, and a pattern has at most about 200,000 points. The spacing is from 5 mm to 10 cm.
- A pin that's inside the body or under the floor is refused.
- A pin within 1 mm of an edge, a corner or another pin is taken to be on it. Two pins on one spot are refused unless they name the same capsule and place.

### Putting a garment on
- When a piece's curl is loosened, a line down it stays where it's held. That's through the middle of its top, or nearer to a seam that needs less loosening. A piece that closes on itself is only loosened to one turn, and the center seam of a pair of trousers doesn't loosen its legs.
- The pins along a garment's top are those within 5 cm of the topmost. A lower pin only has a say in its height if it's within 5 cm of agreeing with them. If there's just one pin at the top, which may be holding a corner down, the median of all its pins takes that one's place.
- If the pins that have a say disagree about a piece's height, it starts at their median, or the lower of the middle two. If getting there would take it through a limb, it stops where it touches that limb.
- A close-fitting part is smoothed along its length, and is pulled down from its pins where it's within about 35 degrees of upright. Cloth that's above all of its pins isn't pulled, and a roomy part that's sewn to nothing close-fitting is left alone.
- A piece that's within 1 mm of flat and upright once it's on gets a slight push toward its right side.

### Wearing it
- Cloth that has used three quarters of its give grips the body, whatever its friction, so a tight skirt stays where it was put on.
- Cloth floats about a millimeter off the body, and more beside a pin or at a coarse spacing. That gap doesn't count toward tightness.
- In a step, the body as a whole goes as one of its capsules does: the one that leaves the least bulk to be moved by the limbs, with a preference for one that stays upright. Each other capsule takes a steady, shortest way on that.
- A move that would take a capsule faster than 5 m/s is given longer than was asked.
- Cloth is caught where it lies in a gap that's too narrow for its triangles, or has a capsule through it, and a side there is shown more than 15% longer than it was cut. That also has to be more than three times the stretch that the fit check finds there, so cloth that's only too small isn't caught.
- A garment that's about a fifth of the size that it needs, or a skirt that's three tenths, can't be kept wholly outside the body. It's `snagged`, and is still reported as tight.

### Leveling its hem
- If no cut comes within 1 cm, I get the one that came nearest. That may be my own pattern, if its hem has no corner sharper than 15 degrees.
- A piece whose whole outline is hem, such as a veil, is leveled all the way around.
- A sash or a lining with no hem that only hangs below the height is left alone.
- A straight edge is lengthened by moving its corner. A curved one keeps its curve, and a new straight edge carries on from it, as one does from each edge that it's sewn to. Those get a new seam, after the pattern's own. An edge that's sewn to one that isn't lengthened also gets a new edge, which is left unsewn.
- A new hem that would pass within 2 mm of a corner, along a side, meets that corner.
- A slit or a dart that's wholly below the cut goes, and the hem then runs across where it was. So does a step in the hem, which is one unsewn edge that goes up from one hem edge to the next.
- A seam goes with the old hem if both of its edges do. If one would stay, the call is refused.
- If a cut would take off a pin and also spoil a piece, the reason names the pin. A piece that would be taken off is named before one that would be entered.
- Of pieces that are kept alike, if one would lose a slit, a dart or a step, they all do. If one would get a new edge to lengthen a side, they all do, and so do the edges that are sewn to it.
