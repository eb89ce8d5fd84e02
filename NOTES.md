# Notes

## Open questions about the spec
- Should a straight skirt's shaped top have a flared skirt's margin in rule 4? Where it narrows steeply from the hips to the waist, it rides up as a flared one does, at the usual spacing and finer too. On a waist of 82 cm and hips of 123, a silk one that lacks 9.6% above the hips and gives 8.6% draws no warning. Those that were tried were all reported once they lacked 2 points more than their give. Rule 4 doesn't allow for that today. Reporting it would mean judging cloth where it was drawn to be, and not where it hangs. To see it, take `may_ride_up` out of tests/tape.tests, and give `expect_tape_to_agree` the `coarse_allowance`, `Build { waist: 13, hips_beyond: 4, spread: 4, drop: 18, legs_within: 1 }` and `Cut { waist: 97, hip: 100, hem: 100, length: 45, give: 3, is_wool: false, curl: 0 }`.

## Rules that must always hold
1. Once my garment has settled, it lies still until I move the mannequin.
2. Settled cloth is outside the body.
3. A pin holds the spot of cloth that I chose at the place that I chose, and goes where that part of the mannequin goes.
4. If I cut a garment too small, by more than its fabric gives, I'm told that it's tight, and where. At the usual spacing or finer, only a flared skirt that lacks less than 3 points more than that may go unreported, since it rides up. A coarser spacing isn't refused, and there any part may lack up to 3 points more again and go unreported.
5. A roomy garment draws no warning, however heavy it is and however few pins it hangs from.
6. The hem's height is the height of the cloth that I'm shown.
7. A pattern or a pose that makes no sense is refused with a reason, and my garment stays as it was.
8. If my garment is pinned, holding its pieces up to 10 cm high or low changes nothing that I'd act on: not whether it's tight, nor the part of the body that's worst. That place's stretch stays within 2 points or a quarter of itself, whichever is more, and the hem within 1.5 cm.
9. While the limbs that my garment touches stand as they were given, even if the whole body turns, or leans by up to 10 degrees in any direction, a part that's too small doesn't get a separate part reported as tight, if that part has room both around and in length. A pull from a leg that's lifted is still reported.
10. A garment that has room, or is within its fabric's give, settles outside the body and draws no warning, at whatever slope the limbs were given. There are two margins, because the figure is a peak. Near the give, wool that gives 2% may be reported once it lacks 1.1%, and jersey that gives 30% once it lacks 27.7%. The figure on an arm is about 0.7 points above what the sleeve lacks, up to 2 at a small elbow, and more for a knit. A shaped waist may be reported once it lacks half of its give.
11. A sleeve that's too small is reported by about what it lacks, at any slope, until it lacks half.
12. If my garment is caught on the body, I'm told so. It's never called settled. A pose that presses one limb into another isn't refused, and cloth that's trapped between them is `snagged`.
13. A skirt that has room goes on and draws no warning, with the mannequin's arms at its sides.

## Other rules
- Cloth is at rest once none of it has moved 0.1 mm in half a second. Any change of pose wakes it.
- Cloth that has used three quarters of its give grips the body, whatever its friction, so a tight skirt stays where it was put on.
- Pieces that are rolled past the edges that they're sewn to have their curl loosened until those edges face the same way. A piece that closes on itself is only loosened to one turn.
- A seam closes around each limb whose middle its pieces are held across, and stops short of the next one. So an inseam closes between the legs, and a side seam under the arm.
- A limb that comes down past the top of a garment, and doesn't touch the part that the garment is worn on from there down, stays outside the garment. If the cloth is held across it, it's held out while the garment is put on, and is then lowered. So a skirt goes under the arms, and a cape, whose top is higher than they are, goes over them. Parts that aren't sewn together are each taken by themselves.
- A garment hangs from the pins along its top, which are those within 5 cm of the topmost. A lower pin that's more than 5 cm out of line with them, such as one that hitches up the hem, has no say in the height that it's put on at. If there's just one pin at the top, which may be holding a corner down, the median of all its pins takes that one's place.
- If a piece's other pins disagree about its height, it starts at their median, or the lower of the middle two. If getting there would take it through a limb, it stops where it touches that limb.
- A close-fitting part is smoothed along its length as it's put on, and is pulled down from its pins where it's within about 35 degrees of upright. Cloth that's above all of its pins isn't pulled, and a roomy part that's sewn to nothing close-fitting is left alone.
- Cloth is caught, and so `snagged`, where it lies in a gap that's too narrow for its triangles, or has a capsule through it, and a side there is shown more than 15% longer than it was cut. That also has to be more than three times the stretch that the fit check finds there, so cloth that's only too small isn't caught.
- A pin inside the body is refused, and so is a pose that would bury one.
- Cloth lies on the floor, and a pin under the floor is refused.
- Cloth floats about a millimeter off the body, and more beside a pin or at a coarse spacing. That gap doesn't count toward tightness.
- A move that would take a capsule faster than 5 m/s is given longer than was asked.
- A pin within 1 mm of an edge, a corner or another pin is taken to be on it. Two pins on one spot are refused unless they name the same capsule and place.
- A garment that's about a fifth of the size that it needs, or a skirt that's three tenths, can't be kept wholly outside the body. It's `snagged`, and is still reported as tight.
- Lengths go up to 50 m, a call covers at most an hour, and a pattern has at most about 200,000 points. The spacing is from 5 mm to 10 cm.
