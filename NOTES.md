# Notes

## Open questions about the spec
- The spec doesn't say how a flat piece finds its side of the body. Here the viewer gives each piece a rough placement, as a dresser would hold it up, and the seams and pins pull it the rest of the way.
- It doesn't say how tight is too tight. Here each fabric has a `give`, and cloth is tight where the body or the pins stretch it further than that. Stretch that's only from the cloth's weight or its swinging doesn't count.
- A flared skirt that lacks only a percent or two more than its give may ride up a little and draw no warning. Should that be reported? Worse cuts are held in place, and are.
- "Pins hold" and "stays outside the body" can't both be kept for a pin that's inside the body. Such a pin is refused, and so is a pose that would bury one.

## Rules that must always hold
1. Once my garment has settled, it lies still until I move the mannequin.
2. Settled cloth is outside the body.
3. A pin holds the spot of cloth that I chose at the place that I chose, and goes where that part of the mannequin goes.
4. If I cut a garment too small, by more than its fabric gives, I'm told that it's tight, and where.
5. A roomy garment draws no warning, however heavy it is and however few pins it hangs from.
6. The hem's height is the height of the cloth that I'm shown.
7. A pattern or a pose that makes no sense is refused with a reason, and my garment stays as it was.

## Other rules
- Cloth is at rest once none of it has moved 0.1 mm in half a second. Any change of pose wakes it.
- Cloth that has used three quarters of its give grips the body, whatever its friction, so a tight skirt stays where it was put on.
- Cloth lies on the floor, and a pin under the floor is refused.
- Cloth floats about a millimeter off the body, and more beside a pin or at a coarse spacing. That gap doesn't count toward tightness.
- A move that would take a capsule faster than 5 m/s is given longer than was asked.
- A pin within 1 mm of an edge, a corner or another pin is taken to be on it. Two pins on one spot are refused unless they name the same capsule and place.
- A garment that's about a fifth of the size that it needs can't be kept wholly outside the body. It's `snagged`, and is still reported as tight.
- Lengths go up to 50 m, a call covers at most an hour, and a pattern has at most about 200,000 points. The spacing is from 5 mm to 10 cm.
