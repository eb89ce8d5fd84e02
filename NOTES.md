# Notes

## Open questions about the spec
- The spec doesn't say how a flat piece finds its side of the body. Here the viewer gives each piece a rough placement, as a dresser would hold it up, and the seams and pins pull it the rest of the way.
- It doesn't say how tight is too tight. Here each fabric has a `give`, and cloth is tight where the body or the pins stretch it further than that. Stretch that's only from the cloth's weight or its swinging doesn't count.
- "Pins hold" and "stays outside the body" can't both be kept for a pin that's inside the body. Such a pin is refused, and so is a pose that would bury one.

## Rules that must always hold
1. Once my garment has settled, it lies still until I move the mannequin.
2. Settled cloth is outside the body.
3. A pin holds the spot of cloth that I chose at the place that I chose, and goes where that part of the mannequin goes.
4. If I cut a garment too small, by a little or by a lot, I'm told that it's tight, and where.
5. A roomy garment draws no warning, however heavy it is and however few pins it hangs from.
6. The hem's height is the height of the cloth that I'm shown.
7. A pattern or a pose that makes no sense is refused with a reason, and my garment stays as it was.
