# Notes

## Open questions about the spec
- **How level is "level"?** Taken as: the label's blocks, counted at quiet moments, don't keep
  setting new highs. A label that did grow and then levels off stays a suspect for a short while,
  since a pause in a slow leak looks the same at first.
- **Is a label that has never freed a block leaking, or filling a cache?** Nothing can tell. It's
  taken as leaking, since missing a total leak is the worse mistake.

## Rules that must always hold
1. My bytes are mine: no two live blocks overlap, and the heap never writes inside one.
2. The live count and bytes of each label are exact, whatever I call, even with a bad handle.
3. A block that I declared permanent is never a suspect.
4. A label whose population stays level is never a suspect.
5. A label that keeps leaking is flagged, and the warning gives the true counts behind it.
6. Inspection never frees or moves anything, and each of its steps is small.
7. Tracking adds only a few bytes to a block, and the heap takes no more memory once it's made.
