# Notes

## Open questions
- **Is an outline that touches itself, without crossing, a room?** The spec only rejects edges that cross. An outline that touches itself or doubles back is rejected too, since it's most often a slip, and it can hide a crossing at a corner. Measure a room with an island as two rooms.
- **How is a room's price rounded?** The spec doesn't say. It's the exact area times the rate, rounded once to the nearest cent, with half a cent going up.

## Rules that must always hold
1. A room's area is exactly what the shoelace formula gives for its corners.
2. Walking a room clockwise or counter-clockwise gives the same area.
3. An outline that crosses itself is never priced, and the rejection names two edges that really do cross.
4. A quote's total is the sum of its printed room lines, to the cent.
5. A quote that a customer was given never changes, even when the rates do.
6. An estimator sees only their own jobs. Only office staff see everyone's.
