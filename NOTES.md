# Notes

## Open questions
- **May an estimator tell how many quotes the others make?** Quotes are numbered across the firm, so the gaps in an estimator's own numbers count everyone else's. They learn nothing else about them. Hiding that would take random numbers, or a series for each estimator.
- **Is an outline that touches itself, without crossing, a room?** The spec only rejects edges that cross. An outline that touches itself or doubles back is rejected too, since it's most often a slip, and it can hide a crossing at a corner. Measure a room with an island as two rooms.
- **How is a room's price rounded?** The spec doesn't say. It's the exact area times the rate, rounded once to the nearest cent, with half a cent going up.
- **Who sets rates and adds accounts?** The spec doesn't say. Office staff do, through the API, as there are no pages for it. They choose a person's first password and can reset it, so they could sign in as an estimator.
- **Can a quote be changed or deleted?** The spec doesn't say, so it can't, even in SQL. To revise one, copy it to a new quote. Erasing a customer's details would take a migration.
- **Should a reprint have the firm's old name?** The name isn't saved with a quote, so an old one is reprinted under today's `FIRM_NAME`. That's the one exception to rule 5. Saving it with each quote would only cover those made afterward.
- **Should an account have a limit on how much it saves?** The spec gives none, so there's none. The largest job is about 1 MB of text, takes under a second to save, and can't be deleted.

## Rules that must always hold
1. A room's area is exactly what the shoelace formula gives for its corners.
2. Walking a room clockwise or counter-clockwise gives the same area.
3. An outline that crosses itself is never priced, and the rejection names two edges that really do cross.
4. A quote's total is the sum of its printed room lines, to the cent.
5. A quote that a customer was given never changes, even when the rates do. It's never deleted, and never gains or loses a line.
6. An estimator sees only their own jobs. Only office staff see everyone's.
7. Each room is priced from the corners that were sent, at the rate that was picked. A job with a rejected room saves nothing.

## Other rules
- An outline is also rejected if it has under 3 corners, the same corner twice in a row, or no area. The first corner may be listed again at the end.
- Edge 1 runs from the first corner to the second. If several pairs of edges cross, the first pair is named. Edges that meet at a corner of the outline are said to touch.
- If several rooms are rejected, the API names the first, and the form marks them all. A flaw in a room's outline is named ahead of an unknown rate.
- A job has 1 to 200 rooms, and a room up to 200 corners, each within 100,000 inches of 0 both ways. A rate is 0 to 100,000 whole cents per square foot. A name or an address is one line of up to 200 characters. The form drops spaces at its ends, and the API keeps them.
- A closet is priced as part of a room's outline, or as a room of its own. Each room has its own coordinates, so rooms aren't checked for overlap.
- A quote uses the rates as they are when the request to save it is read, even if the form showed others at its last check. There's no tax and no minimum charge.
- Square feet are printed to two places, beside the exact square inches that the price comes from. In a sketch, x runs right and y runs up.
- A wall's length is printed to the nearest inch, with ≈ if it was rounded. A wall that's drawn too short for its length to fit has none.
- Saving the same form again within a minute opens the first quote, and doesn't make another.
- A search ignores case in a customer's name, and spaces around the whole name. A space at the end of part of one counts, so `starts_with "jo "` doesn't find Joan. It lists the newest first, 100 to a page.
- A search takes an amount as it's printed, such as `$1,200.00`. Without the dollar sign, a comma separates a list's values. A search that has both a dollar sign and `total_cents` is refused.
- Two rates can't have names that differ only in case, as the database's locale defines it. They can differ by just a space.
- Office staff can make quotes too. They can add people up to their own rank, and disable or reset only those below it. A disabled estimator's quotes stay.
