# Notes

## Open questions
None.

## Rules that must always hold
1. A room's area is exactly what the shoelace formula gives for its corners.
2. Walking a room clockwise or counter-clockwise gives the same area.
3. An outline that crosses itself is never priced, and the rejection names two edges that really do cross.
4. A quote's total is the sum of its printed room lines, to the cent.
5. A quote that a customer was given never changes, even when the rates do. It's never deleted, and never gains or loses a line. That covers its details, rooms and amounts. A reprint carries today's `FIRM_NAME`, and has today's way of drawing a sketch and wording the footnote.
6. An estimator sees only their own jobs. Only office staff see everyone's. Quotes are numbered across the firm, so the gaps in an estimator's own numbers count the others' quotes, but tell nothing else about them.
7. Each room is priced from the corners or the measurement that was sent, at the rate that was picked. A job with a rejected room saves nothing.
8. A measured room has exactly the walls that were typed, in order. None is stretched, dropped or added, and a walk that doesn't return to its start is never priced.
9. A measured room has the same area and price as its corners would have.
10. The customer saves the stated percentage of the job's full price, to the nearest cent.
11. No room costs more than its full price, or less than nothing.
12. The form never saves a quote at a rate that it didn't show.

## Other rules
- An outline is also rejected if it has under 3 corners, the same corner twice in a row, or no area. The first corner may be listed again at the end.
- An outline that touches itself or doubles back is rejected, like one that crosses. A room with an island is measured as two rooms.
- A room's full price is its exact area times the rate, rounded once to the nearest cent, with half a cent going up. A job's full price is the sum of its rooms'.
- Edge 1 runs from the first corner to the second. If several pairs of edges cross, the first pair is named. Edges that meet at a corner of the outline are said to touch.
- If several rooms are rejected, the API names the first, and the form marks them all. A fault in a room's measurement or outline is named ahead of an unknown rate.
- A job has 1 to 200 rooms, and a room up to 200 corners, each within 100,000 inches of 0 both ways. A rate is 0 to 100,000 whole cents per square foot. A name or an address is one line of up to 200 characters. The form drops spaces at its ends, and the API keeps them.
- An account has no limit on how much it saves.
- A quote can't be changed or deleted, even in SQL. To revise one, copy it to a new quote. Erasing a customer's details would take a migration.
- A closet is priced as part of a room's outline, or as a room of its own. Each room has its own coordinates, so rooms aren't checked for overlap.
- A quote uses the rates as they are when the request to save it is read. There's no tax and no minimum charge.
- If a room's service no longer costs what the form listed, Save saves nothing. The form comes back as it was typed, with the new prices, and names each such service with its old and new rate, even if something else needs mending too. A form that doesn't say what it listed, such as one from an older build, comes back with just the new rate. Check shows the current prices, and names no change.
- Square feet are printed to two places, beside the exact square inches that the price comes from. In a sketch, x runs right and y runs up.
- A wall's length is printed to the nearest inch, with ≈ if it was rounded. A wall that's drawn too short for its length to fit has none.
- In a sketch, a length is beside its own wall, with no other wall between them, through it or nearer to it, and clear of the other lengths. It goes at the wall's middle, or else toward an end, and outside the room, or else inside. If it fits in none of those places, it's left out.
- Saving the same form again within a minute opens the first quote, and doesn't make another. If one of its rates has changed in between, the form comes back instead. A room that's measured in other words makes it a different form, even if its corners are the same. So does another discount, but not the same one typed another way.
- A search has one rule for `customer`, `address` and `estimator`, in every comparison and in sorting. It ignores case and accents, `ı` and `İ` count as `i`, and `'`, `’` and `‘` are the same. So are `ß` and `ss`, and `ø` and `o`. A run of spaces counts as one, and spaces around a whole value are ignored. A space at the end of part of one counts, so `starts_with "jo "` doesn't find Joan. Each value is shown as it was typed.
- That rule covers quotes from older builds from when the server next starts. So one that an older build saves while this one is running is listed, but until then its accents and marks may hide it from a search.
- A search lists the newest first, 100 to a page.
- A search takes an amount as it's printed, such as `$1,200.00`. Without the dollar sign, a comma separates a list's values. A search that has both a dollar sign and `total_cents` is refused.
- Two rates can't have names that differ only in case, as the database's locale defines it. They can differ by just a space.
- Office staff set rates and add accounts, through the API. They choose a person's first password and can reset it, so they could sign in as an estimator.
- Office staff can make quotes too. They can add people up to their own rank, and disable or reset only those below it. A disabled person's quotes stay.
- The admin whom `ADMIN_NAME` names when the server starts, in any case, can also disable, enable and reset any other admin, but not themselves. If it's unset, or names nobody or someone who isn't an admin, nobody can until the next start.

### Measured rooms
- A room is given by its corners, a size or a walk, and one job may mix them. In the API it has `corners` or `measured`, and both or neither gets 400. A null counts as left out.
- A length is whole feet, inches or both, and is more than zero. After feet, the inches are 0 to 11 and need no mark. Any other number needs its unit: `'`, `ft`, `’` or `′` for feet, and `"`, `in`, `”` or `″` for inches. Case doesn't matter, and spaces between the parts are optional.
- A size is two lengths with `x` or `×` between them, across and then up.
- A walk starts at 0,0. A wall is `right`, `left`, `up` or `down`, or its first letter, and a length. A slanted wall is one move across and one up or down, joined by `+`. Each wall is one edge, even in line with the one before.
- Walls are parted by any run of commas, spaces and line breaks, which may also begin or end a walk. `R2'U2'` is refused, since it could be two walls or a slanted one. A wall can't go on past a comma or a line break.
- A walk's last word may be `close`, which is a straight wall back to the start, or nothing if it's already there.
- Text that can't be read, text of over 4,000 characters and a corner beyond the limit are `bad_measurement`, which quotes the first length or wall at fault and says what was expected. Text that's too long is refused unread, and only its start is quoted. A line break counts as one character, even as the CR LF that a browser sends.
- Next, a walk that doesn't end where it began is `not_closed`, with the gap in feet and inches. The form draws it with the gap marked.
- Last, the corners have to meet the rules for any outline, with the same codes. Walls that cross or touch are named by number and as typed, and `close` is a wall too.
- A quote keeps a measured room's text exactly as it was sent, by the form too. The API's reply gives it, a copy puts it back in the box, and the printed quote doesn't show it.
- The form reads a box as corners if it starts with a corner, or has only numbers and the punctuation of corners. It reads anything else as a size or a walk.

### Discounts
- A job may have a discount, which is a whole percentage from 0 to 100. Blank, null, left out or 0 is none. Anything else saves nothing: the API gives 400, and the form says what's wrong and keeps what was typed.
- In the form it's digits, which may be followed by `%`. Spaces around either are dropped. In the API it's a JSON number, or `""` for a blank, so `"10"` gets 400.
- The total is the job's full price less the percentage, to the nearest cent, with half a cent going up. The saving is the difference.
- Rooms that were each rounded alone might not add up to that total (rule 4). So each room's discounted price is rounded down, and the cents that are left go one each to the rooms that lost the most, or to the earlier of two that lost the same. A room is always less than a cent from its exact price, but two like rooms can be a cent apart.
- With a discount, every printed room has its full price in small print, as in "was $42.00", even if it saves nothing. Under the total is "Includes 10% off. You save $8.61." With none, neither is printed.
- With a discount, the footnote says that the total is rounded to the nearest cent, and that the rooms share the odd cents. With none, it says that each room is priced to the nearest cent.
- Checking the form shows the prices that the quote will have, with their full prices. A rejected room is left out, so mending or adding a room can move another by a cent. While the discount can't be read, no room shows a price.
- The API's `price_cents` and `total_cents`, and the totals in lists and searches, are after the discount. A quote's reply always has `discount_percent`, `saving_cents` and each room's `full_price_cents`.
- A copy has its quote's discount. If there's none, its box is blank.
