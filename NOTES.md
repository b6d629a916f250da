# Notes

## Open questions
None.

## Rules that must always hold
1. A room's area is exactly what the shoelace formula gives for its corners.
2. Walking a room clockwise or counter-clockwise gives the same area.
3. An outline that crosses itself is never priced, and the rejection names two edges that really do cross.
4. A quote's total is the sum of its printed room lines, to the cent.
5. A saved quote's details, rooms and amounts never change, even when the rates do, and even in SQL. It's never deleted, and never gains or loses a line, so it's revised by copying it to a new quote. A reprint carries today's `FIRM_NAME`, and has today's way of drawing a sketch and wording the footnote.
6. An estimator sees only their own jobs. Only office staff see everyone's. Quotes are numbered across the firm, so the gaps in an estimator's own numbers count the others' quotes, but tell nothing else about them.
7. Each room is priced from the corners or the measurement that was sent, at the rate that was picked. A job with a rejected room saves nothing.
8. A measured room has exactly the walls that were typed, in order. None is stretched, dropped or added, and a walk that doesn't return to its start is never priced.
9. A measured room has the same area and price as its corners would have.
10. The customer saves the stated percentage of the job's full price, to the nearest cent.
11. No room costs more than its full price, or less than nothing.
12. The form never saves a quote at a rate that it didn't show.

## Other rules

### Jobs and outlines
- A job has 1 to 200 rooms, and a room up to 200 corners, each within 100,000 inches of 0 both ways. A name or an address is one line of up to 200 characters. The form drops spaces at its ends, and the API keeps them.
- An outline is rejected if it touches itself or doubles back, or has under 3 corners, the same corner twice in a row, or no area. The first corner may be listed again at the end.
- A closet is part of a room's outline, or a room of its own, and a room with an island is measured as two. Each room has its own coordinates, so rooms aren't checked for overlap.
- Edge 1 runs from the first corner to the second. If several pairs of edges cross, the first pair is named. Edges that meet at a corner of the outline are said to touch.
- If several rooms are rejected, the API names the first, and the form marks them all. A fault in a room's measurement or outline is named ahead of an unknown rate.

### Measured rooms
- In the API, a room with both `corners` and `measured`, or neither, gets 400. A null counts as left out.
- The form reads a box as corners if it starts with a corner, or has only numbers and the punctuation of corners. It reads anything else as a size or a walk.
- A length is whole feet, inches or both, and is more than zero. After feet, the inches are 0 to 11 and need no mark. Any other number needs its unit: `'`, `ft`, `’` or `′` for feet, and `"`, `in`, `”` or `″` for inches. Case doesn't matter, and spaces between the parts are optional.
- A size is two lengths with `x` or `×` between them.
- A walk starts at 0,0. A wall is `right`, `left`, `up` or `down`, or its first letter, and a length. A slanted wall is one move across and one up or down, joined by `+`. Each wall is one edge, even in line with the one before. `close` can only be the last word.
- Walls are parted by any run of commas, spaces and line breaks, which may also begin or end a walk. `R2'U2'` is refused, since it could be two walls or a slanted one. A wall can't go on past a comma or a line break.
- First, text that can't be read, text of over 4,000 characters and a corner beyond the limit are `bad_measurement`, which quotes the first length or wall at fault and says what was expected. Text that's too long is refused unread, and only its start is quoted. A line break counts as one character, even as the CR LF that a browser sends.
- Next comes `not_closed`, which gives the gap in feet and inches. The form draws the walk with its gap marked.
- Last, the corners have to meet the rules for any outline, with the same codes. Walls that cross or touch are named by number and as typed, and `close` is a wall too.
- A quote keeps a measured room's text exactly as it was sent, by the form too. The API's reply gives it, a copy puts it back in the box, and the printed quote doesn't show it.

### Prices and discounts
- A rate is 0 to 100,000 whole cents per square foot. Two rates can't have names that differ only in case, as the database's locale defines it.
- A room's full price is its exact area times the rate as it is when the request to save is read. That's rounded once, with half a cent going up. A job's full price is the sum of its rooms', with no tax and no minimum charge.
- A discount is a whole percentage from 0 to 100. Blank, null, left out or 0 is none. Anything else saves nothing: the API gives 400, and the form says what's wrong and keeps what was typed.
- In the form it's digits, which may be followed by `%`. Spaces around either are dropped. In the API it's a JSON number, or `""` for a blank, so `"10"` gets 400.
- With a discount it's the total that's rounded, and the rooms share the odd cents. Each room's price is rounded down, and the cents that are left go one each to the rooms that lost the most, or to the earlier of two that lost the same. So two like rooms can be a cent apart, and the footnote says that they share. With no discount, it says that each room is priced to the nearest cent.
- A quote with a discount prints its full prices and its saving even if it saves nothing. One with no discount has no sentence about a saving.

### The form
- **Check** shows the prices that the quote will have, at the current rates, with their full prices. A rejected room is left out, so mending or adding a room can move another by a cent. While the discount can't be read, no room shows a price.
- Under 200 rooms, the form ends with a blank one, which has the last room's service picked. A room that's left blank is ignored. If the price list is empty, the form says so.
- Saving the same form again within a minute opens the first quote, and doesn't make another. A room that's measured in other words makes it a different form, even if its corners are the same. So does another discount, but not the same one typed another way.
- To keep rule 12, any **Save** of a room whose service no longer costs what the form listed saves nothing, even a repeated one. The form comes back as it was typed, with the new prices, and names each such service with its old and new rate, even if something else needs mending too. A form that doesn't say what it listed, such as one from an older build, comes back with just the new rate. **Check** names no change.
- A copy has its quote's discount, or a blank box if there's none. It finds each service by name, so one that's been renamed or deleted has to be picked again.

### Sketches
- In a sketch, x runs right and y runs up.
- A wall's length is beside its own wall, with no other wall between them, through it or nearer to it, and clear of the other lengths. It goes at the wall's middle, or else toward an end, and outside the room, or else inside. It's left out if the wall is drawn too short for it, or it fits in none of those places.

### Searches
- What a search ignores in a text, it ignores in every comparison and in sorting. `ı` and `İ` count as `i`, and `'`, `’` and `‘` are the same. So are `ß` and `ss`, and `ø` and `o`. A run of spaces counts as one, and spaces around a whole value are ignored. A space at the end of part of one counts, so `starts_with "jo "` doesn't find Joan. Each value is shown as it was typed.
- The server prepares older builds' quotes for that rule each time it starts, before it serves. So one that an older build saves while this one is running is listed, but until the next start its accents and marks may hide it from a search.
- A search lists the newest first, 100 to a page. Its totals are after any discount.
- Without a dollar sign, a comma in an amount separates a list's values. A search that has both a dollar sign and `total_cents` is refused.

### Accounts
- The office can make quotes too. It can add people up to its own rank, and chooses their first password. Apart from the head admin, it can disable or reset only those below its rank. A disabled person's quotes stay.
- `ADMIN_NAME` may be in any case. If it's unset, or names nobody or someone who isn't an admin, there's no head admin until the next start.
