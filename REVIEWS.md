# Reviews

## 2027-01-07, of 71c7231 (discounts)

**No bug was found.**

### What was tried
All of it was on the running server and Postgres. There was no browser, so pages were read as HTML.

- **Prices.** About 1,500 outlines on a small grid, so that many cross or touch, and 300 discounted jobs, against a separate model. Each job went by the API and the form, and was printed, copied and searched by its total.
- **Odd text** in discounts, sizes, walks, corners, names and searches, and paging in 12 orders.
- **Strangers.** Another estimator, nobody signed in, another site's form, a disabled account, a reset password, and staff acting above their rank.
- **Repeats and races.** Double clicks and retries sent at once, 32 callers saving together, a rate changed or deleted under an open form, and `kill -9` during saves. No quote was lost or saved twice.
- **Size.** Eight of the largest job at once took 3 s. Searches of 54,000 quotes took under 0.1 s.
- **Changing a saved quote in SQL,** which was refused each time.

### For the owner to decide
These look deliberate, or could fairly be wanted, but each could hurt someone. The worst is first.

1. **A quote can be saved at a price that the form never showed.** A `10' x 12'` room is $42.00 at 35 cents. If the office changes that rate to 50 while the form is open, **Save** gives a $60.00 quote, with no warning. NOTES.md allows it, though the ticket says that checking shows the prices that the quote will have. Should the form come back with the new prices first?
2. **A search can miss a customer, with no warning.** `customer contains "o'brien"` doesn't find `O’Brien`, with the apostrophe that a phone types. `"jose"` doesn't find `José`, and `"ann lee"` doesn't find the name with two spaces in it. NOTES.md says that case is ignored, but `customer = "Yılmaz"` doesn't find `YILMAZ`, nor `address contains "élysée"` `ÉLYSÉE 5`. Should these match?
3. **A mistaken or revised quote stays in searches,** looking just like a live one. It can't be marked as void, and a customer's details can't be erased.
4. **The office can sign in as an estimator,** by resetting their password, and make a lasting quote in their name.
5. **A discounted quote can look wrong to the customer.** Two `10'6" x 12'` rooms at 15% off print $37.49 and $37.48, each "was $44.10". The total needs that, but the footnote still says that each room is priced "to the nearest cent". Should it mention the odd cents?
6. **`total in (1,200.00)` finds the $200.00 quote,** and not the $1,200.00 one. It needs a dollar sign. `total = 1,200.00` is refused instead.
7. **Two rates can look the same.** `Steam` and `Steam `, with a space, can both be added at different prices, so an estimator can pick the wrong one.

## 2027-01-07, of 31a69cc (a second look at the same code)

**One small bug was found, in the printed sketch.** No price was wrong, and no saved quote was lost.

### Bug
1. **Beside a partition wall, the sketch puts two lengths against the wrong walls.**
   - **Input.** Save and print the room `R14' U12' L6' D5' L5" U3' L7'7" close`. It has a partition 5 inches thick, as a closet might, whose right face is 5′ long and whose left face is 3′.
   - **Right answer.** Each length is beside its own wall, or is left out if it can't fit there. The customer checks the room against this sketch, so it mustn't give a wall another wall's length.
   - **What it did.** The two lengths read as swapped. The 5′ wall is drawn at x = 152.5, and the text `3′` starts against it, at x = 152.3. The 3′ wall is drawn at x = 147.3, and the text `5′` ends against it, at x = 147.5. Each length is on the floor, on the far side of the other wall. The area and the price are right. These positions are from the page's SVG, since there was no browser.

### What was tried
All of it was on the built server and Postgres.

- **Upgrades and backups.** Quotes, sessions and retries from two older builds (c614aa8 and 4263a67) on today's, an older build running beside it, and `pg_dump` and `pg_restore` of 4,000 quotes. The prices stayed the same, and the restored quotes still couldn't be changed.
- **A failing database.** Two servers each got the same 1,600 jobs at once, by the API and the form, while a rate kept changing. For half of the jobs, their connections to Postgres kept being killed. With retries, each job was saved just once. So was one that timed out on a locked table.
- **Walks.** 500 random ones, in mixed spellings, units and separators, against the corners that they were made from. The 492 that were valid were each copied, checked and saved again, and every length in their sketches was compared with its wall.
- **Searches.** About 100 odd filters and queries, and following **Next page** with `&`, `+`, `#` and very long names.
- **The API.** Misspelled, repeated and wrongly typed fields, and a retry's key used by another person, on another route or after its rate was deleted.
- **Accounts and settings.** Odd names and passwords, guessing a password, ended sessions, time zones, a proxy, and changing `ADMIN_NAME`.

### For the owner to decide
These are in addition to the seven above. The worst is first.

1. **An admin can never be shut out.** Disabling one, or resetting their password, gets 403 `outranked`, even from another admin. Restarting with a new `ADMIN_PASSWORD` changes nothing, and a new `ADMIN_NAME` adds a second admin. So one who leaves, or whose password is stolen, can still read every quote. Also, someone in the office can add a spare office account, which still works after they're disabled.
2. **A typed job isn't kept if the session ends,** as it does 30 days after signing in, or when a password is reset. **Check** or **Save** then goes to the sign-in page, and from there to the list, with no word that nothing was saved. If the request has no `Sec-Fetch-Mode` header, which browsers leave out on a plain HTTP site, the reply is an empty 401 instead. Should the form come back?
3. **A quote that the office revises leaves its estimator's list.** A copy belongs to whoever saves it, so it prints their name as "Estimator". The first estimator gets 404 for it, and sees only the old price.
4. **A narrow room's sketch doesn't give its width.** The hall `3' x 30'` is marked 30′ twice and nothing else, as NOTES.md allows, so the customer can't check its area.
5. **Two more searches can mislead.** `estimator = "Ann"` finds none of `ann`'s quotes, though signing in ignores case. `GET /api/quotes?customer=Smith` ignores the unknown parameter, and lists every customer.

## What came of both reviews

Five faults were fixed: the sketch's lengths, saving at a rate that wasn't shown, searches that missed a name, shutting out an admin, and the discounted footnote. The owner settled the other questions, and those things stay as they are.
