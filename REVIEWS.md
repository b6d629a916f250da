# Reviews

## 2027-01-07, of 71c7231 (discounts)

**No bug was found.**

### What was tried
All of it was on the running server and Postgres. There was no browser, so pages were read as HTML.

- **Prices.** About 1,500 outlines on a small grid, so that many cross or touch, and 300 discounted jobs, against a separate model. Each job went by the API and the form, and was printed, copied and searched by its total.
- **Odd text** in discounts, sizes, walks, corners, names and searches, and paging in 12 orders.
- **Strangers.** Another estimator, nobody signed in, another site's form, a disabled account, a reset password, and staff acting above their rank.
- **Repeats and races.** Double clicks and retries sent at once, 32 callers saving together, a rate changed or deleted under an open form, and `kill -9` during saves. No quote was lost or saved twice.
- **Size.** Eight of the largest job at once took 3 s. Searches of 54,000 quotes took under 0.1 s.
- **Changing a saved quote in SQL,** which was refused each time.

### For the owner to decide
These look deliberate, or could fairly be wanted, but each could hurt someone. The worst is first.

1. **A quote can be saved at a price that the form never showed.** A `10' x 12'` room is $42.00 at 35 cents. If the office changes that rate to 50 while the form is open, **Save** gives a $60.00 quote, with no warning. NOTES.md allows it, though the ticket says that checking shows the prices that the quote will have. Should the form come back with the new prices first?
2. **A search can miss a customer, with no warning.** `customer contains "o'brien"` doesn't find `O’Brien`, with the apostrophe that a phone types. `"jose"` doesn't find `José`, and `"ann lee"` doesn't find the name with two spaces in it. NOTES.md says that case is ignored, but `customer = "Yılmaz"` doesn't find `YILMAZ`, nor `address contains "élysée"` `ÉLYSÉE 5`. Should these match?
3. **A mistaken or revised quote stays in searches,** looking just like a live one. It can't be marked as void, and a customer's details can't be erased.
4. **The office can sign in as an estimator,** by resetting their password, and make a lasting quote in their name.
5. **A discounted quote can look wrong to the customer.** Two `10'6" x 12'` rooms at 15% off print $37.49 and $37.48, each "was $44.10". The total needs that, but the footnote still says that each room is priced "to the nearest cent". Should it mention the odd cents?
6. **`total in (1,200.00)` finds the $200.00 quote,** and not the $1,200.00 one. It needs a dollar sign. `total = 1,200.00` is refused instead.
7. **Two rates can look the same.** `Steam` and `Steam `, with a space, can both be added at different prices, so an estimator can pick the wrong one.
