# Notes

## Open questions
None.

## Rules that must always hold
The first three are SPEC.md's. Comments in the code cite these by number.

1. A client isn't counted as lost while their return window is open, which is while that of any service from their first day is.
2. Each return is credited to at most one stylist.
3. A client who saw someone else during a stylist's leave never counts against that stylist.
4. Nobody is promoted or reviewed on too few clients, or on a month whose clients can still return.
5. A stylist who transfers keeps their level and their evidence.
6. A longtime client keeps the old price for the whole time promised, and never pays more than they were promised or more than a stranger, whatever changes or decisions follow.
7. A later record leaves the past alone. Nothing dated on or after a promotion changes it. A change to a level or a decision alters no answer for a day before its date, and a `left` that's accepted alters none for that last day or an earlier one.
8. No decision is due until the stylist has had all of their `review_days` outside leave, nor while they don't fall short.
9. No client who first came before a decision is evidence for that stylist from then on.
10. Nobody is promoted, or has a review opened, after their last day.
11. Nobody keeps or wins a client by a request made after their last day.

## Other rules

### Input
- A mistake refuses the whole input, even in a visit or a decision after the report's date. An unknown JSON field is a mistake.
- Names are compared exactly, apart from spaces, including no-break ones, around a name in the CSV or the client given to `price`. So "Dora" and "dora" are different clients, and two clients with one name are one client. Use an id.
- In the CSV, a line break is LF or CR. One before or after a name is dropped like any other space, unless the cell has a comma too. Then it may hold a swallowed row, and is refused.
- A change may give no terms at all, and a term that's `null` counts as left out, as does a `review_days` or a `left` that's `null`.
- Spells of leave may overlap, and a visit to a stylist who is on leave is accepted.

### Clients
- A new client belongs to the stylist who served them first, whoever they asked for. Their first day isn't in their window, so nothing else on it is a return, and a request on it neither wins them nor stops a handover.
- Leave with no end keeps open every window that it interrupts.
- Leave excuses a client even after their window has closed, from the day that they see someone else during it. Earlier months' promotions and reviews aren't decided again.
- The branch that a stylist has left is the one that they were based at on the client's first day. A return to it is excused only while they're based elsewhere.
- A visit to a stylist who has left is accepted and counts as usual, so they can still keep or take over a client by seeing them. Unless it keeps the client, a visit to the leaver doesn't stand in the way of a handover.
- A rehire's second entry is a colleague of their first, so it can take over the first's clients whose windows are still open.

### Evidence and levels
- A won client doesn't hold the winner's month open while their window is. They count for the winner even where that delays a promotion or brings on a review.
- A closed month in which no client counts doesn't use up one of the `evidence_months`. Months needn't close in order.
- Clients who first came before a decision, or in the rest of its month, are still listed by `stylist`, though they aren't evidence.
- A level may be easier or cheaper than the one below it. A stylist who falls short isn't promoted, even to an easier level.
- Before a stylist's `since`, they're shown at the level that the chain gave them.
- A leaver's evidence still changes as windows close, and their price still follows changes to their last level.

### Reviews and decisions
- A review is cleared even if the stylist only stops falling short because too few clients now count. If they fall short again, the new review has all of its days.
- A review's last day goes by all of the stylist's leave, including leave that's still to come or that began after the review closed, and takes no account of their leaving.
- A review that opens on the day of a decision is listed, as decided that day.
- A decision is a move up if its level is later in `levels`, whatever the prices. On the day of a promotion, the level that it leaves is the one just reached, and the promotion's old prices stand.

### Prices
- A level has one price, whatever the service, and an unknown client pays it. An old price is only for the promoted stylist, at any branch.
- After two promotions or moves up, a client pays the lowest price that's still promised, and then the next. Of two promises of one price, the longer is shown.
- An old price that's no lower than the present one isn't shown. It's still promised, so it appears if a change, a promotion or a decision takes the present price above it.
- Only promotions that the program works out, and moves up by a decision, give old prices, so moving a stylist's `since` past one ends them.

### Reports
- Each "on course" status goes by the evidence and terms on `--on`, even if a change, a decision or the stylist's leaving will stop it.
- Rates are compared exactly, and shown rounded down.
- The last day of a window, a review or an old price is shown as `no end` if it's past the end of the calendar, 9999-12-31.
- The warning about an old export goes by the latest visit at any branch, so one branch's missing rows aren't noticed. It comes before the report, and is given even if that can't be written.
