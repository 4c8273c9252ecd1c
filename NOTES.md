# Notes

## Open questions
None.

## Rules that must always hold
1. A client isn't counted as lost while their return window is open, which is while that of any service from their first day is.
2. Each return is credited to at most one stylist.
3. A client who saw someone else during a stylist's leave never counts against that stylist.
4. Nobody is promoted or reviewed on too few clients, or on a month whose clients can still return.
5. A stylist who transfers keeps their level and their evidence.
6. A longtime client keeps the old price for the whole time promised, and never pays more than they were promised or more than a stranger, whatever changes follow the promotion.
7. What happens later never changes a promotion that has been made.
8. A change to a level alters no answer for a day before its `from`, and no promotion dated on or before that day.
9. No decision is due until the stylist has had all of their `review_days` outside leave, nor while they don't fall short.
10. A decision alters no answer for an earlier day, and no promotion dated on or before it. It never shortens or raises an old price promised by then.
11. No client who first came before a decision is evidence for that stylist from then on.
12. Giving a stylist a `left` that's accepted changes no answer for that day or an earlier one.
13. Nobody is promoted, or has a review opened, after their last day.
14. A chain in which nobody has `left` gets the answers that it got before a leaver could be recorded.
15. Nobody keeps or wins a client by a request made after their last day.

## Other rules
- A review is opened or cleared only on the first of a month, by the day before's evidence and terms. It never changes a level by itself, and only a decision or the stylist's leaving closes it at any other time.
- A review is cleared whenever a month ends without the stylist falling short, even if that's only because too few clients now count. If they fall short again, the new review has all of its days.
- A review's last day goes by all of the stylist's leave, including leave that's still to come or that began after the review closed, and takes no account of their leaving. One past the end of the calendar is `no end`.
- A review that opens on the day of a decision is listed, as decided that day.
- A decision is a move up if its level is later in `levels`, whatever the prices. On the day of a promotion, the level that it leaves is the one just reached, and the promotion's old prices stand.
- Clients who first came before a decision, or in the rest of its month, are still listed by `stylist`, though they aren't evidence.
- Leave pauses a window, and excuses a client even after it has closed: from the day that a lost client sees someone else during the stylist's leave, they stop counting against that stylist. Earlier months' promotions and reviews aren't decided again.
- A transfer excuses only those who came back to the old branch. A client who never comes back at all is lost.
- An excused client isn't evidence, and a won one is, even where that delays a promotion or brings on a review.
- Names that only look alike, such as "Dora" and "dora", are different clients, and an unknown client pays the regular price.
- Names are compared exactly, apart from spaces, including no-break ones, around a name in the CSV or the client given to `price`. Two clients with one name are one client, so use an id.
- In the CSV, a line break is LF or CR. One before or after a name is dropped like any other space, unless the cell has a comma too. Then it may hold a swallowed row, and is refused.
- An unknown stylist, branch, service, level or JSON field refuses the whole input, even in a visit or a decision after the report's date. So do a repeated stylist or level, two transfers or two decisions for one stylist on one day, and a decision on or before their `since`.
- If a client has several visits on their first day, the first one listed decides their stylist, and so whose leave pauses the window. The others aren't returns.
- If a client asks for two other stylists on one day, the first listed wins them.
- If two colleagues see a leaver's client on one day, the first listed is the first to see them. A visit to the leaver after their last day doesn't stand in the way of a handover.
- A request on a client's first day isn't in their window, so it neither wins them nor stops a handover.
- A handover is shown as `won by request` if that colleague is also the first that the client asked for in the window, at any visit.
- A new client belongs to the stylist who served them, whoever they asked for.
- A visit to a stylist who has left is accepted and counts as usual, so they can still keep or take over a client by seeing them.
- A rehire's second entry is a colleague of their first, so it can take over the first's clients whose windows are still open.
- A leaver's evidence still changes as windows close, and their price still follows changes to their last level.
- The branch that a stylist has left is the one that they were based at on the client's first day. A return to it is excused only while they're based elsewhere.
- Only the visit that hands a client over has to be on or after a newcomer's `since`. If it's earlier, seeing them again afterward doesn't make the client count.
- A won client joins one of the winner's months when their window closes, and doesn't hold that month open until then.
- A closed month in which no client counts doesn't use up one of the `evidence_months`. Months needn't close in order.
- After a promotion, only clients who first came on or after it are evidence. A stylist who falls short isn't promoted, even to an easier level.
- Spells of leave may overlap, and a visit to a stylist who is on leave is accepted.
- Leave with no end keeps open every window that it interrupts.
- A level has one price, whatever the service. An old price is only for the promoted stylist, at any branch.
- After two promotions or moves up, a client pays the lowest price that's still promised, and then the next. Of two promises of one price, the longer is shown.
- A level may be easier or cheaper than the one below it. An old price that's no lower than the present one isn't shown. It's still promised, so it appears if a change, a promotion or a decision takes the present price above it.
- A change may give no terms at all, and a term that's `null` counts as left out, as does a `review_days` or a `left` that's `null`.
- Each "on course" status goes by the evidence and terms on `--on`, even if a change, a decision or the stylist's leaving will stop it.
- Only promotions that the program works out, and moves up by a decision, give old prices, so moving a stylist's `since` past one ends them.
- Before a stylist's `since`, they're shown at the level that the chain gave them.
- Rates are compared exactly, and shown rounded down.
- The warning about an old export goes by the latest visit at any branch, so one branch's missing rows aren't noticed. It comes before the report, and is given even if that can't be written.
