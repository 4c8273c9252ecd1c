# Reviews

## 2027-01-09, at 099b6e6
**No bug found.** Eight gaps that README.md or NOTES.md names can hurt a user, and are listed below.

### What I tried
- All four commands against a separate model, on 2,000 random chains with same-day ties, dates at the ends of months and windows, leave, transfers, changes, decisions and leavers. Every row agreed.
- About 80 odd files and command lines: byte order marks, line endings, other encodings, wrong or repeated columns and fields, stray quotes, control characters, the same rows twice, a file cut short, and extreme dates and numbers. Also a link, a pipe, the report as its own input and a full disk. Nothing panicked, and apart from the gaps below, each was read as documented or refused.
- The library from another project, with plain records: a handover on a window's last day, to a colleague who leaves on the day of their promotion.
- A million visits. They took 2 s and 520 MB, and 5 s with 30% of them under one "Walk-in" name. The slowest was 16 s, with `evidence_months` at 120 and weekly leave for ten years. The largest was 1.3 GB, for `stylist` with a million new clients.

### For the owner to decide
Worst first. Each was seen with examples/chain.json, and exits with 0. In 1 to 4, Ben has `"left": "2026-01-31"`, and the visits are those of three clients who first saw him for a cut on 2026-01-10.

1. **Rehiring a leaver undoes a colleague's promotion.** The three see Ana on 2026-02-10, and Dora has her three visits from the example. Ana is a Senior from 2026-04-01, with an old price for Dora. Ben comes back on 2026-07-01, so as README.md says, his `left` is replaced by leave from 2026-02-01 to 2026-06-30. Now Ana is a Junior who was never promoted, with no notice. Rule 7 says that what happens later never changes a promotion. Should a return be something that the chain can record?
2. **A leaver's replacement gets no credit, and blocks everyone else's.** Add Dee, with `since` 2026-02-01. The three see her on 2026-02-10, and then ask for and see Ana on 2026-03-05. Neither gets them, since they first came before Dee's `since`. Without Ben's `left`, Ana wins them and is promoted on 2026-04-01. The ticket says that the first colleague to see them wins them, and a new hire may be the usual case. Should Dee get them, or else Ana?
3. **A client who asks for the leaver earns the colleague nothing.** The three ask for Ben on 2026-02-10, and see Ana. They're `kept` by Ben, who has gone, and Ana misses the promotion that she gets in 1. Asking for the stylist they had last time is what many clients would do. This is the first open question in NOTES.md.
4. **A handover takes away a return that was already earned.** The three ask for and see Ana on 2026-01-25, before Ben leaves, and see Cleo once on 2026-02-20. Cleo wins all three, and Ana stays a Junior. Without Ben's `left`, Ana is promoted on 2026-04-01. This is the second open question.
5. **Two stray quotes in an ignored column swallow visits.** Give the example's visits a `notes` column, with `"long` on 2026-02-10 and `off 2"` on 2026-02-21. On 2026-07-01, Ana is a Junior at 28.00 in place of a Senior at 38.00, with no warning.
6. **An incomplete export can get no warning.** Cut the example's visits after 2026-02-10, and add one booking or mistyped date of 2026-12-01. On 2026-07-01 there's no warning, and Ana is a Junior with `0 of 4`. Or drop Market's rows from March on, and add a Harbor visit on 2026-06-30: Cleo goes from `2 of 2` to `REVIEW`, again with no warning.
7. **Losing another client can clear a review.** Set `evidence_months` to 1 and `review_days` to 90, and give Ben a new client on 2026-02-10 who never comes back. His review is `cleared 2026-05-01` on `0 of 1`, which is too few clients to fall short.
8. **A review can rest on a client who is later excused.** Give Ben leave from 2026-04-10 to 2026-04-20, and have Lou see Ana on 2026-04-15. Lou is then `excused by leave`, and the review clears on 2026-05-01. But Ben's record still shows it as opened on `1 of 3`, which counts Lou as lost. SPEC.md says that such a client never counts against the stylist.
