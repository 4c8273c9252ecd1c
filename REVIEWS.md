# Reviews

## 2027-01-09, at 099b6e6
**No bug found.** Eight gaps that README.md or NOTES.md names can hurt a user, and are listed below.

### What I tried
- All four commands against a separate model, on 2,000 random chains with same-day ties, dates at the ends of months and windows, leave, transfers, changes, decisions and leavers. Every row agreed.
- About 80 odd files and command lines: byte order marks, line endings, other encodings, wrong or repeated columns and fields, stray quotes, control characters, the same rows twice, a file cut short, and extreme dates and numbers. Also a link, a pipe, the report as its own input and a full disk. Nothing panicked, and apart from the gaps below, each was read as documented or refused.
- The library from another project, with plain records: a handover on a window's last day, to a colleague who leaves on the day of their promotion.
- A million visits. They took 2 s and 520 MB, and 5 s with 30% of them under one "Walk-in" name. The slowest was 16 s, with `evidence_months` at 120 and weekly leave for ten years. The largest was 1.3 GB, for `stylist` with a million new clients.

### For the owner to decide
Worst first. Each was seen with examples/chain.json, and exits with 0. In 1 to 4, Ben has `"left": "2026-01-31"`, and the visits are those of three clients who first saw him for a cut on 2026-01-10.

1. **Rehiring a leaver undoes a colleague's promotion.** The three see Ana on 2026-02-10, and Dora has her three visits from the example. Ana is a Senior from 2026-04-01, with an old price for Dora. Ben comes back on 2026-07-01, so as README.md says, his `left` is replaced by leave from 2026-02-01 to 2026-06-30. Now Ana is a Junior who was never promoted, with no notice. Rule 7 says that what happens later never changes a promotion. Should a return be something that the chain can record?
2. **A leaver's replacement gets no credit, and blocks everyone else's.** Add Dee, with `since` 2026-02-01. The three see her on 2026-02-10, and then ask for and see Ana on 2026-03-05. Neither gets them, since they first came before Dee's `since`. Without Ben's `left`, Ana wins them and is promoted on 2026-04-01. The ticket says that the first colleague to see them wins them, and a new hire may be the usual case. Should Dee get them, or else Ana?
3. **A client who asks for the leaver earns the colleague nothing.** The three ask for Ben on 2026-02-10, and see Ana. They're `kept` by Ben, who has gone, and Ana misses the promotion that she gets in 1. Asking for the stylist they had last time is what many clients would do. This is the first open question in NOTES.md.
4. **A handover takes away a return that was already earned.** The three ask for and see Ana on 2026-01-25, before Ben leaves, and see Cleo once on 2026-02-20. Cleo wins all three, and Ana stays a Junior. Without Ben's `left`, Ana is promoted on 2026-04-01. This is the second open question.
5. **Two stray quotes in an ignored column swallow visits.** Give the example's visits a `notes` column, with `"long` on 2026-02-10 and `off 2"` on 2026-02-21. On 2026-07-01, Ana is a Junior at 28.00 in place of a Senior at 38.00, with no warning.
6. **An incomplete export can get no warning.** Cut the example's visits after 2026-02-10, and add one booking or mistyped date of 2026-12-01. On 2026-07-01 there's no warning, and Ana is a Junior with `0 of 4`. Or drop Market's rows from March on, and add a Harbor visit on 2026-06-30: Cleo goes from `2 of 2` to `REVIEW`, again with no warning.
7. **Losing another client can clear a review.** Set `evidence_months` to 1 and `review_days` to 90, and give Ben a new client on 2026-02-10 who never comes back. His review is `cleared 2026-05-01` on `0 of 1`, which is too few clients to fall short.
8. **A review can rest on a client who is later excused.** Give Ben leave from 2026-04-10 to 2026-04-20, and have Lou see Ana on 2026-04-15. Lou is then `excused by leave`, and the review clears on 2026-05-01. But Ben's record still shows it as opened on `1 of 3`, which counts Lou as lost. SPEC.md says that such a client never counts against the stylist.

## 2027-01-09, second review, at d869c8e
**One bug, in the library's speed.** I found no answer that the documents rule out. Eight more gaps are listed below. The code hasn't changed since the review above.

### What I tried
- The gaps in README.md and NOTES.md that the first review didn't list, above all where one stylist's leave or leaving affects another.
- The library from another project, with many questions to one History, and only the date changed.
- 29 spellings of a date, 17 of a price, repeated services, and 22 client ids such as `null`, `#12`, `-5` and `\N`, in the CSV and given to `price`. Also each ASCII control character and kind of space as a whole cell, and closed standard streams. Nothing panicked or was misread. An id such as `-abc` needs `--` before it. A `requested` cell with only a no-break space is refused as blank, though one with a plain space is read as empty.
- The command on five million visits (13 s, 2.1 GB), and on a million with 40 more columns (3 s), 20,000 stylists (4 s) or every `since` in the year 1 (6 s).

### Bug
**Pricing a year's visits with `History.quote` takes minutes.** Take the first chain.json that test/run.sh writes, and these million visits. They're ten years of 50 stylists, who each have 40 new clients a month:

    awk 'BEGIN { print "date,client,stylist,branch,service,requested"
      for (s = 0; s < 50; s++) for (c = 0; c < 4800; c++) for (v = 0; v < (c % 3 ? 6 : 1); v++)
        if ((m = int(c / 40) + v) < 120)
          printf "%d-%02d-%02d,c%d-%d,s%d,Main,cut,\n", 2016 + int(m / 12), m % 12 + 1, c % 28 + 1, s, c, s }' > visits.csv

From another project, make one History. Then, as a chain would to check last year's bills, call `history.quote(visit.stylist, visit.client, visit.date)` for each of the 104,000 visits in 2025.
- **Right:** a few seconds. Reading both files and getting every level and old price from `standings` takes 2 s in all, and src/history.stet says to make a History once and then ask it about any date.
- **Seen:** 180 s, against 16 s for the 83,900 visits in 2016. Quoting each of 2025's 30,700 clients once, all on 2025-12-31, took 61 s. On a random chain of the same size, with three weeks' leave a year and some visits to colleagues, a year's visits took 9 minutes, and its clients took 4.

One quote takes only 2 to 6 ms, so a till won't notice, and nor does the command. For a single date, a caller can use `standings` in its place.

### For the owner to decide
Worst first, and numbered on from the first review. Each was seen with examples/chain.json, and exits with 0. Unless it says otherwise, `--on` is 2026-07-01 and every visit is for a cut. 11, 12 and 15 use the example's visits, and the rest use only those given.

9. **A colleague's leave can put a stylist under review.** Three clients first see Ben on 2026-01-10, and never come back. Three more first see Cleo on 2026-01-12, and ask for and see Ben on 2026-02-10. Without Cleo's leave, Ben has `3 of 6` and no review. With it, his three wins wait until May while his January closes without them, so a review opens on 2026-04-01 on `0 of 3`. If her leave has no end and `review_days` is 121, he's `DECISION DUE` on 2026-07-31. Rule 4 says that nobody is reviewed on a month whose clients can still return, but another line of NOTES.md says that a won client doesn't hold a month open. Should a client who has asked for him hold his month open?
10. **Covering for a colleague on leave counts against the one who covers.** Three new clients ask for Cleo on 2026-03-10, during her leave, and see Ben. They ask for and see her on 2026-05-05. All three are `lost` for Ben, and his review opens on 2026-06-01. Should a client who asked for someone else from the start count against him?
11. **Editing a rule that has no date breaks promises already made.** Change the window for a cut to 30, and Ana's promotion is gone. Change `keep_days` to 90, and Dora pays 38.00, though she was promised 28.00 through 2026-09-27. Add a level at 33.00 between Junior and Senior, which takes 3 clients and 40%, and Ana drops to it. With `review_days` changed from 90 to 120, Ben's `DECISION DUE` is a `REVIEW` again. There's no notice, and no other way to record any of these. Should they have dated changes, as a level's terms do?
12. **One mistyped or invisible character in a client's name costs a promotion.** Write the `Eli` of 2026-02-12 as `eli`, or with a zero-width space after it. One kept client becomes two lost ones, and Ana is a Junior on `2 of 5`. With the invisible character, `stylist Ana` lists two clients who both read `Eli`. Also, if the visits have `Dora` with a space after it, `price` finds her by that same text, but the library's `quote` gives 38.00 in place of 28.00. Should names that look alike give a warning?
13. **A client who comes back to their stylist is lost, if they ask for one who has gone.** Replace Cleo's leave with `"left": "2026-01-31"`. Three clients first see Ben on 2026-01-10, and on 2026-02-10 they ask for Cleo and see Ben again. Cleo wins all three without ever having seen them, and Ben is under review on `0 of 3`. Should a request count for someone who has left?
14. **The order of a first day's rows decides a promotion and a review.** Three clients have a cut with Ben and a color with Ana on 2026-01-10, and see Ana for a color on 2026-02-10, asking for nobody. With Ana's rows first, she's promoted on 2026-05-01. With Ben's first, she stays a Junior and he's under review. So sorting the export differently changes both. Should seeing either stylist again count?
15. **A record that's entered late, or left out, moves a past promotion or an old price.** Add a visit by Eli to Ben on 2025-12-01, and Ana's promotion moves from 2026-04-01 to 2026-06-01. Or drop Dora's visit of 2025-09-12, as an export of only the latest months would, and her old price is gone. Neither gives a warning.
16. **A transfer can bring on a review.** Three clients first see Ben at Harbor on 2026-02-25, and he moves to Market the next day. They don't come back to either branch, so they're `lost`, and he's under review on `0 of 3`, though he was at Harbor for none of their windows. An earlier ticket chose this rule.
