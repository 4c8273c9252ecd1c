# Stylist levels from returns

A library, and a small command, that turn new clients' return visits into each stylist's price level. It shows every level, any review that a stylist faces, and which longtime clients still get the old price after a promotion.

## Running it
Build it with `stet build`, and try the example chain:

    $ tmp/main --chain examples/chain.json --visits examples/visits.csv --on 2026-07-01 levels
    Levels on 2026-07-01
    Stylist  Branch  Level   Price  Since       Returned       Status
    Ana      Market  Senior  38.00  2026-04-01  -              Master takes 4 clients
    Ben      Harbor  Senior  38.00  2026-01-01  1 of 3 (33%)   REVIEW: Senior takes 50%
    Cleo     Market  Senior  38.00  2026-01-01  2 of 2 (100%)  Master takes 4 clients

    Old prices
    Stylist  Client  Price  Last day
    Ana      Dora    28.00  2026-09-27

In place of `levels`, `stylist Ana` shows her promotions, reviews and decisions, her months and what became of each new client, `reviews` lists the open reviews, and `price Ana Dora` shows what Dora pays her. `--on` has no default, because with an old export and today's date, clients who have since come back would count as lost. If it's more than 14 days after the file's latest visit, the answer and the exit code are as usual, and standard error gets `stylist-levels: warning: the visits stop on 2026-06-18`, or with no visits at all, `stylist-levels: warning: there are no visits`. A run that's refused gives no warning, and nor does the library.

It exits with 1 for a mistake in the data or an unknown stylist, 2 for a wrong or repeated option or an unreadable file, and 3 if the report couldn't be written, or 141 if its pipe was closed. A million visits take about 2 seconds and 500 MB.

## What the chain supplies
[examples/chain.json](examples/chain.json) has:

| Field | Meaning |
|-|-|
| `branches` | The branches' names. |
| `return_windows` | For each service, the days that a new client has to come back. |
| `evidence_months` | How many months of new clients a stylist is judged on, at most. |
| `levels` | Lowest first. Each has a `price`, and the `min_return_percent` that it takes to reach and to hold it, which is only judged on `min_clients` or more. It may have `changes`, as below. |
| `old_price` | A client who saw the stylist on `min_visits` days before a promotion, the first at least `min_days` before it, keeps the old price for `keep_days`. That's the lower level's price on the day before the promotion. |
| `stylists` | Each one's first `branch`, the `level` that the chain gave them on `since`, and any `leave`, `transfers` and `decisions`. Leave includes both its dates, and may have no `to`. One who has gone has `left`, their last day. |
| `review_days` | Optional. How many days a review lasts, outside the stylist's leave. |

To change a level's terms, add to its `changes`. Editing its own fields would rewrite past promotions and old prices.

    "changes": [{"from": "2026-07-01", "price": 42, "min_return_percent": 60}]

A change has `from`, its first day, and any of `price`, `min_clients` and `min_return_percent`. What it leaves out stays as it was the day before. Changes may be in any order, but a level can't have two on one date. A change gives nobody an old price, and doesn't restart anyone's evidence.

[examples/visits.csv](examples/visits.csv) has a row for each visit, in any order, except that of a client's visits on one day, the first listed counts as the earliest. `requested` is the stylist that the client asked for, if any. Include visits from before `since`, or regulars will be taken for new clients.

A name with a line break inside it is refused, at the line where its row starts, since two stray quotes would otherwise make one name of the rows between them. Other columns are ignored and may hold line breaks, so two stray quotes in one of those still swallow the rows between them, unnoticed.

## How it decides
A client is new once, at their first visit to any branch. Their window is the longest among that day's services, whoever gave them, and pauses during their stylist's leave. They're **waiting** through its last day. After that, the first of these applies to that stylist:

1. **Kept:** on a later day in the window, at any branch, they asked for the stylist, or saw them without asking for anyone.
2. **Excused by leave:** they have seen someone else during the stylist's leave.
3. **Excused by transfer:** in the window, they came back to the branch that the stylist had left.
4. **Lost.**

If they weren't kept, the first other stylist that they asked for in the window has **won** them, unless they were handed over when their stylist left, as below. A stylist's return rate is kept and won, out of kept, won and lost. A client who first came before a stylist's `since` doesn't count for or against that stylist, and isn't listed among their new clients, unless they were handed over to them on or after it.

New clients are grouped by the month of their first visit. A month closes when it's over and none of its clients is waiting, and the evidence is the latest closed months at the stylist's present level. If on the last day of a month it meets the next level's requirements for that day, the stylist moves up the next day. They fall short when it has enough clients for their own level, but too few returns. The price and status shown go by the terms in force on `--on`. [NOTES.md](NOTES.md) has the finer points and the open questions.

## Reviews and decisions
When a month ends with a stylist falling short, a review opens the next day, unless one is open. When a month ends without them falling short, it's cleared the next day, and they can be promoted that same day. It lasts for `review_days` outside their leave, counting the day that it opens, or has `no end` without `review_days` or if endless leave interrupts it. It stays open past its last day and through a transfer, and never changes a level by itself.

**`review_days` must allow time for new clients' windows to close.** A month isn't evidence until then, so with too few days, a decision falls due before anything that the stylist did during the review can count. For its first month to count, allow 31 days more than the longest return window.

Add `"review_days": 90` to the example chain, which is enough for April's cuts but not its colors, and follow Ben:

| `--on` | His status |
|-|-|
| 2026-03-31 | `on course for review next month` |
| 2026-04-01 to 2026-06-29 | `REVIEW: Senior takes 50%` |
| From 2026-06-30 | `DECISION DUE: Senior takes 50%` |

Had he stopped falling short, he'd be `on course to clear review`, or for promotion. `reviews` lists the earliest last day first:

    $ tmp/main --chain examples/chain.json --visits examples/visits.csv --on 2026-06-30 reviews
    Reviews on 2026-06-30
    Stylist  Branch  Opened      Last day    Returned      Status
    Ben      Harbor  2026-04-01  2026-06-29  1 of 3 (33%)  DECISION DUE: Senior takes 50%

Record the chain's decision in Ben's entry. Editing his `level` and `since` would wipe his promotions and the old prices that they promised.

    "decisions": [{"date": "2026-07-01", "level": "Junior"}]

From that day he's a Junior, and `stylist Ben` includes:

    Reviews
    Opened      Level   Returned      Last day    Result
    2026-04-01  Senior  1 of 3 (33%)  2026-06-29  decided 2026-07-01

    Decisions
    Date        From    To
    2026-07-01  Senior  Junior

A decision may give a lower level, the same one or a higher one, and needs no review or evidence. It closes any open review, and evidence starts afresh from the months that begin on or after it. On the first of a month, it comes after that day's promotion, opening or clearing. A move up gives old prices as a promotion would. Decisions may be in any order, but each needs a date of its own, after the stylist's `since`.

## When a stylist leaves
Keep their entry and their visits, and give them their last day with the chain:

    "left": "2026-06-15"

It's refused if their `since`, a transfer, a decision or any day of their leave comes after it, as leave with no end always does. So if you recorded a leaver with such leave, take it out. That lets the windows that it paused close, which can change answers from its first day on. `left` itself changes no answer for the last day or an earlier one. After it:

- `levels` lists neither them nor their old prices.
- They aren't promoted, and no review of theirs opens or is cleared. One that's open closes, with the Result `left 2026-06-15`, so `reviews` doesn't list it.
- `stylist` still shows their whole record, with the Status `left 2026-06-15`. `price` still answers, at their last level and with any old price.
- A request for them counts as no request, for every rule. One made on their last day or earlier still counts.
- Their new clients' windows run on, and each is kept, excused or lost for them as usual.
- The first colleague to see one of those clients again, after the last day and inside the window, at any branch, wins them. That's `won by handover`, or `won by request` if they're also the first that the client asked for. Like any won client, they count for the colleague once the window closes, in the month of their first visit.
- If the client's first request in the window came on or before the last day, they can be handed over only to the colleague they asked for. If another is first to see them after it, there's no handover, and the request wins as usual. A handover beats a request made after the last day.
- If a handed-over client's first visit was before the colleague's `since`, as with a replacement, the client joins the month of that `since`, and is listed with their real first visit. The visit that handed them over has to be on or after `since`. If it's earlier, they don't count for the colleague, and aren't passed on to anyone else.

A return is only credited once. So a client that the leaver kept isn't handed over, and one who is handed over isn't won by another colleague that they went on to ask for.

To rehire a leaver, keep their entry and its `left`, and add a second entry under a new name, with their first day back as its `since`:

    {"name": "Ben 2", "branch": "Harbor", "level": "Senior", "since": "2026-07-01"}

Their later visits use the new name, in `requested` too. Don't take out `left` or replace it with leave. That undoes their handovers, and with them any colleague's promotion and old prices that rested on those.

## What it can't record
- **A change to `review_days`.** It has no date, so editing it moves the last day of every review, including past ones.
- **That a rehire's two entries are one person.** Their evidence and old prices don't carry over to the new name.

## Using the library
In your own Stet project, run `stet add DIR salon/stylist_levels`, where DIR is this folder. [stylist_levels.stet](stylist_levels.stet) lists what you can import. The library reads no files and no clock.

    import time { Date }
    import salon/stylist_levels { History, read_chain, read_visits }

    fn under_review(chain_json: Str, visits_csv: Str, on: Date) -> List<Text> {
      history = History.new(read_chain(chain_json), read_visits(visits_csv))
      history.open_reviews(on).map(one => one.name)
    }

A History also has `standings`, for everyone who hasn't left, and `standing`, `months` and `quote`, for any one stylist, in [src/history.stet](src/history.stet). A standing's `career` has the stylist's `status`, `promotions`, `reviews` and `decisions`. A leaver's status is `:left(last_day)`, as is the result of a review that their leaving closed. A tally's `won` counts the outcomes `:won`, which is by request, and `:won_by_handover`. You can build the `Chain` and its `Visit`s as plain records, in place of reading them, with a `LevelChange` for each change and a `Decision` for each decision. A `Level` in an answer has the terms of one day, and no `changes`: the day that you asked about, or in a `Promotion`, a `Review` or an `AppliedDecision`, the day before it.

`History.new` follows every stylist's career once, so that a `quote` for any date takes about a microsecond. To price many visits, make one History and call `quote` for each. Preparing adds about 0.2 seconds for a million visits over ten years, and more if `evidence_months` is large or a record is dated centuries away. If you'll ask for few quotes or none, pass `prepare_quotes: false`, as the command does. The answers are the same, and each quote then takes milliseconds.

## What's proved, and what's tested
The proofs cover the library's answers, for any chain, visits and date, once the two files have been read.

Every answer is worked out afresh from the records as they are now. So nothing below protects a past promotion or an old price from a backdated record, such as a visit or a last day that's entered late, or from taking a record out. The same goes for editing what has no date of its own: the list of levels, their own fields, the windows, `evidence_months`, `old_price`, or a stylist's first `branch`, `level` or `since`.

Proved:
- Records that have been read are refused for these mistakes, and no others:
  - a stylist, branch, service or level that's unknown, or a stylist or level that's listed twice
  - two changes to a level on one day, or two transfers or two decisions for a stylist on one day
  - a decision on or before the stylist's `since`
  - a `since`, a transfer, a decision or leave after the stylist's last day
- A request is dropped if it was made after that stylist's last day, and otherwise never.
- Each client is judged once, on all of their own visits, with the stylist of their first, and the longest window among that day's services. A window has exactly its number of days outside that stylist's leave.
- Who is waiting, kept, won, excused or lost is exactly as "How it decides" and "When a stylist leaves" say, and so is how they were won. `months` shows each client who first came on or after the stylist's `since`, in the month of that visit, with the right counts. An earlier client counts only if they were handed over on or after `since`, and is then in that month.
- Evidence is exactly the latest closed months in which a client counts, up to `evidence_months` of them, since the last promotion or decision. Its counts are right.
- On any day, each of a level's terms is that of the latest change so far that gives it, or else the level's own.
- When a month ends with a stylist meeting the next level's requirements and not falling short, by that day's terms, they move up one level the next day, unless they have left. Otherwise their level changes only by a decision, on its date.
- Reviews open, are cleared and are decided exactly as "Reviews and decisions" says, until the stylist leaves, with the evidence that opened them and the right last day. So are the statuses for a review that's coming, open, overdue or about to clear. `open_reviews` lists everyone who has one, and nobody else.
- A client pays the lowest of the level's present price and the old prices that they're still promised, going by the days on which they saw that stylist. Each is the price of the level that was left, on the day before a promotion or a move up. The last day shown is that of a promise of that price. This holds with or without `prepare_quotes`. A stylist's standing lists every client who has an old price, and nobody else.
- A stylist is shown at the branch of their latest transfer, and as on leave exactly when they are. `standings` lists each stylist through their last day, and not after it.

Also proved, in [src/guarantees.stet](src/guarantees.stet):
- Nobody is shown as lost until the last day of their window has passed, and that of every service from their first day.
- No client is shown as kept or won for two stylists.
- A stylist who keeps or wins a client either served them at a later visit, or was asked for at one by their own last day. To win by request, it has to be the second.
- From the day that a client sees someone else during a stylist's leave, they aren't shown as lost to that stylist. A review that opened earlier still counts them as it did. Excusing them can still delay a promotion or bring on a review, by changing which clients are evidence.
- A promotion keeps its date, levels and evidence, whatever visits, leave, transfers, decisions, last days or changes to levels are dated from its first day on.
- Before its date, a change to a level or a decision alters nobody's level, terms, promotions, evidence, reviews or status, and no price that a client pays. Nor does a `left`, up to and including that last day.
- While an old price runs, the client pays no more than that, and no more than the level's present price. No change to a level undoes this, if it's dated on or after the promotion or move up.
- A decision never takes away a promise that was made by its date, even by that day's promotion. The client pays no more than that on any day that it runs.
- A decision is only due when the stylist falls short, and has had all of their `review_days` outside leave by the day before.
- From a decision on, no month that began before it is evidence, whether for the status, a later promotion or a later review.
- Nobody is promoted, or has a review opened, after their last day. From the next day they're shown as having left, with no open review, and keep the level and the promises that they had.
- On the day of a transfer, a stylist has the level, evidence and reviews that they'd have had by staying. Afterward, given the same visits, it can only decide whether a client whose window hadn't closed is lost or excused. Excused clients aren't counted, so that can bring a later promotion forward or put it off.

The proofs cover calls that return, and don't rule out a panic. They take Stet's own library as correct.

Only tested:
- Reading the two files and the command line, including the refusal of line breaks, and what the command prints, warns of and exits with.
- That a change or a decision alters nothing else in the `standings` of an earlier day, such as an old price's last day.
- That a last day alters nothing else in the `standings` or `months` of that day or an earlier one.
- That a chain with no leavers gets the answers that it got before `left` was added.
- That a colleague's win by request, from before a last day, still stands after it, unless the leaver kept the client.
- That a rehire's second entry takes away nobody's promotion or promise.
- That another project can add the library and call it, and that a year's quotes from a million visits take no more than five times as long as making the History.
- The order of open reviews, of old prices and of a month's clients, that nobody's review or old price is listed twice, and that of two promises of one price, the longer is shown.
- That nothing panics, on generated chains, damaged files and a million visits.

The tests also compare History with a day-by-day model that shares no code with it or its claims, on generated chains whose levels may be easier or cheaper than those below, and change over time, and whose stylists have reviews, decisions, last days and replacements.

Checked at run time: numbers' ranges and the order of a leave's dates, as they're read, and that the visits given to `NewClient.new` are in order.
