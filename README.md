# Stylist levels from returns

This program is for a haircut chain that promotes the stylists whose new clients come back. You give it the chain's rules and a history of visits. It works out each stylist's price level, any review that they face, and which longtime clients still get the old price after a promotion. It's a library, with a small command that drives it.

## Running it
Build the command with `stet build`. Then, from this folder, ask for the levels of the example chain:

    $ tmp/main --chain examples/chain.json --visits examples/visits.csv --on 2026-07-01 levels
    Levels on 2026-07-01
    Stylist  Branch  Level   Price  Since       Returned       Status
    Ana      Market  Senior  38.00  2026-04-01  -              Master takes 4 clients
    Ben      Harbor  Senior  38.00  2026-01-01  1 of 3 (33%)   REVIEW: Senior takes 50%
    Cleo     Market  Senior  38.00  2026-01-01  2 of 2 (100%)  Master takes 4 clients

    Old prices
    Stylist  Client  Price  Last day
    Ana      Dora    28.00  2026-09-27

Ana was promoted in April, and Dora, a longtime client, still pays her old price. Ben is under review, because too few of his new clients came back. `levels` is one of four commands:

| Command | What it shows |
|-|-|
| `levels` | It shows every stylist's level and status, and every old price. |
| `reviews` | It lists the open reviews, with the earliest last day first. |
| `stylist Ana` | It shows her promotions, reviews and decisions, her months, and what became of each new client. |
| `price Ana Dora` | It shows what Dora pays her. |

`--on` is the day to report on. It has no default, because with an old export and today's date, clients who have since come back would count as lost. If it's more than 14 days after the file's latest visit, the answer and the exit code are as usual, but standard error gets `stylist-levels: warning: the visits stop on 2026-06-18`. With no visits at all, it gets `stylist-levels: warning: there are no visits`. A run that's refused gives no warning, and nor does the library.

The command exits with 1 for a mistake in the data or an unknown stylist, and with 2 for a wrong or repeated option or an unreadable file. It exits with 3 if the report couldn't be written, or 141 if its pipe was closed. A million visits take about 2 seconds and 500 MB.

## What the chain supplies
The chain's rules and stylists are in a JSON file, such as [examples/chain.json](examples/chain.json), which has these fields:

| Field | Meaning |
|-|-|
| `branches` | It lists the branches' names. |
| `return_windows` | For each service, it gives the days that a new client has to come back. |
| `evidence_months` | A stylist is judged on at most this many months of new clients. |
| `levels` | They're listed lowest first. Each has a `price`, and the `min_return_percent` that it takes to reach and to hold it, which is only judged on `min_clients` or more. It may have `changes`, as below. |
| `old_price` | A client who saw the stylist on `min_visits` days before a promotion, the first at least `min_days` before it, keeps the old price for `keep_days`. That's the lower level's price on the day before the promotion. |
| `stylists` | Each has a `name`, their first `branch`, the `level` that the chain gave them on `since`, and any `leave`, `transfers` and `decisions`. Leave includes both its dates, and may have no `to`. One who has gone has `left`, their last day. |
| `review_days` | A review lasts for this many days, outside the stylist's leave. It may be left out. |

To change a level's terms, add to its `changes`. Editing its own fields would rewrite past promotions and old prices.

    "changes": [{"from": "2026-07-01", "price": 42, "min_return_percent": 60}]

A change has `from`, its first day, and any of `price`, `min_clients` and `min_return_percent`. What it leaves out stays as it was the day before. Changes may be in any order, but a level can't have two on one date. A change gives nobody an old price, and doesn't restart anyone's evidence.

The visits are in a CSV file, such as [examples/visits.csv](examples/visits.csv), with a row for each. The rows may be in any order, but of a client's visits on one day, the first listed counts as the earliest. `requested` is the stylist that the client asked for, if any. Include visits from before `since`, or regulars will be taken for new clients.

A name with a line break inside it is refused, at the line where its row starts, since two stray quotes would otherwise make one name of the rows between them. Other columns are ignored and may hold line breaks, so two stray quotes in one of those still swallow the rows between them, unnoticed.

Once the two files have been read, they're refused for any of these mistakes:
- A stylist, branch, service or level is unknown, or a stylist or level is listed twice.
- A level has two changes on one day, or a stylist has two transfers or two decisions on one day.
- A decision is on or before the stylist's `since`.
- A `since`, a transfer, a decision or leave comes after the stylist's last day.

## How it decides
A client is new once, at their first visit to any branch, and belongs to the stylist of that visit. Their window is the longest among that day's services, whoever gave them, and pauses during their stylist's leave. They're **waiting** through its last day. After that, the first of these applies to that stylist:

1. **Kept:** on a later day in the window, at any branch, they asked for the stylist, or saw them without asking for anyone.
2. **Excused by leave:** they have seen someone else during the stylist's leave.
3. **Excused by transfer:** in the window, they came back to the branch that the stylist had left.
4. **Lost.**

If they weren't kept, the first other stylist that they asked for in the window has **won** them, unless they were handed over when their stylist left, as below. A stylist's return rate is kept and won, out of kept, won and lost. A client who first came before a stylist's `since` doesn't count for or against that stylist, and isn't listed among their new clients, unless they were handed over to them on or after it.

New clients are grouped by the month of their first visit. A month closes when it's over and none of its clients is waiting, and the evidence is the latest closed months at the stylist's present level. After a promotion, only clients who first came on or after it are evidence. If on the last day of a month the evidence meets the next level's requirements for that day, the stylist moves up the next day. They fall short when it has enough clients for their own level, but too few returns. The price and status shown go by the terms in force on `--on`. [NOTES.md](NOTES.md) has the finer points.

## Reviews and decisions
When a month ends with a stylist falling short, by its last day's evidence and terms, a review opens the next day, unless one is open. When a month ends without them falling short, it's cleared the next day, and they can be promoted that same day. Only a decision or their leaving closes it at any other time. A review lasts for `review_days` outside their leave, counting the day that it opens, or has `no end` without `review_days` or if endless leave interrupts it. It stays open past its last day and through a transfer, and never changes a level by itself.

**`review_days` must allow time for new clients' windows to close.** A month isn't evidence until then, so with too few days, a decision falls due before anything that the stylist did during the review can count. For its first month to count, allow 31 days more than the longest return window.

[examples/reviewed.json](examples/reviewed.json) is the example chain with two additions. The first is `"review_days": 90`, which is enough for April's cuts but not its colors. With it, Ben's status changes like this:

| `--on` | His status |
|-|-|
| 2026-03-31 | `on course for review next month` |
| 2026-04-01 to 2026-06-29 | `REVIEW: Senior takes 50%` |
| 2026-06-30 | `DECISION DUE: Senior takes 50%` |

Had he stopped falling short, he'd be `on course to clear review`, or for promotion. As it is, `reviews` shows that a decision is due:

    $ tmp/main --chain examples/reviewed.json --visits examples/visits.csv --on 2026-06-30 reviews
    Reviews on 2026-06-30
    Stylist  Branch  Opened      Last day    Returned      Status
    Ben      Harbor  2026-04-01  2026-06-29  1 of 3 (33%)  DECISION DUE: Senior takes 50%

The second addition is the chain's decision, which goes in Ben's entry. Editing his `level` and `since` instead would wipe his promotions and the old prices that they promised.

    "decisions": [{"date": "2026-07-01", "level": "Junior"}]

From that day he's a Junior:

    $ tmp/main --chain examples/reviewed.json --visits examples/visits.csv --on 2026-07-01 stylist Ben
    Levels on 2026-07-01
    Stylist  Branch  Level   Price  Since       Returned  Status
    Ben      Harbor  Junior  28.00  2026-07-01  -         Senior takes 3 clients

    Reviews
    Opened      Level   Returned      Last day    Result
    2026-04-01  Senior  1 of 3 (33%)  2026-06-29  decided 2026-07-01

    Decisions
    Date        From    To
    2026-07-01  Senior  Junior

    New clients by month
    Month    State   Kept  Won  Lost  Excused  Waiting
    2026-01  closed     1    0     2        0        0

    New clients
    Client  First visit  Window ends  Outcome
    Jon     2026-01-10   2026-03-11   kept
    Kim     2026-01-17   2026-03-18   lost
    Lou     2026-01-24   2026-03-25   lost

A decision may give a lower level, the same one or a higher one, and needs no review or evidence. It closes any open review, and evidence starts afresh from the months that begin on or after it. On the first of a month, it comes after that day's promotion, opening or clearing. A move up gives old prices as a promotion would. Decisions may be in any order, but each needs a date of its own, after the stylist's `since`.

## When a stylist leaves
Keep their entry and their visits, and give them their last day with the chain:

    "left": "2026-06-15"

It's refused if their `since`, a transfer, a decision or any day of their leave comes after it, as leave with no end always does. So if you recorded a leaver with such leave, take it out. That lets the windows that it paused close, which can change answers from its first day on. `left` itself changes no answer for the last day or an earlier one. After it:

- `levels` lists neither them nor their old prices.
- They aren't promoted, and no review of theirs opens or is cleared. One that's open closes, with the Result `left 2026-06-15`, so `reviews` doesn't list it.
- `stylist` still shows their whole record, with the Status `left 2026-06-15`. `price` still answers, at their last level and with any old price.
- A request for them counts as no request, for every rule. One made on their last day or earlier still counts.
- Their new clients' windows run on, and each is kept, excused or lost for them as usual.
- The first colleague to see one of those clients again, after the last day and inside the window, at any branch, wins them. That's `won by handover`, or `won by request` if they're also the first that the client asked for, at any visit in the window. Like any won client, they count for the colleague once the window closes, in the month of their first visit.
- If the client's first request in the window came on or before the last day, they can be handed over only to the colleague they asked for. If another is first to see them after it, there's no handover, and the request wins as usual. A handover beats a request made after the last day.
- If a handed-over client's first visit was before the colleague's `since`, as with a replacement, the client joins the month of that `since`, and is listed with their real first visit. The visit that handed them over has to be on or after `since`. If it's earlier, they don't count for the colleague, and aren't passed on to anyone else.

A return is only credited once. So a client that the leaver kept isn't handed over, and one who is handed over isn't won by another colleague that they went on to ask for.

To rehire a leaver, keep their entry and its `left`, and add a second entry under a new name, with their first day back as its `since`:

    {"name": "Ben 2", "branch": "Harbor", "level": "Senior", "since": "2026-07-01"}

Their later visits use the new name, in `requested` too. Don't take out `left` or replace it with leave. That undoes their handovers, and with them any colleague's promotion and old prices that rested on those.

## What it can't record
- A change to `review_days` can't be given a date, so editing it moves the last day of every review, including past ones.
- Nothing says that a rehire's two entries are one person. Their evidence and old prices don't carry over to the new name.

## Using the library
In your own Stet project, run `stet add DIR salon/stylist_levels`, where DIR is this folder. [stylist_levels.stet](stylist_levels.stet) lists what you can import. The library reads no files and no clock.

    import time { Date }
    import salon/stylist_levels { History, read_chain, read_visits }

    fn under_review(chain_json: Str, visits_csv: Str, on: Date) -> List<Text> {
      history = History.new(read_chain(chain_json), read_visits(visits_csv))
      history.open_reviews(on).map(one => one.name)
    }

A History also has `standings`, for everyone who hasn't left, and `standing`, `months` and `quote`, for any one stylist, in [src/history.stet](src/history.stet). A standing's `career` has the stylist's `status`, `promotions`, `reviews` and `decisions`. A leaver's status is `:left(last_day)`, as is the result of a review that their leaving closed. A tally's `won` counts the outcomes `:won`, which is by request, and `:won_by_handover`. You can build the `Chain` and its `Visit`s as plain records, in place of reading them, with a `LevelChange` for each change and a `Decision` for each decision. A `Level` in an answer has the terms of one day, and no `changes`: the day that you asked about, or in a `Promotion`, a `Review` or an `AppliedDecision`, the day before it.

`History.new` follows every stylist's career once, so that a `quote` for any date takes about a microsecond. To price many visits, make one History and call `quote` for each. Preparing adds about 0.2 seconds for a million visits over ten years, and more if `evidence_months` is large or a record is dated centuries away. If you'll ask for few quotes or none, pass `prepare_quotes: false`, as the command does. The answers are the same, and each quote then takes milliseconds.

## What's proved, and what's tested
The proofs cover the library's answers, for any chain, visits and date, once the two files have been read. They cover calls that return, so they don't rule out a panic, and they take Stet's own library as correct.

### Proved: the three rules of SPEC.md
1. **A client isn't counted as lost while their return window is open.** That holds for the window of every service from their first day.
2. **Each return is credited to at most one stylist.** No client is shown as kept or won for two.
3. **A client who saw someone else during a stylist's leave doesn't count against that stylist.** This holds from the day of that visit, so a review that opened earlier still counts them as it did. Excusing them changes which clients are evidence, which can delay a promotion or bring on a review.

### Proved: the answers follow this page
- Records are refused for the mistakes listed above, and for no others.
- Each client's window, outcome and month, and each stylist's counts and evidence, are as described.
- So are the levels' terms, the promotions, the reviews and their last days, the decisions, and the statuses for a promotion or a review.
- A client pays the lowest of the present price and the old prices that they're still promised, with or without `prepare_quotes`. The last day shown is that of a promise of that price.
- The lists of stylists, open reviews and old prices have everyone they should, and nobody else. Each stylist's branch and leave are shown correctly.

### Proved: the other rules that must always hold
[NOTES.md](NOTES.md) numbers these, and [src/guarantees.stet](src/guarantees.stet) has them in the same order.
- Nobody is promoted or reviewed on too few clients, or on a month in which one of their own new clients is still waiting.
- On the day of a transfer, a stylist has the level, evidence and reviews that they'd have had by staying. Afterward, given the same visits, it only decides whether a client whose window hadn't closed is lost or excused. That can bring a later promotion forward or put it off.
- Adding a change, a transfer, a decision or a last day never takes away an old price that was promised by its date.
- Nothing dated on or after a promotion changes it. A change or a decision alters no career and no price before its date, and a last day alters none through that day.
- A decision is only due when the stylist falls short and has had all of their `review_days`. From a decision on, no month that began before it is evidence.
- Nobody is promoted, or has a review opened, after their last day, and they keep the level and the promises that they had. A request for them made after that day neither keeps nor wins them a client.

Every answer is worked out afresh from the records as they are now. So no proof protects a past promotion or an old price from a backdated record, such as a visit or a last day that's entered late, or from taking a record out. The same goes for editing what has no date of its own: the list of levels, their own fields, the windows, `evidence_months`, `old_price`, or a stylist's first `branch`, `level` or `since`.

### Only tested
- The command reads its files and options, refuses line breaks in names, and prints, warns and exits as described. The commands on this page print what's shown.
- A change, a decision or a last day alters nothing else in an earlier day's `standings` or `months`, such as an old price's last day.
- A colleague's win by request, from before a last day, still stands after it, unless the leaver kept the client.
- A rehire's second entry takes away nobody's promotion or promise.
- Open reviews, old prices and a month's clients are in order, and no review or old price is listed twice. Of two promises of one price, the longer is shown.
- Another project can add the library and call it. A year's quotes from a million visits take at most five times as long as making the History.
- Nothing panics on generated chains, damaged files or a million visits.

The tests also compare the library, on generated chains, with a day-by-day model that shares no code with it or its claims.

Numbers' ranges and the order of a leave's dates are checked at run time, as they're read. So is the order of the visits given to `NewClient.new`.

To run the proofs and all of the tests, use `stet prove --thorough` and then `stet test --thorough --scripts`.
