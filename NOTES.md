# Notes

## Open questions
- **Should a review ever lower a level by itself?** The spec names reviews but no demotions, so the program only flags the stylist. The chain records what it decides by changing that stylist's `level` and `since`.
- **Does leave excuse a client whose window had already closed?** The spec says "never", so it does: from the day that a lost client sees someone else during the stylist's leave, they stop counting against that stylist. Earlier months' promotions aren't decided again.
- **Does a client who waits out a stylist's leave get longer to return?** Here they do: days of leave don't use up a window. Otherwise a long leave would lose every client who waited for that stylist.
- **Is a client lost if their stylist transfers and they never come back at all?** Here they are. Only those who came back to the branch that the stylist left are excused, since excusing all would leave only the returns to count.

## Rules that must always hold
1. A client isn't counted as lost while their return window is open.
2. Each return is credited to at most one stylist.
3. A client who saw someone else during a stylist's leave never counts against that stylist.
4. Nobody is promoted or reviewed on too few clients, or on a month whose clients can still return.
5. A stylist who transfers keeps their level and their evidence.
6. A longtime client keeps the old price for the whole time promised, and never pays more than a stranger.
7. What happens later never changes a promotion that has been made.
