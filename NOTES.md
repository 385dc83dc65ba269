# Notes

## Open questions
None.

## Rules that must always hold
1. Awarded, waiting and expired prizes add up to the original stock, and no prize has two holders.
2. Nobody wins a prize before its moment, and the first eligible entry from then on takes it.
3. Nobody wins beyond a personal or a daily limit. A second-chance win counts toward the limit for the whole campaign, and toward no day's.
4. Submitting the same entry again returns the same result, and awards nothing more. That also holds after a restart, for every answer that was saved as README.md says.
5. Replaying the record gives the same campaign. A record is refused if its decisions were altered, or if a step is missing before its last one, repeated or out of order. Steps that an older version wrote have no positions, so the loss of one of those may go unnoticed.
6. The record's changes are exactly those made to the stock, and each listed win has the moment that its prize had.
7. A prize's new moment is never before it went stale, was forfeited or reached its deadline.
8. No entry, whatever its date, makes a prize expire in a running campaign. One that's dated at or after the final closing changes nothing about who wins, other than using up its own id.
9. A prize is collected at most once, only by the person who holds it and before any deadline. It then stays theirs for good and counts as awarded, even if they're disqualified.
10. For calls that are made in the order of their dates, how often time is passed never changes who wins.
11. A second-chance draw gives only expired prizes, and only to people who take part.
12. A disqualified person never wins again, by an entry or in a draw. Disqualifying them takes nothing from anyone else, other than by a deadline that has come.
13. A new campaign starts only if the days that expect traffic have room for the whole stock.

## Other rules

### Plans
- A day adds room for the stock if any of its periods expects traffic, even if only in the last call. Any other day adds none, even if it has no limit.
- A plan with no time for a moment to fall in is refused. Too little room is named ahead of that only if the limits fall short even with every day counted.
- When the clocks change, an opening or closing time means the first instant when the clock shows that time or a later one.

### Moments
- A prize is due from its exact moment, and stale from exactly `stale_after` later. Closed hours count toward that time.
- A stale prize's new moment is drawn from when it went stale, so it may have passed already. If no moment can fall from then on, it stays due until closing.
- A moment goes to a day whose wins and waiting prizes are below its limit. If no such day is left, it goes to any remaining day that allows wins.
- Prizes with equal deadlines go back in the order won, as do a disqualified person's. A prize that goes stale exactly at another's deadline gets its new moment first.

### Calls
- An entry wins at most one prize: the one with the earliest moment, or in a tie the lowest number.
- An entry that's over a limit is told so whether or not a prize is due. A disqualified person's is told `disqualified` ahead of any limit, and moves time as any other does.
- Forfeiting an entry whose prize has already been taken back, for any reason, changes nothing. Forfeiting one that never won is refused, and so is forfeiting a collected prize.
- Repeating an entry, a collection or a disqualification is never refused for its date.
- A forfeit that's dated at or after the deadline of a prize that's still held only lets time pass. The prize goes back at its deadline, and the record gives that as the reason.
- Anyone but the entry's own person who tries to collect is told `not_a_winner`, whatever became of the prize and whatever the date.
- A collection by the entry's own person that could be refused for several reasons is told what became of its prize first, and about `latest` last.
- A disqualification doesn't list a prize whose deadline has come, since that one is missed first.
- A draw before the final closing is refused for that, even if it's also earlier than `latest`.
- A second-chance prize is won at the time of the draw, so its deadline runs from then.
- A draw that gives out nothing is recorded as an `advance` to its time would be.

### Older records
- A campaign that an older version started with too little room carries on, though no new one can start on its plan.
- Once a step of a record has its position, a later one without is refused. So a campaign can't go back to an older version of the package, take more calls there, and then return.
- The record of a plan with a personal limit of 0 is refused as `cannot_start`, even if the first version wrote it.
- In a first-version record, a late entry whose step has changes closes the campaign on replay, as it did then. One whose step has none looks just like today's, so it doesn't move `latest`. If that entry had closed a campaign with no prize waiting, the replayed one stays open until an `advance`, a `forfeit`, a draw or a disqualification closes it.
