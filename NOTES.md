# Notes

## Open questions
None.

## Rules that must always hold
1. Awarded, waiting and expired prizes add up to the original stock, and no prize has two holders.
2. Nobody wins a prize before its moment.
3. Nobody wins beyond a personal or a daily limit. A second-chance win counts toward the limit for the whole campaign, and toward no day's.
4. Submitting the same entry again returns the same result, and awards nothing more, also after a restart.
5. The first eligible entry after a prize's moment takes it.
6. Replaying the record gives the same campaign, with its collections, missed deadlines, draws and disqualifications, and a record whose decisions were altered is refused.
7. The record's changes are exactly those made to the stock, and each listed win has the moment that its prize had.
8. A prize's new moment is never before it went stale, was forfeited or reached its deadline.
9. An answer that was saved as README.md says is given again after a restart.
10. No entry, whatever its date, makes a prize expire in a running campaign.
11. An entry dated at or after the final closing changes nothing about who wins, other than using up its own id.
12. A prize is collected at most once, only by the person who holds it and before any deadline, and then stays theirs for good.
13. For calls that are made in the order of their dates, how often time is passed never changes who wins.
14. A draw gives only expired prizes, only to people who take part, and never beyond a personal limit.
15. A disqualified person never wins again, by an entry or in a draw.
16. Disqualifying one person takes nothing from anyone else, other than by a deadline that has come.
17. A new campaign starts only if the days that expect traffic have room for the whole stock.
18. A record never replays with a step missing before its last one, repeated or out of order. In one that an earlier version began, this holds for the steps that were added since.
19. A prize that was already collected stays with a person who is then disqualified. It counts as awarded, and isn't in the disqualification's answer.

## Other rules
- An entry wins at most one prize: the one with the earliest moment, or in a tie the lowest number.
- A prize is due from its exact moment, and stale from exactly `stale_after` later. Closed hours count toward that time.
- A stale prize's new moment is drawn from when it went stale, so it may have passed already. If no moment can fall from then on, it stays due until closing.
- A prize that's forfeited when no moment can fall any more, but before closing, is due at once.
- A win that was forfeited, missed its deadline or was taken back by a disqualification still counts toward the person's and the day's limits.
- A moment goes to a day whose wins and waiting prizes are below its limit. If no such day is left, it goes to any remaining day that allows wins.
- A plan with no time for a moment to fall in is refused. Too little room is named ahead of that only if the limits fall short even with every day counted.
- Once a step of a record has its position, a later one without is refused. So a campaign can't go back to an earlier version of the package, take more calls there, and then return.
- The record of a plan with a personal limit of 0 is refused as `cannot_start`, even if the first version wrote it.
- An entry that's over a limit is told so whether or not a prize is due. A disqualified person's is told `disqualified` instead.
- An entry from before its person was disqualified still repeats its first answer, even if that was `won`.
- An entry outside the opening hours uses up its id, and is always answered `closed`.
- A new entry dated at or after the final closing is still refused if it's earlier than `latest`.
- In a first-version record, a late entry whose step has changes closes the campaign on replay, as it did then. One whose step has none looks just like today's, so it no longer moves `latest`. If that entry had closed a campaign with no prize waiting, the replayed one stays open until an `advance`, a `forfeit`, a draw or a disqualification closes it.
- Forfeiting an entry twice changes nothing, and nor does forfeiting one whose prize was taken back at its deadline or by a disqualification. Forfeiting one that never won is refused.
- A forfeit that's dated at or after the deadline of a prize that's still held only lets time pass. The prize goes back at its deadline, and the record gives that as the reason.
- A prize that goes stale exactly at another's deadline gets its new moment first.
- A collection that's reported after time has passed its deadline is refused, whatever its date.
- A collection by the entry's own person that could be refused for several reasons is told what became of its prize first, and about `latest` last.
- A draw before the final closing is refused for that, even if it's also earlier than `latest`.
- A draw that gives out nothing is recorded as an `advance` to its time would be.
- Hours that run past midnight count toward the day that they're listed for.
- When the clocks change, an opening or closing time means the first instant when the clock shows that time or a later one.
