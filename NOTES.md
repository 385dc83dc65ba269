# Notes

## Open questions
None.

## Rules that must always hold
1. Awarded, waiting and expired prizes add up to the original stock, and no prize has two holders.
2. Nobody wins a prize before its moment.
3. Nobody wins beyond a personal or a daily limit.
4. Submitting the same entry again returns the same result, and awards nothing more, also after a restart.
5. The first eligible entry after a prize's moment takes it.
6. Replaying the record gives the same campaign, and a record whose decisions were altered is refused.
7. The record's changes are exactly those made to the stock, and each listed win has the moment that its prize had.
8. A prize's new moment is never before it went stale or was forfeited.
9. An answer that was saved as README.md says is given again after a restart.
10. No entry, whatever its date, makes a prize expire in a running campaign.
11. An entry dated at or after the final closing changes nothing about who wins, other than using up its own id.

## Other rules
- An entry wins at most one prize: the one with the earliest moment, or in a tie the lowest number.
- A prize is due from its exact moment, and stale from exactly `stale_after` later. Closed hours count toward that time.
- A stale prize's new moment is drawn from when it went stale, so it may have passed already. If no moment can fall from then on, it stays due until closing.
- A prize that's forfeited when no moment can fall any more, but before closing, is due at once.
- A forfeited win still counts toward the person's and the day's limits.
- A moment goes to a day whose wins and waiting prizes are below its limit. If no such day is left, it goes to any remaining day that allows wins.
- A plan whose daily limits add up to less than its stock is refused, and so is one with no time for a moment to fall in.
- The record of a plan with a personal limit of 0 is refused as `cannot_start`, even if the first version wrote it.
- An entry that's over a limit is told so whether or not a prize is due.
- An entry outside the opening hours uses up its id, and is always answered `closed`.
- A new entry dated at or after the final closing is still refused if it's earlier than `latest`.
- In a first-version record, a late entry whose step has changes closes the campaign on replay, as it did then. One whose step has none looks just like today's, so it no longer moves `latest`. If that entry had closed a campaign with no prize waiting, the replayed one stays open until an `advance` or a `forfeit` closes it.
- Forfeiting an entry twice changes nothing. Forfeiting one that never won is refused.
- Hours that run past midnight count toward the day that they're listed for.
- When the clocks change, an opening or closing time means the first instant when the clock shows that time or a later one.
