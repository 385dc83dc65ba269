# Notes

## Open questions
- **Does a forfeited win still count toward the limits?** Here it does, for the person and for the day, so that someone who was disqualified doesn't get another go. The cost is that daily limits which add up to exactly the stock leave no room to award a forfeited prize again.
- **What if too few people enter?** The spec wants exactly the stock handed out, but also has expired prizes. Here no limit or moment is ever waived, and what's left at closing expires. A plan's `last_call` makes that unlikely, unless the daily limits leave little room. The README's plan with 9 wins a day, which is exactly its stock, let prizes expire in 20 of 50 simulated runs with 21,000 entries each. The alternative is to lift the daily limit in the last call.
- **Should the last call only count time in which someone can win?** Here it's counted back from the final closing, so a last day that allows no wins wastes it. With 2,100 entries, the README's plan then let prizes expire in 8 of 50 runs, and otherwise in none. Changing it would change such a plan's moments, so its saved record would no longer replay.
- **Should a record show that it was tampered with?** Here it still replays with a winner or a prize renamed, or with its last steps cut off, and those steps' prizes are then awarded again. To catch that, the organizer would have to publish a hash of the plan and the secret at the start, and of the record as it grows.
- **May a forfeit in the last call make its prize due at once?** Here it does, so a winner who chooses when to forfeit can pass the prize to a friend. A hidden moment would stop that, but the prize would more often expire.
- **Who decides that a prize is forfeited?** Here the caller does. The package keeps no deadline for collecting a prize.
- **May a stale prize's new moment have passed already?** Here it may. It's never before the prize went stale, but it can be before the call that noticed. If it were drawn from the call's time, each rare entry would push the stale prizes ahead of itself, and calling `advance` would change who wins.

## Rules that must always hold
1. Awarded, waiting and expired prizes add up to the original stock, and no prize has two holders.
2. Nobody wins a prize before its moment.
3. Nobody wins beyond a personal or a daily limit.
4. Submitting the same entry again returns the same result, and awards nothing more, also after a restart.
5. The first eligible entry after a prize's moment takes it.
6. Replaying the record gives the same campaign, and a record whose decisions were altered is refused.
7. The record's changes are exactly those made to the stock, and each listed win has the moment that its prize had.
8. A prize's new moment is never before it went stale or was forfeited.
9. An answer that was saved as README.md says is given again after a restart.
10. No entry, whatever its date, makes a prize expire in a running campaign.
11. An entry dated at or after the final closing changes nothing about who wins, other than using up its own id.

## Other rules
- An entry wins at most one prize: the one with the earliest moment, or in a tie the lowest number.
- A prize is due from its exact moment, and stale from exactly `stale_after` later. Closed hours count toward that time.
- A stale prize's new moment is drawn from when it went stale. If no moment can fall from then on, it stays due until closing.
- A prize that's forfeited when no moment can fall any more, but before closing, is due at once.
- A moment goes to a day whose wins and waiting prizes are below its limit. If no such day is left, it goes to any remaining day that allows wins.
- A plan whose daily limits add up to less than its stock is refused, and so is one with no time for a moment to fall in.
- The record of a plan with a personal limit of 0 is refused as `cannot_start`, even if the first version wrote it.
- An entry that's over a limit is told so whether or not a prize is due.
- An entry outside the opening hours uses up its id, and is always answered `closed`.
- A new entry dated at or after the final closing is still refused if it's earlier than `latest`.
- In a first-version record, a late entry whose step has changes closes the campaign on replay, as it did then. One whose step has none looks just like today's, so it no longer moves `latest`. If that entry had closed a campaign with no prize waiting, the replayed one stays open until an `advance` or a `forfeit` closes it.
- Forfeiting an entry twice changes nothing. Forfeiting one that never won is refused.
- Hours that run past midnight count toward the day that they're listed for.
- When the clocks change, an opening or closing time means the first instant when the clock shows that time or a later one.
