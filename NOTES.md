# Notes

## Open questions
- **Does a forfeited win still count toward the limits?** Here it does, for the person and for the day, so that someone who was disqualified doesn't get another go. The cost is that daily limits which add up to exactly the stock leave no room to award a forfeited prize again.
- **What if too few people enter?** The spec wants exactly the stock handed out, but also has expired prizes. Here no limit or moment is ever waived, and what's left at closing expires. A plan's `last_call` makes that unlikely.
- **Who decides that a prize is forfeited?** Here the caller does. The package keeps no deadline for collecting a prize.

## Rules that must always hold
1. Awarded, waiting and expired prizes add up to the original stock, and no prize has two holders.
2. Nobody wins a prize before its moment.
3. Nobody wins beyond a personal or a daily limit.
4. Submitting the same entry again returns the same result, and awards nothing more.
5. The first eligible entry after a prize's moment takes it.
6. Replaying the record gives the same campaign, and a record whose decisions were altered is refused.
