# Reviews

## 2027-01-08, after disqualifying was added
No bug found.

Tried, through callers that aren't committed:
- 3,318 random campaigns of 250 calls, with limits, deadlines, draws, disqualifications and many ties. Each ran four ways: plainly, restarted from JSON again and again, with time passed every half hour, and with forfeits by hand before each disqualification. The answers and winners agreed.
- Saving and replaying the earliest and latest dates, durations from a microsecond to forever, odd names (empty, NUL, quotes, 2 MB), and a step with four million changes.
- Round-the-clock calendars for 35 years in 11 time zones, some with changes at midnight or a skipped day. None had a gap or an overlap.
- A draw between disqualifications, over 20,000 secrets. The five people had equal shares, however often they entered.
- 100,000 prizes over up to five years with tight daily limits (13 s at worst), the three million-entry runs, the demo, and README.md's samples from another project.

### For the owner to decide
An owner could fairly want each of these as it is, but each could hurt. "Four mugs" is the plan in TICKET.md.

1. **A replay doesn't notice some steps that are missing from the middle of a record.** Four mugs, with no deadline: a1 wins at 16:00 and is collected at 16:01, Cy is disqualified at 16:02, and Bob wins at 16:05. Without the collection's step, the record replays, and `collect` hands a1's mug over again. Without the disqualification's, it replays, and Cy wins. It also replays with the personal limit taken out of its plan. You accepted renaming and a cut-off end, but not these. Should a replay refuse them, or is guarding against them your job too?
2. **A cheat's wins use up the daily limits even once they're taken back, so those prizes can expire.** Take 280 prizes over 28 days, with an entry a minute and no deadline. A bot makes all of the first week's entries, and is disqualified after the third. On average 70 prizes expire with a daily limit of 10, 32 with 15, and 1 with 20. Only a draw gives them out. Should a disqualification free those places?
3. **A wrong date on a disqualification ends the campaign.** Four mugs: Bob wins at 16:00, and Ann is disqualified with the year mistyped as 2028. Bob loses his mug, and all four expire, for good. A disqualified person's own entry can cost others too: dated 16:59, it's answered `disqualified`, and Bob loses his mug. Should these move time?
4. **A cheat who collects quickly keeps the prize.** Ann wins a1 and a2, collects a1, and is disqualified. The answer lists only a2, and a1 still counts as awarded. This is the open question in NOTES.md. Sent again, a2 still answers `won`, so a shop that goes by that answer, and not by `collect`, would hand over a mug that's back in the stock.
5. **A prize can be due at once well before the last call.** If 12:00 to 17:00 is open with a traffic of 0, a mug that's forfeited at 13:00 is due at 13:00, so its winner can pass it to a friend. NOTES.md has the rule, but README.md warned only of the last call.
6. **A plan in JSON that leaves out `max_wins_per_person` has no personal limit,** even with `json.decode_strict`. In code, that setting can't be left out. Should JSON need it too?
