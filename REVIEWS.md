# Reviews

The owner has settled every question in the two reviews of 2027-01-08. A plan with too little room, a stranger's collection and a lost step are now refused, and README.md warns of a short `stale_after` and of a missing personal limit. The rest stay as built.

## 2027-01-08, after disqualifying was added
No bug found.

Tried, through callers that aren't committed:
- 3,318 random campaigns of 250 calls, with limits, deadlines, draws, disqualifications and many ties. Each ran four ways: plainly, restarted from JSON again and again, with time passed every half hour, and with forfeits by hand before each disqualification. The answers and winners agreed.
- Saving and replaying the earliest and latest dates, durations from a microsecond to forever, odd names (empty, NUL, quotes, 2 MB), and a step with four million changes.
- Round-the-clock calendars for 35 years in 11 time zones, some with changes at midnight or a skipped day. None had a gap or an overlap.
- A draw between disqualifications, over 20,000 secrets. The five people had equal shares, however often they entered.
- 100,000 prizes over up to five years with tight daily limits (13 s at worst), the three million-entry runs, the demo, and README.md's samples from another project.

### For the owner to decide
An owner could fairly want each of these as it is, but each could hurt. "Four mugs" is the plan in TICKET.md.

1. **A replay doesn't notice some steps that are missing from the middle of a record.** Four mugs, with no deadline: a1 wins at 16:00 and is collected at 16:01, Cy is disqualified at 16:02, and Bob wins at 16:05. Without the collection's step, the record replays, and `collect` hands a1's mug over again. Without the disqualification's, it replays, and Cy wins. It also replays with the personal limit taken out of its plan. You accepted renaming and a cut-off end, but not these. Should a replay refuse them, or is guarding against them your job too?
2. **A cheat's wins use up the daily limits even once they're taken back, so those prizes can expire.** Take 280 prizes over 28 days, with an entry a minute and no deadline. A bot makes all of the first week's entries, and is disqualified after the third. On average 70 prizes expire with a daily limit of 10, 32 with 15, and 1 with 20. Only a draw gives them out. Should a disqualification free those places?
3. **A wrong date on a disqualification ends the campaign.** Four mugs: Bob wins at 16:00, and Ann is disqualified with the year mistyped as 2028. Bob loses his mug, and all four expire, for good. A disqualified person's own entry can cost others too: dated 16:59, it's answered `disqualified`, and Bob loses his mug. Should these move time?
4. **A cheat who collects quickly keeps the prize.** Ann wins a1 and a2, collects a1, and is disqualified. The answer lists only a2, and a1 still counts as awarded. This is the open question in NOTES.md. Sent again, a2 still answers `won`, so a shop that goes by that answer, and not by `collect`, would hand over a mug that's back in the stock.
5. **A prize can be due at once well before the last call.** If 12:00 to 17:00 is open with a traffic of 0, a mug that's forfeited at 13:00 is due at 13:00, so its winner can pass it to a friend. NOTES.md has the rule, but README.md warned only of the last call.
6. **A plan in JSON that leaves out `max_wins_per_person` has no personal limit,** even with `json.decode_strict`. In code, that setting can't be left out. Should JSON need it too?

## 2027-01-08, a second look at the same code
No bug found.

Tried, through callers that aren't committed:
- Older records. 18,376 random campaigns were run and saved by four earlier commits, and replayed by today's package. Each had the same tally, wins, moments, holders and repeated answers.
- 20,000 random plans against a separate model in Python, with periods as short as a microsecond, so that moments, deadlines and closings tie. The same 4,660 were refused. In the rest, every answer and moment agreed after every call, and every draw went to people who take part.
- 45,491 records, each with one part changed, removed or repeated. None caused a panic, and none with an altered moment or entry's answer was accepted.
- Badly written JSON plans, and a caller in another project that tries to copy, print or edit a campaign, or to call `replay_closing_entry`. Nothing harmful got through.
- Night hours in 598 time zones for 2023 and 2024, against Python. Only Moldova differed, where the two copies of the zone data disagree.
- 100,000 prizes with a period for each minute, a lot for each prize, 100,000 equal deadlines, and a `stale_after` of a microsecond (8 s at worst).

### For the owner to decide
These are besides the six above. "Four weeks" is 280 prizes over 28 days from a Monday, open from 09:00 to 17:00. A person may win once, prizes go stale after an hour, the last call is two hours, and a new person enters each minute. Numbers of expired prizes are over 20 secrets.

1. **A plan that can't hand out its stock may still start.** The check on daily limits counts days on which no moment can fall. Take four weeks, with a traffic of 0 at weekends. With a daily limit of 10, 60 prizes expired every time, and with 12, 16 did. With a weekend traffic of 1 against 1,000, at most 2 did. Only a draw gives them out. Should such a plan be refused?
2. **Anyone who knows a winning entry's id can collect its prize.** `collect` takes no person, and its answer names none. Ann wins with "receipt 1041", as in README.md's sample. A stranger tries "receipt 1040" and then "receipt 1041", and is answered `collected`. Ann is then told `already_collected`. Rule 12 says "only by its holder", but README.md's `at_the_counter` checks nobody, and nothing tells a shop to. It can look the person up in `uncollected()`, which takes 15 ms a call after 100,000 wins, even when it's empty. Should `collect` check the person, or README.md ask the shop to?
3. **A disqualified person can still block other people's entries.** Four mugs: a cheat is disqualified at 08:00, and sends "receipt 1042" at 15:00. Bob's real "receipt 1042" is refused as `id_reused` at 16:00, with all four mugs due. The ticket asks for the id to be used up, and anyone can do the same. Should README.md warn against ids that an entrant can guess and type in?
4. **A draw with a wrong date gives away the whole stock.** Four weeks, with a daily limit of 20: after the second day, a draw is dated 2028. All 255 waiting prizes go to people from those two days, and nobody can win by entering again. README.md says that this ends the campaign, but not that it hands out what was waiting. Should a draw need the campaign to have been closed first?
5. **After an upgrade, a disqualification can take back a prize that has left the shop.** A record from before collecting was added doesn't say what was handed over. Ann, Bob, Cy and Di win four mugs at 16:00 in such a record, and Ann takes hers home. It's replayed, and she's disqualified at 16:10. Ed wins the same mug at 16:11, and `collect` says to hand it over. Should README.md say to record the earlier handovers before anything else?
6. **Far fewer entries than expected can leave much of the stock unwon, even with more entrants than prizes.** Take four weeks with no daily limit and an entry each half hour, which is 448 people. On average 121 prizes expired with a `stale_after` of 10 minutes, 7 with an hour, and almost none with 24 hours. README.md says to allow several times the usual gap, but SPEC.md says that the number of entrants isn't known, and the plan can't be changed once it has started. Should README.md advise a long `stale_after` when in doubt?
