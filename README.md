# giveaway

A Stet package that spreads a fixed stock of prizes over a campaign, without knowing how many people will enter. Each prize gets a secret winning moment, and the first eligible entry from then on takes it. Prizes that go stale, are forfeited or aren't collected in time get new moments, and what's left at the end can be drawn among the people who lost. Every decision goes into a record that can be replayed.

It reads no clock, file or random source. You pass those in.

## Start

Add it to your project with `stet add PATH/TO/THIS/FOLDER prizes/giveaway`.

```stet
import json
import prizes/giveaway { Calendar, Campaign, Entry, Hours, Lot, Plan, Step }
import time
import tzdata

fn main() {
  calendar = Calendar {
    zone: tzdata.load("Europe/Berlin") else panic("that's a time zone"),
    first: time.date(Clock.now()),
    last: time.date(Clock.now() + 24h * 27),
    hours: [
      Hours { opens: 0h, closes: 17h, traffic: 20 },
      Hours { opens: 17h, closes: 24h, traffic: 60 },
    ],
    max_wins_per_day: 20,
  }
  plan = Plan {
    lots: [Lot { name: "bicycle", quantity: 2 }, Lot { name: "mug", quantity: 250 }],
    days: calendar.days(),
    max_wins_per_person: 1,
    stale_after: 24h,
    last_call: 3h,
    time_to_collect: 72h,
  }

  // Make a new secret for each campaign, and keep it safe. You need it to replay the record.
  secret = Random.bytes(32)
  var campaign = Campaign.new(plan, secret)

  // The time comes from your own clock, and never from the entrant.
  match campaign.enter(Entry { id: "receipt 1041", person: "customer 7", at: Clock.now() }) {
    :won(prize) => Console.print("You've won a {prize.name}!")
    :nothing_due | :over_limit(_) => Console.print("No luck this time.")
    :closed => Console.print("The giveaway isn't open.")
    :disqualified => Console.print("You can no longer take part.")
  }

  saved = campaign.record.map(step => json.encode(step))
  restored = giveaway.replay(saved.map(line => json.decode<Step>(line)), secret)
  Console.print("{restored.tally().waiting} prizes are waiting.")
}
```

A shop hands a prize over like this, and after closing you give the leftovers a second chance:

```stet
import prizes/giveaway { Campaign }

// The shop has checked who the person is, such as by having them sign in.
fn at_the_counter(edit campaign: Campaign, entry_id: Str, person: Str) -> Text {
  match campaign.collect(entry_id, person, Clock.now()) catch reason { return "Sorry, {reason}." } {
    :collected(prize) => "Hand over a {prize.name}."
    :already_collected(prize, at) => "That {prize.name} was collected at {at}."
  }
}

fn after_closing(edit campaign: Campaign) {
  for win in campaign.draw_second_chance(Clock.now()) {
    Console.print("{win.person} gets a {win.prize.name}, with the entry {win.entry_id}.")
  }
}
```

demo/main.stet plays a whole campaign with an outage, a quiet holiday, collections, forfeits and missed deadlines, prints each day, and then draws for the leftovers.

## The plan

| Setting | Meaning |
|-|-|
| `lots` | The prizes. They're numbered from 0 in this order. |
| `days` | Each day's opening periods and its `max_wins`. A `Calendar` makes them from weekly hours in a time zone. You can edit those, or list your own. |
| a period's `traffic` | The entries that you expect in an hour. Moments fall in proportion to it, so only the ratios matter. With 0, a period is open but gets no moments. |
| `max_wins_per_person`, `max_wins_per_person_per_day` | The personal limits. For any limit, `none` means that there isn't one. A personal limit of 0 is refused, but a day's `max_wins` may be 0. |
| `stale_after` | A prize that nobody has taken this long after its moment gets a new one. **When in doubt, make it a day or more.** If it's short beside the gaps between entries, prizes drift toward the end and expire. With an entry each half hour for four weeks, ten minutes lets about 120 of 280 prizes expire, and 24 hours only a few at most. |
| `last_call` | No moment is drawn, and nothing goes stale, in this much time before the final closing. Every prize that's left is then due. |
| `time_to_collect` | A winner's deadline is this long after the win, counting closed hours. It must be more than zero. With `none`, the default, there's no deadline. |

The daily limits must have room for the whole stock, or the plan is refused as `:daily_limits_below_stock`. A day counts only if one of its periods expects traffic, even if only in the last call. Any other day adds no room, even if it has no limit.

No limit or moment is ever waived, even in the last call. What's still waiting at closing expires, once you call `advance`, `forfeit`, `disqualify` or `draw_second_chance` with that time or a later one. To hand out the whole stock, give `last_call` time for plenty of entries, and set the daily limits well above the daily average, most of all on the last day. The last call is counted back from the final closing, even through closed hours or a day that allows no wins.

A plan's `closes()` and `open_day()` are only for a plan that was accepted, such as `campaign.plan`. On any other, they may panic.

## Calls

| Call | What it does |
|-|-|
| `Campaign.new(plan, secret)` | Checks the plan and draws the moments. The secret is at least 16 random bytes. |
| `enter(entry)` | Decides an entry. An id that was seen before gets its first answer, or is refused if it's from another person. A new entry that's dated at or after the final closing is answered `closed`, uses up its id and adds a step, and changes nothing else. |
| `collect(entry_id, person, at)` | Records that an entry's prize was handed over to its own person, and names it. It works after closing too, and never moves the campaign's time. |
| `uncollected()` | Lists the prizes that are still to be collected as of `latest`, in the order won, each with its entry, person and any deadline. |
| `forfeit(entry_id, now)` | Takes a prize back and gives it a new moment. After closing, it expires. It names no person, so check who is asking yourself. A collected prize is refused, as `:was_collected(at)`. |
| `disqualify(person, now)` | Lets time pass, puts a person out for good, and returns the prizes that it took back from them, each with its entry. |
| `draw_second_chance(now)` | Lets time pass, gives the expired prizes to people who lost, and returns the winners. |
| `advance(now)` | Lets time pass with no entry. The final tally needs this, since no entry closes a campaign. Call it with `campaign.plan.closes()`, once that time has come. |
| `tally()` | Counts the awarded, waiting and expired prizes. A prize is awarded whether or not it has been collected yet. |
| `prize_held_by(entry_id)` | Says what an entry holds now. An entry always repeats its first answer, even if its prize was taken back or a draw gave it one. |
| `wins()` | Lists every win by entering, with its moment, including those that were taken back. |
| `second_chance_wins()` | Lists every win in a draw, with its entry, person, prize and time, including those that were taken back. |
| `disqualifications()` | Lists the disqualified people in the order they were put out, each with the time. |
| `secret_schedule()` | Lists the waiting prizes and their moments. |
| `record` | Has one `Step` for each call that changed anything, with its `position`, counted from 0. |
| `steps_after(saved)` | Gives the rest of the record, after the number of steps that you've saved. |
| `replay(steps, secret)` | Makes the recorded calls again, and returns the campaign. If a step is missing, repeated, out of order or decided otherwise, it fails as `:differs(position)`, with the first position that's wrong. A record without its start fails as `:no_start`. |

A `Plan`, an `Outcome` and a `Step` can be written and read as JSON. Read a plan with `json.decode_strict`, so that a misspelled limit is refused.

**A JSON plan that leaves out `max_wins_per_person` has no personal limit, even when it's read strictly,** so one person could win every prize. That's how a plan with no limit is saved, and the other limits work the same way. After reading a plan, check that `plan.max_wins_per_person` is what you meant.

## Collecting

**The shop must check who the person is,** such as by having them sign in or show their customer card, and pass the name that they entered under. The package can't tell whether someone is who they say they are, and an entry's id is often easy to guess. Names are compared exactly, also for a second-chance prize.

Hand a prize over only when `collect` answers `:collected(prize)`. Collecting again, whatever the date, changes nothing and answers `:already_collected(prize, at)`. That's also what a shop hears if it retries after an answer was lost, and it can tell so by the date. These are the refusals:

| Refusal | Reason |
|-|-|
| `:not_a_winner` | The entry never won, or isn't that person's. Another person always gets this answer, whatever became of the prize and whatever the date. |
| `:was_forfeited` | Its prize was forfeited. |
| `:too_late(deadline)` | Its deadline has come. Collecting exactly then is too late. |
| `:earlier_than(latest)` | It's dated before the time that the campaign has reached. If the shop's clock is just slow, send it again with `latest`. |

Any call that moves time to or past a deadline takes that prize back, just as if you had forfeited it at the deadline. Equal deadlines go in the order won. The call's step has a `:missed_deadline` change, with the entry, the prize, the deadline and the new moment, or no moment if the prize expired.

## The second-chance draw

You can hold a draw at any time from the final closing on, and as often as you like. An earlier one is refused as `:before_closing(closes)`. It first lets time pass, and then gives out the expired prizes, lowest number first, until prizes or people run out. The rest stay expired, and a draw that gives out nothing only lets time pass.

- A losing entry is one that was told `nothing_due` or `over_limit`. A person takes part if they have one, aren't disqualified, are below `max_wins_per_person`, and have never had a second-chance prize. Wins that were taken back still count toward that limit.
- Each person has an equal chance, however often they entered. The choice comes from the secret.
- The prize is won at the time of the draw, and held by the person's first losing entry. It counts as awarded, and toward no day's limits. It's collected, forfeited or missed like any other, so draw again once the last winners' deadlines have come.

## Disqualifying

```stet
import prizes/giveaway { Campaign }

fn put_out(edit campaign: Campaign, person: Str) {
  for taken in campaign.disqualify(person, Clock.now()) {
    Console.print("The entry {taken.entry_id} loses its {taken.prize.name}.")
  }
}
```

You can disqualify someone before they've entered, or after closing. A time before `latest` is refused as `:earlier_than(latest)`. It adds one step, and can't be undone. Doing it again, whatever the date, changes nothing and lists no prizes. If the first answer was lost, it's in that step.

- It first lets time pass. A prize whose deadline has come by then is missed as usual, and isn't listed.
- Each prize that they have still to collect then goes back as if you had forfeited it, in the order won, second-chance ones too. The wins stay in the lists, and still count toward the day's limit.
- **A prize that they've already collected stays theirs,** still counts as awarded, and isn't listed.
- Their new entries are answered `disqualified`, ahead of any limit, or `closed` outside the opening hours. Such an entry uses up its id, adds a step and moves time as any other does. An earlier entry still repeats its first answer, even `won`, so hand a prize over only by `collect`.
- They take no part in any later draw, and the others still have equal chances.

## Running it for real

- **Save before you answer.** After each call, append `steps_after(saved)` to your storage, where `saved` is how many steps it has, and only then tell the entrant, the shop or a draw's winners. Save each step whole, with its `position`. There may be none to save, as for a repeated entry. If saving fails, give no answer, and the next save will include those steps. After a restart, replay what was saved.
- **Keep one campaign, and call it in turn.** Tasks can share it through `shared port Desk = Campaign { enter, collect, forfeit, steps_after }`. Let only one of them count and append steps at a time, as tests/saving_from_tasks.tests does with a semaphore. A `Campaign` can't be copied, but two that were started or replayed alike would award the same prizes twice.
- **Time only goes forward.** A call with a time before `campaign.latest` fails with `:earlier_than(latest)` and changes nothing, so you can send it again with that time. An `advance`, a `forfeit`, a disqualification or a draw at or after the final closing ends the campaign for good.
- **A wrong date before the final closing still moves time,** also in closed hours, since the package can't know that it's wrong. An entry that's dated a week ahead skips that week: it may win a prize that's due by then, and earlier entries are refused from then on.
- **A wrong date before the final closing can cost winners their prizes.** Every uncollected prize whose deadline it skips is taken back, and that can't be undone. The same goes for an `advance`, a `forfeit`, a disqualification or a draw with a wrong date, also after closing.
- **Report a collection as it happens.** Once time has passed its deadline, it's too late, whatever date you give it.
- **Don't let winners choose when they forfeit.** A prize that's forfeited when no moment can fall any more, as in the last call or in final hours with a traffic of 0, is due at once. A winner who picks that time can pass it to a friend. So can one whose deadline falls then, by not collecting.
- **Name people by an account id.** "Ann" and "ann" are two people, each with their own limit.
- **Keep the secret private until the last draw, and the record at least until closing.** Either one gives away the moments, and the secret also decides who wins each draw. Afterward, anyone with both can check each decision.
- **Guard the record against a cut-off end and against forging.** A replay refuses a record with a step missing before its last one, or with steps repeated or out of order. It can't tell if the last steps are missing: if one was a collection, that prize can be collected again. Nor can it tell if someone has deliberately changed a name or a limit, or removed a step and renumbered the rest, in a way that alters no other decision.
- **Older plans and records still open.** Steps that were written without a `position` stay so, and the loss of one may go unnoticed. The steps that you add to such a record have theirs, and are checked. Records from before collecting was added have no deadline, and their prizes can be collected and drawn. They don't say which prizes were handed over, so each one that's held is listed as uncollected until you call `collect`. The first version let a late entry close a campaign, and such a record gives the same tally, holders and answers as it did. So on a plan with no deadline, a replay accepts a late entry's step that has no `position` either with that closing's changes or with none. A campaign that an older version started with too little room carries on too, though no new one can start on its plan.

Everything is kept in memory. Running a million entries for 100,000 prizes, and then replaying them through JSON beside the original, takes about 2 seconds and 1 GB. With 500,000 people, most deadlines missed, and draws until everyone has had a prize, it's about 5 seconds and 1.8 GB. The first draw with a prize to give goes through all the entries once, and the first disqualification through all the wins. A million entries with 250,000 people disqualified take about 2 seconds and 800 MB.

## What's proved

These hold for every plan and every sequence of calls that return, while a campaign stays in memory. That it carries on the same after a restart is only tested, and needs the whole record to have been saved.

**Winning**
- Awarded, waiting and expired prizes add up to the stock, and each prize is in exactly one of those places.
- A plan whose limits would stop even the first win, such as a personal limit of 0, is refused.
- A new campaign starts only if the limits of the days that expect traffic have room for the whole stock.
- No entry wins before the prize's moment, or outside the opening hours.
- No entry wins beyond a personal limit or a day's limit. A day means its opening hours, which can run past midnight, so one calendar date may see more wins.
- Submitting the same entry again returns the same result and changes nothing, whatever happened in between.
- An eligible new entry wins if a prize is due and hasn't gone stale. It's eligible if it's in the opening hours, within the limits, not earlier than `latest`, and not from a disqualified person.
- A new entry that doesn't win is given a true reason, though which limit it names is only tested. `nothing_due` means that it was eligible, and that no prize was due once the stale ones had their new moments.
- No call of `enter`, whatever its date, makes a prize expire or ends the campaign. Replaying a first-version record still does, where a late entry did so then.
- An entry that's dated at or after the final closing changes nothing but the record and the answer that's kept for its own id.
- A winner only loses a prize that they haven't collected, and only by a forfeit, its deadline or being disqualified.
- Forfeiting an uncollected prize is accepted unless it's dated before `latest`.

**Collecting and deadlines**
- `collect` answers `:collected` exactly when the named person made the entry, it holds an uncollected prize, and the date is before any deadline and not before `latest`. It never moves time.
- If the entry isn't that person's, or never won, `collect` changes nothing and is refused as `:not_a_winner`.
- A collected prize stays with that entry for good, so it's never collected twice. If its person collects again, that changes nothing, and answers with the prize and the first date.
- A deadline is exactly `time_to_collect` after the win. Once `latest` reaches it, an uncollected prize is taken back, and the record gives the right deadline.
- A prize that misses its deadline gets a moment from the deadline until closing, or expires if the deadline is from closing on.
- `uncollected()` lists exactly the prizes that are held and haven't been collected.

**The draw**
- A draw is accepted exactly from the final closing on, unless it's earlier than `latest`.
- It gives only expired prizes, and only to people who take part, each of whom then holds the prize by a losing entry of their own.
- Nobody has two second-chance prizes, or is taken beyond the personal limit by one.
- It only leaves a prize expired if nobody is left to take part, and those that it leaves have higher numbers than those that it gave.

**Disqualifying**
- A disqualified person stays so, never wins again by an entry or in a draw, and has no prize left to collect. They keep what they had already collected.
- Their new entries are answered `disqualified` in the opening hours, and `closed` outside them. An earlier entry still repeats its first answer, even `won`.
- Disqualifying one person takes no prize from anyone else, unless its deadline has come. It disqualifies nobody else, and changes nobody else's wins, or whether they take part in a draw.
- The answer lists exactly the person's uncollected prizes whose deadlines haven't come. Each gets a moment from then until closing, or expires from closing on.
- A first disqualification is accepted unless it's earlier than `latest`. Another of the same person changes nothing and lists nothing.

**Moments**
- A moment falls in opening hours that expect traffic, before the last call, on a day that allows wins. The exception is a prize that's taken back before closing with no such time left: it's due at once.
- A waiting prize only gets a new moment when it's stale, and then always does if there's time left for one. The new moment is never before the prize went stale. It can be before the time of the call that noticed.
- A prize that's forfeited before closing, and before any deadline, waits for a moment from then until closing. Nothing expires before closing, and nothing is left waiting once `latest` has reached it.
- A moment goes to a day whose wins and waiting prizes are below its limit, if such a day has time left. This is proved in part: the function that picks the day, and the days' counts between calls. That every moment is picked by that function, with the right counts, is only tested.

**The record**
- A refused call changes nothing. Any call that changes something adds one step, which has its arguments and its answer, and no recorded step ever changes. A collection's step leaves out the person, who is the entry's. A draw with no winners, or a forfeit from the prize's deadline on, is recorded as time passing. That a draw with no winners has no say in later ones is only tested.
- `steps_after(n)` gives exactly the record's steps after the first n.
- Following the record's steps puts each prize exactly where the campaign has it, with the same moment or holder. `secret_schedule()` and `prize_held_by()` agree with that.
- `wins()` lists exactly the record's winning entries, in order, each with the moment that its prize had when it was won. `second_chance_wins()` lists exactly the winners of the record's draws, in order, and `disqualifications()` exactly its disqualifications.
- Each step that this version adds has its position, also after a replay of an older record. A replay only accepts such a step at the position where it was written, so none can be missing before it.
- An altered plan can't make a replay create more prizes than the record's first step lists.

Every replay checks that the rebuilt campaign has exactly the record that it was given. That doesn't show that the record still has its end, or wasn't forged, as "Running it for real" explains.

The main claims are in src/campaign.stet, with those on replays in src/replay.stet, and their terms are in src/rules.stet, src/audit.stet, src/awards.stet, src/second_chance.stet and src/plan.stet.

## What's only tested

Generated campaigns are compared with a slow model of the spec, and examples cover the rest.

- Moments depend on the secret, and are spread in proportion to the expected traffic.
- Which of several due prizes an entry gets, which limit or refusal is named, and that each prize has its lot's name.
- How often you let time pass never changes who wins, for calls that are made in the order of their dates. A missed deadline has the same result as a forfeit at that time, and equal deadlines go in the order won.
- Each person in a draw has the same chance, also after a disqualification, the prize goes to their first losing entry, and the prizes are given in order of number.
- `uncollected()` is in the order won. A disqualification takes prizes back in that order, and gives them the same moments as forfeits would.
- `tally()` gives each of its three counts the right name.
- An honest record always replays, also by way of JSON, and the replayed campaign carries on as the original does. So a repeated entry gets its first answer after a restart. Older versions' records replay too.
- A refused replay names the first position that's wrong, and a step keeps its position by way of JSON.
- A good plan starts, and one with a short secret is refused. A plan that starts hands out its whole stock if nothing goes stale or is taken back, and a crowd comes at the end of each period that expects traffic.
- The calendar's handling of time zones, and tasks that share a campaign and save it.

No proof says that a call returns: some indexes and sums are checked at run time, and aren't proved safe. The secrecy of the moments and the draws rests on HMAC-SHA-256 from Stet's library, which hasn't had a cryptographer's review.
