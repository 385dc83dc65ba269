# giveaway

This Stet package hands out a fixed stock of prizes over a campaign of days or weeks, without knowing how many people will enter. Each prize gets a secret winning moment, and the first eligible entry from then on takes it. A prize gets a new moment if nobody takes it for too long, or if its winner gives it up or doesn't collect it. What's left at the end can be drawn among the people who lost.

The package reads no clock, file or random source, so you pass in the time and a secret. Every decision goes into a record, which you save, and can replay after a restart or for an audit.

## A first campaign

Add the package to your project with `stet add PATH/TO/THIS/FOLDER prizes/giveaway`. This program then plays a whole campaign. Its times are made up. In a real one, take each from your own clock with `Clock.now()`, and never from the entrant.

```stet
import json
import time
import tzdata
import prizes/giveaway { Calendar, Campaign, Entry, Hours, Lot, Plan, Step }

fn march_plan() -> Plan {
  calendar = Calendar {
    zone: tzdata.load("Europe/Berlin") else panic("that's a time zone"),
    first: time.Date { year: 2027, month: 3, day: 1 },
    last: time.Date { year: 2027, month: 3, day: 28 },
    hours: [
      Hours { opens: 9h, closes: 17h, traffic: 20 },
      Hours { opens: 17h, closes: 22h, traffic: 60 },
    ],
    max_wins_per_day: 20,
  }

  Plan {
    lots: [Lot { name: "mug", quantity: 100 }],
    days: calendar.days(),
    max_wins_per_person: 1,
    stale_after: 24h,
    last_call: 3h,
    time_to_collect: 72h,
  }
}

// The list stands in for your storage.
fn save(campaign: Campaign, edit saved: List<Text>) {
  for step in campaign.steps_after(saved.size) { saved.push(json.encode(step)) }
}

fn submit(edit campaign: Campaign, edit saved: List<Text>, entry: Entry) {
  outcome = campaign.enter(entry)
  save(campaign, edit saved)
  match outcome {
    :won(prize) => Console.print("{entry.person} has won a {prize.name}!")
    :nothing_due | :over_limit(_) => Console.print("No luck this time, {entry.person}.")
    :closed => Console.print("The giveaway isn't open.")
    :disqualified => Console.print("You can no longer take part.")
  }
}

fn main() {
  // Make a new secret for each campaign, and keep it safe. You need it to replay the record.
  secret = Random.bytes(32)
  var campaign = Campaign.new(march_plan(), secret), saved = List<Text>()
  opens = campaign.plan.days[0].periods[0].opens
  closes = campaign.plan.closes()

  submit(edit campaign, edit saved, Entry { id: "k7Qx2m", person: "bob", at: opens })
  submit(edit campaign, edit saved, Entry { id: "Zp94tw", person: "ann", at: closes - 1h })

  // Ann comes to the shop, which has checked who she is.
  collection = campaign.collect("Zp94tw", "ann", closes - 30m)
  save(campaign, edit saved)
  match collection {
    :collected(prize) => Console.print("Hand over a {prize.name}.")
    :already_collected(prize, at) => Console.print("That {prize.name} was collected at {at}.")
  }

  // After a restart, the saved record gives the same campaign.
  campaign = giveaway.replay(saved.map(line => json.decode<Step>(line)), secret)

  wins = campaign.draw_second_chance(closes)
  save(campaign, edit saved)
  for win in wins {
    Console.print("{win.person} gets a {win.prize.name} in the draw.")
  }

  Console.print("{campaign.tally().expired} prizes are left over.")
}
```

It prints this:

```text
No luck this time, bob.
ann has won a mug!
Hand over a mug.
bob gets a mug in the draw.
98 prizes are left over.
```

A call that's refused fails with a reason that you can catch and print. demo/main.stet plays a busier campaign, with an outage, forfeits and missed deadlines.

### Writing the plan

| Setting | Meaning |
|-|-|
| `lots` | These are the prizes, which are numbered from 0 in this order. |
| `days` | Each day has its opening periods and a limit, `max_wins`. A `Calendar` makes them from weekly hours, or you can list your own. Hours past midnight count toward the day that they're listed for, so one calendar date may see more wins than the limit. |
| a period's `traffic` | This is how many entries you expect in an hour. Moments fall in proportion to it, so only the ratios matter. With 0, a period is open but gets no moments. |
| `max_wins_per_person`, `max_wins_per_person_per_day` | These can't be 0, though a day's limit can. For any limit, `none` means that there isn't one. A win counts toward the limits even if its prize is taken back. |
| `stale_after` | A prize that nobody has taken this long after its moment gets a new one. |
| `last_call` | No moment falls, and nothing goes stale, in this much time before the final closing, so every waiting prize is then due. It's counted back even through closed hours, or a day that allows no wins. |
| `time_to_collect` | A winner's deadline is this long after the win, counting closed hours. It must be more than zero. With `none`, the default, there's no deadline. |

- **When in doubt, make `stale_after` a day or more.** If it's short beside the gaps between entries, prizes drift toward the end and expire. With an entry each half hour for four weeks, ten minutes lets about 120 of 280 prizes expire, and 24 hours only a few at most.
- **Leave room to hand out the whole stock.** No limit is ever waived, and what's still waiting at closing expires. So give `last_call` time for plenty of entries, and set the daily limits well above the daily average, most of all on the last day. A plan is refused if the days that expect any traffic allow fewer wins than there are prizes.
- **A JSON plan that leaves out `max_wins_per_person` has no personal limit,** so one person could win every prize. The other limits work the same way. Read a plan with `json.decode_strict`, which refuses a misspelled limit but not a missing one, and then check that the limits are what you meant.
- **Only call `closes()` and `open_day()` on a plan that was accepted,** such as `campaign.plan`. On any other, they may panic.

### Running it for real

- **Save before you answer.** After each call, append the new steps to your storage, each one whole and with its `position`. Only then tell the entrant, the shop or a draw's winners. There may be none to save. If saving fails, give no answer, and the next save will include those steps.
- **Keep one campaign, and call it in turn.** A `Campaign` can't be copied, but two that were started or replayed alike would award the same prizes twice. Tasks can share one through a `shared port`. Let only one of them count and append steps at a time, as tests/saving_from_tasks.tests does.
- **Name people by an account id.** Names are compared exactly, so "Ann" and "ann" are two people, each with their own limit.
- **Use entry ids that can't be guessed.** Anyone who can guess an entry's id can use it up before its owner does.
- **The shop must check who is collecting,** such as by having them sign in, and pass the name that they entered under. The package can't tell whether someone is who they say they are.
- **Hand a prize over only when `collect` answers `:collected`.** A repeated entry still answers `:won` after its prize was taken back.
- **Report a collection as it happens.** Once the campaign's time has reached the deadline, it's too late, whatever date you give.
- **Keep the secret private until the last draw, and the record at least until closing.** Either one gives away the moments, and the secret also decides who wins each draw. Afterward, anyone with both can check each decision.

### Getting the time right

Time only goes forward. A call that's dated before `campaign.latest` is refused as `:earlier_than(latest)`, and you can send it again with that time. A collection never moves time, and nor does an entry that's dated at or after the final closing. Every other call does, and the package can't know that a date is wrong, so these mistakes can't be undone:

- **An entry that's dated a week ahead skips that week,** if that's still before the final closing, even in closed hours. It may win a prize that's due by then, and earlier entries are refused from then on.
- **A wrong date can cost winners their prizes.** Every uncollected prize whose deadline it skips is taken back, also after closing.
- **An `advance`, a forfeit, a disqualification or a draw that's dated at or after the final closing ends the campaign,** and the waiting prizes expire.
- **A draw with a wrong date also hands out all that was still waiting,** as far as there are people to take it.

## The calls

| Call | What it does |
|-|-|
| `Campaign.new(plan, secret)` | It checks the plan and chooses the moments. The secret must be at least 16 random bytes. |
| `enter(entry)` | It decides an entry. An id that was seen before gets its first answer, or is refused if it's from another person. An entry outside the opening hours is answered `:closed`, and uses up its id. |
| `collect(entry_id, person, at)` | It records that a prize was handed over, also after closing. |
| `forfeit(entry_id, now)` | It takes an uncollected prize back. |
| `disqualify(person, now)` | It puts a person out for good, and returns the prizes that it took back. |
| `advance(now)` | It lets time pass with no entry. No entry ends a campaign, so for the final tally, call it with `campaign.plan.closes()` once that time has come. |
| `draw_second_chance(now)` | It lets time pass, gives the expired prizes to people who lost, and returns the winners. |
| `tally()` | It counts the awarded, waiting and expired prizes. A prize is awarded whether or not it has been collected. |
| `prize_held_by(entry_id)`, `uncollected()` | These say what an entry holds now, and list what's still to be collected, in the order won. |
| `wins()`, `second_chance_wins()`, `disqualifications()` | These list what has happened, in order, including wins that were later taken back. |
| `secret_schedule()` | It lists the waiting prizes and their moments. |
| `record`, `steps_after(saved)` | The record has one `Step` for each call that changed anything, with its `position`, counted from 0. `steps_after` gives those after the number that you've saved. |
| `replay(steps, secret)` | It makes the recorded calls again, and returns the campaign. It fails as `:differs(position)` at the first step that's missing, out of place or decided otherwise. |

### Collecting

Collecting again changes nothing, and answers `:already_collected(prize, at)`. A shop also hears that if it retries after an answer was lost, and can tell so by the date. A collection is refused as `:was_forfeited` if the prize was forfeited or its winner was disqualified, and as `:too_late(deadline)` from the exact deadline on. It's refused as `:not_a_winner` if the entry never won or isn't that person's.

### Taking prizes back

A prize that's forfeited gets a new moment, or expires if the campaign has closed. A missed deadline works as a forfeit at that deadline. A disqualification first lets time pass, and then forfeits each prize that the person has still to collect. You can disqualify someone before they've entered, or after closing, and their new entries in the opening hours are answered `:disqualified`.

- **Check who is asking for a forfeit,** since that call names no person.
- **Don't let winners choose when they forfeit.** If no moment can fall any more, as in the last call or in final hours with a traffic of 0, the prize is due at once. A winner who picks that time can pass it to a friend. So can one whose deadline falls then, by not collecting.
- **A disqualification can't be undone, and the person keeps what they've already collected.** Repeating it changes nothing and lists no prizes, so if its answer was lost, read it from its step.

### The second-chance draw

You can hold a draw from the final closing on, as often as you like. It gives out the expired prizes, lowest number first, until prizes or people run out. A person takes part if one of their entries was answered `:nothing_due` or `:over_limit`, and they aren't disqualified, are below `max_wins_per_person` and have never had a second-chance prize. Each has an equal chance, however often they entered.

The prize is held by the person's first losing entry, and counts toward no day's limits. It's collected, forfeited or missed like any other, so draw again once the last winners' deadlines have come.

## Limits

- **Guard the record against a cut-off end and against forging.** A replay can't tell if the last steps are missing, and if one was a collection, that prize can be collected again. Nor can it tell if someone has changed a name or a limit, or removed a step and renumbered the rest, in a way that alters no other decision.
- **Records from older versions still replay, but their steps have no positions,** so the loss of one may go unnoticed. The steps that you add are checked. src/older_records.stet lists what those versions did differently.
- **On a record from before collecting was added, record the earlier handovers first.** Each prize that's held counts as uncollected until you call `collect`, so a forfeit or a disqualification would take back one that has left the shop.
- **Everything is kept in memory.** A million entries for 100,000 prizes, with a replay beside the original, take about 2 seconds and 1 GB. With 500,000 people and draws until everyone has had a prize, it's about 5 seconds and 1.8 GB. The first draw with a prize to give goes through all the entries once, and the first disqualification through all the wins.

## What's proved

These hold for every plan and every sequence of calls that return, while a campaign stays in memory. The main claims are in src/campaign.stet, src/reports.stet and src/replay.stet.

- **The stock adds up.** Each prize is either awarded, waiting or expired. A new campaign starts only if the days that expect traffic have room for all of them.
- **Wins are fair.** No entry wins before the prize's moment, outside the opening hours or beyond a limit. An eligible new entry wins if a prize is due and hasn't gone stale, and one that loses is given a true reason.
- **A repeated entry gets the same answer,** and changes nothing.
- **No entry ends the campaign or makes a prize expire,** whatever its date, except in the replay of a first-version record where one did.
- **Moments fall where traffic is expected,** before the last call and on a day that allows wins, unless a prize is taken back with no such time left. A waiting prize only moves once it's stale, a new moment is never before the prize went stale or was taken back, and nothing expires before closing.
- **Winners keep their prizes.** One is only lost before it's collected, by a forfeit, its deadline or a disqualification. Its own winner can collect it just once, at any time from `latest` until the deadline, and nobody else can.
- **A draw gives only expired prizes, to people who take part.** Nobody gets two or goes beyond the personal limit, and a prize is only left over if nobody is left to take part.
- **A disqualified person never wins again,** and has nothing left to collect. Disqualifying them takes no prize from anyone else, unless its deadline has come.
- **The record tells the truth.** A refused call changes nothing, and no recorded step ever changes. The steps put each prize exactly where the campaign has it, and list exactly its wins and disqualifications.
- **A replay only accepts a step that has a position where it was written,** and an altered plan can't make it create more prizes than the record lists. That the rebuilt campaign has exactly the given record is checked on every replay.

No proof says that a call returns, since some indexes and sums are checked at run time. The secrecy of the moments and the draws rests on HMAC-SHA-256 from Stet's library, which hasn't had a cryptographer's review.

## What's only tested

Generated campaigns are compared with a slow model of the spec, and examples cover the rest. They test that:

- An honest record that was saved whole always replays, also through JSON or from an older version, and the campaign carries on as the original would. So a repeated entry gets its first answer after a restart.
- Moments depend on the secret, follow the expected traffic, and go to days that have room. The last of these is proved only in part.
- How often you let time pass never changes who wins, for calls that are made in the order of their dates. A missed deadline or a disqualification gives the same moments as forfeits would.
- Each person in a draw has the same chance, the prize goes to their first losing entry, and a draw with no winners has no say in later ones.
- The details are right: which due prize an entry gets and its name, which limit, refusal or wrong position is named, the order in which prizes are listed, drawn and taken back, and which count is which in the tally.
- A good plan starts, and hands out its whole stock if nothing goes stale or is taken back, and a crowd comes at the end of each period that expects traffic. A short secret is refused.
- The calendar handles time zones, tasks can share and save a campaign, and the example above prints what it shows.
