# giveaway

A Stet package that spreads a fixed stock of prizes over a campaign, without knowing how many people will enter. Each prize gets a secret winning moment, and the first eligible entry from then on takes it. Prizes that go stale or are forfeited get new moments, and every decision goes into a record that can be replayed.

It reads no clock, file or random source. You pass those in.

## Start

Add it to your project with `stet add PATH/TO/THIS/FOLDER prizes/giveaway`.

```stet
import json
import prizes/giveaway { Calendar, Campaign, Entry, Hours, Lot, Plan, Step }
import time
import tzdata

fn main() {
  calendar = Calendar {
    zone: tzdata.load("Europe/Berlin") else panic("that's a time zone"),
    first: time.date(Clock.now()),
    last: time.date(Clock.now() + 24h * 27),
    hours: [
      Hours { opens: 0h, closes: 17h, traffic: 20 },
      Hours { opens: 17h, closes: 24h, traffic: 60 },
    ],
    max_wins_per_day: 20,
  }
  plan = Plan {
    lots: [Lot { name: "bicycle", quantity: 2 }, Lot { name: "mug", quantity: 250 }],
    days: calendar.days(),
    max_wins_per_person: 1,
    stale_after: 1h,
    last_call: 3h,
  }

  // Make a new secret for each campaign, and keep it safe. You need it to replay the record.
  secret = Random.bytes(32)
  var campaign = Campaign.new(plan, secret)

  // The time comes from your own clock, and never from the entrant.
  match campaign.enter(Entry { id: "receipt 1041", person: "customer 7", at: Clock.now() }) {
    :won(prize) => Console.print("You've won a {prize.name}!")
    :nothing_due | :over_limit(_) => Console.print("No luck this time.")
    :closed => Console.print("The giveaway isn't open.")
  }

  saved = campaign.record.map(step => json.encode(step))
  restored = giveaway.replay(saved.map(line => json.decode<Step>(line)), secret)
  Console.print("{restored.tally().waiting} prizes are waiting.")
}
```

demo/main.stet plays a whole campaign with an outage, a quiet holiday and forfeits, and prints each day.

## The plan

| Setting | Meaning |
|-|-|
| `lots` | The prizes. They're numbered from 0 in this order. |
| `days` | Each day's opening periods and its `max_wins`. A `Calendar` makes them from weekly hours in a time zone. You can edit those, or list your own. |
| a period's `traffic` | The entries that you expect in an hour. Moments fall in proportion to it, so only the ratios matter. With 0, a period is open but gets no moments. |
| `max_wins_per_person`, `max_wins_per_person_per_day` | The personal limits. For any limit, `none` means that there isn't one. A personal limit of 0 is refused, but a day's `max_wins` may be 0. |
| `stale_after` | A prize that nobody has taken this long after its moment gets a new one. Make it several times the usual gap between entries, or prizes will drift toward the end. |
| `last_call` | No moment is drawn, and nothing goes stale, in this much time before the final closing. Every prize that's left is then due. |

No limit or moment is ever waived, even in the last call. What's still waiting at closing expires, once you call `advance` or `forfeit` with that time or a later one. To hand out the whole stock, give `last_call` time for plenty of entries, and set the daily limits well above the daily average, most of all on the last day. The last call is counted back from the final closing, even through closed hours or a day that allows no wins.

A plan's `closes()` and `open_day()` are only for a plan that was accepted, such as `campaign.plan`. On any other, they may panic.

## Calls

| Call | What it does |
|-|-|
| `Campaign.new(plan, secret)` | Checks the plan and draws the moments. The secret is at least 16 random bytes. |
| `enter(entry)` | Decides an entry. An id that was seen before gets its first answer, or is refused if it's from another person. A new entry that's dated at or after the final closing is answered `closed`, uses up its id and adds a step, and changes nothing else. |
| `forfeit(entry_id, now)` | Takes a prize back and gives it a new moment. After closing, it expires. You decide when a prize is forfeited, since the package keeps no deadline for collecting one. |
| `advance(now)` | Lets time pass with no entry. The final tally needs this, since no entry closes a campaign. Call it with `campaign.plan.closes()`, once that time has come. |
| `tally()` | Counts the awarded, waiting and expired prizes. |
| `prize_held_by(entry_id)` | Says what an entry holds now. Ask this before you hand a prize over, since a forfeited entry still repeats its first answer. |
| `wins()` | Lists every win with its moment, including forfeited ones. |
| `secret_schedule()` | Lists the waiting prizes and their moments. |
| `record` | Has one `Step` for each call that changed anything. |
| `steps_after(saved)` | Gives the rest of the record, after the number of steps that you've saved. |
| `replay(steps, secret)` | Makes the recorded calls again, and returns the campaign, or names the first step that differs. |

A `Plan`, an `Outcome` and a `Step` can be written and read as JSON. Read a plan with `json.decode_strict`, so that a misspelled limit is refused.

## Running it for real

- **Save before you answer.** After each call, append `steps_after(saved)` to your storage, where `saved` is how many steps it has, and only then tell the entrant. There may be none, as for a repeated entry. If saving fails, give no answer, and the next save will include those steps. After a restart, replay what was saved.
- **Keep one campaign, and call it in turn.** Tasks can share it through `shared port Desk = Campaign { enter, forfeit, steps_after }`. Let only one of them count and append steps at a time, as tests/saving.tests does with a semaphore. A `Campaign` can't be copied, but two that were started or replayed alike would award the same prizes twice.
- **Time only goes forward.** A call with a time before `campaign.latest` fails with `:earlier_than(latest)` and changes nothing, so you can send it again with that time. An `advance` or a `forfeit` at or after the final closing ends the campaign for good.
- **A wrong date before the final closing still moves time,** also in closed hours, since the package can't know that it's wrong. An entry that's dated a week ahead skips that week: it may win a prize that's due by then, and earlier entries are refused from then on.
- **Don't let winners choose when they forfeit.** A prize that's forfeited in the last call is due at once, so a winner who picks that time can pass it to a friend.
- **Name people by an account id.** "Ann" and "ann" are two people, each with their own limit.
- **Keep the record and the secret private until closing.** Either one gives away the moments. Afterward, anyone with both can check each decision. A replay only shows that the decisions follow from the recorded plan and calls. It can't tell if a winner or a prize was renamed, or if the last steps are missing, so guarding the saved record against that is your job.
- **Older records still replay.** The first version let a late entry close a campaign, and such a record gives the same tally, holders and answers as it did. So a replay accepts a late entry's step either with that closing's changes or with none.

Everything is kept in memory. Running a million entries for 100,000 prizes, and then replaying them through JSON beside the original, takes about 3 seconds and 850 MB.

## What's proved

These hold for every plan and every sequence of calls that return.

**Winning**
- Awarded, waiting and expired prizes add up to the stock, and each prize is in exactly one of those places.
- A plan is only accepted if its limits let anyone be the first winner, at any time when a moment may fall. So a personal limit of 0 is refused.
- Nobody wins before the prize's moment, or outside the opening hours.
- Nobody wins beyond a personal limit or a day's limit. An accepted plan's days never overlap, so the daily limits also hold if you count the wins in each day's opening hours. Those hours can run past midnight, so one calendar date may see more.
- Submitting the same entry again returns the same result and changes nothing, whatever happened in between.
- A new entry that's in the opening hours and within the limits, and isn't earlier than `latest`, wins if a prize is due and its `stale_after` hasn't run out.
- A new entry is told `closed` only outside the hours, `over_limit` only if a win would break a limit, and `nothing_due` only if it was eligible and no prize is due once the stale ones are redrawn.
- No call of `enter`, whatever its date, makes a prize expire or ends the campaign. Replaying a first-version record still does, where a late entry did so then.
- An entry that's dated at or after the final closing changes nothing but the record and the answer that's kept for its own id.
- A winner holds their prize until that entry is forfeited. Their forfeit is accepted unless its time is earlier than `latest`.

**Moments**
- A drawn moment falls in opening hours that expect traffic, before the last call, on a day that allows wins.
- A waiting prize only gets a new moment when it's stale, and then always does if there's time left to draw from. The new moment is never before the prize went stale. It can be before the time of the call that noticed.
- A prize that's forfeited before closing waits for a moment from then until closing. Nothing expires before closing, and nothing is left waiting once `latest` has reached it.
- The draw picks a day whose count is below its limit, if such a day has time left. After every call before closing, a day's count is exactly its wins and waiting prizes. That every moment comes from that draw, and that the count is right at each one, is only tested.

**The record**
- A refused call changes nothing. Any call that changes something adds one step, which has its arguments and its answer, and no recorded step ever changes.
- `steps_after(n)` gives exactly the record's steps after the first n.
- Following the record's steps puts each prize exactly where the campaign has it, with the same moment or holder. `secret_schedule()` and `prize_held_by()` agree with that.
- `wins()` lists exactly the record's winning entries, in order, each with the moment that its prize had when it was won.
- A replay never starts a campaign with more prizes than the record's first step has changes.

That a replayed campaign has exactly the given record is checked on every replay.

The main claims are in src/campaign.stet, and their terms are in src/rules.stet, src/audit.stet and src/plan.stet.

## What's only tested

Generated campaigns are compared with a slow model of the spec, and examples cover the rest.

- Moments depend on the secret, and are spread in proportion to the expected traffic.
- Which of several due prizes an entry gets, which limit or refusal is named, and that each prize has its lot's name.
- `tally()` gives each of its three counts the right name.
- An honest record always replays, also by way of JSON, and the replayed campaign carries on as the original does. So a repeated entry gets its first answer after a restart. The first version's records replay too. How often you call `advance` doesn't change the moments.
- A good plan starts, and one with too little room under its daily limits, or a short secret, is refused.
- The calendar's handling of time zones, and tasks that share a campaign and save it.

No proof says that a call returns: some indexes and sums are checked at run time, and aren't proved safe. The moments' secrecy rests on HMAC-SHA-256 from Stet's library, which hasn't had a cryptographer's review.
