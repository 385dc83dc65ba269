// Spreads a fixed stock of prizes over a campaign, without knowing how many people will enter.
//
// Each prize gets a secret winning moment, and the first eligible entry from then on takes it.
// Start with `Campaign.new`, and pass each entry to `Campaign.enter`.

pub module

import ./src/awards
import ./src/campaign
import ./src/hours
import ./src/plan
import ./src/record
import ./src/refusal
import ./src/replay as replaying
import ./src/stock
import ./src/winners

// What the organizer supplies.
pub type Plan = plan.Plan
pub type Lot = plan.Lot
pub type Day = plan.Day
pub type Period = plan.Period
pub type Calendar = hours.Calendar
pub type Hours = hours.Hours
pub type Weekday = hours.Weekday
pub type PlanError = plan.PlanError

// Running a campaign.
pub type Campaign = campaign.Campaign
pub type Entry = winners.Entry
pub type Outcome = record.Outcome
pub type Limit = winners.Limit
pub type Refusal = refusal.Refusal
pub type Prize = stock.Prize
pub type Slot = stock.Slot
pub type Win = winners.Win
pub type Tally = campaign.Tally
pub type Award = awards.Award
pub type Collection = campaign.Collection
pub type SecondChanceWin = record.SecondChanceWin
pub type Disqualification = record.Disqualification
pub type TakenBack = record.TakenBack

// Its record.
pub type Step = record.Step
pub type Action = record.Action
pub type Change = record.Change
pub type Miss = record.Miss
pub type ReplayError = replaying.ReplayError

// Rebuilds a campaign from its record and its secret, to carry on after a restart or to audit it.
// It fails unless every step is where it was written, and its decisions come out the same.
pub fn replay(steps: [Step], secret: [u8]) -> Campaign fails ReplayError {
  replaying.replay(steps, secret)
}
