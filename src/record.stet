// The record of a campaign's decisions. A call adds at most one step, so a step that has been
// saved is a whole call.

import json { Json }
import ./plan { Plan }
import ./stock { Prize, Slot }
import ./winners { Entry, Limit }

// What an entry is told.
pub type Outcome = won(Prize) | nothing_due | over_limit(Limit) | closed | disqualified

pub Outcome is Json

// The prize is held by the person's first losing entry, and `at` is the time of the draw.
pub data SecondChanceWin { entry_id: Text, person: Text, prize: Prize, at: Moment }

pub data Disqualification { person: Text, at: Moment }

// A prize that a disqualification took back, and the entry that held it.
pub data TakenBack { entry_id: Text, prize: Prize }

pub type Action =
  | started(Plan)
  | entered(Entry, Outcome)
  | forfeited(entry_id: Text, at: Moment)
  | advanced(Moment)
  | collected(entry_id: Text, at: Moment, prize: Prize)
  | drew_second_chance(at: Moment, wins: List<SecondChanceWin>)
  | disqualified(person: Text, at: Moment, taken_back: List<TakenBack>)

// A prize that was taken back at its deadline. It got a new moment, or with none, it expired.
pub data Miss { entry_id: Text, prize: Prize, deadline: Moment, new_moment: Moment? }

// A moment that was given to a prize, with the reason, or the end of its wait.
pub type Change =
  | drawn(Slot)
  | redrawn_stale(Slot)
  | redrawn_forfeited(Slot)
  | expired(Prize)
  | missed_deadline(Miss)

// The changes are in the order they were made. An entry or a draw is decided after its step's
// changes. `position` is where the step was written in the record, so that a replay notices one
// that's lost even if no later decision depends on it. Older versions left it out.
pub data Step { position: Size? = none, action: Action, changes: List<Change> }

pub Step is Json
