// What a campaign remembers of its entries and people. These are never in a record, and a replay
// works them out again.

import ./record { Disqualification, Outcome }

// Whose an entry was, and what it was told.
pub data Receipt { person: Text, outcome: Outcome }

// The key is the person.
pub type Disqualified = Map<Text, Disqualification>
