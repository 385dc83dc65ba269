// Records that versions of the package really wrote, oldest first. Never edit or regenerate one,
// since each stands for a campaign that may still be running.

// The first version wrote this. Ann wins and forfeits, and a prize goes stale.
pub const first_version: Str = embed "first_version.jsonl"

// It wrote these too. In each, Bob wins with b1, and Cy's c1 closes the campaign.
pub const closed_by_entry: Str = embed "closed_by_entry.jsonl"
pub const closed_by_entry_stale: Str = embed "closed_by_entry_stale.jsonl"
pub const closed_by_entry_all_won: Str = embed "closed_by_entry_all_won.jsonl"

// The last version before collecting wrote this. Ed's e1 loses at 9:00, and Bob's b1 wins at 16:30.
pub const before_collecting: Str = embed "before_collecting.jsonl"

// The last version before disqualifying wrote this. It has a collection, missed deadlines, and two
// draws among five people.
pub const with_draws: Str = embed "with_draws.jsonl"

// The last version without positions wrote the next three. In this one, people are disqualified
// before closing, and between two draws.
pub const with_disqualifications: Str = embed "with_disqualifications.jsonl"

// This has 280 mugs, but the days that expect traffic only allow 200 wins.
pub const too_little_room: Str = embed "too_little_room.jsonl"

// Ann wins with a1 and collects, Cy is disqualified, and Bob wins with b1 at 16:05.
pub const before_positions: Str = embed "before_positions.jsonl"

// Today's version wrote this, with a step of every kind.
pub const with_positions: Str = embed "with_positions.jsonl"
