// What a record says to someone who reads it without the secret. This is only for claims.

import ./record { Change, Step }
import ./stock { Places }

pub spec fn after_change(places: Places, change: Change) -> Places {
  match change {
    :drawn(slot) | :redrawn_stale(slot) | :redrawn_forfeited(slot) =>
      places.with_entry(slot.prize, :waiting(slot.moment))
    :expired(prize) => places.with_entry(prize, :expired)
  }
}

pub spec fn after_changes(places: Places, changes: [Change]) -> Places {
  last = changes.last() else return places
  after_change(after_changes(places, changes[..changes.size - 1]), last)
}

pub spec fn after_step(places: Places, step: Step) -> Places {
  changed = after_changes(places, step.changes)
  :entered(entry, :won(prize)) = step.action else return changed
  changed.with_entry(prize, :held(entry.id))
}

// Where the record says that each prize is.
pub spec fn places_in(record: [Step]) -> Places {
  last = record.last() else return Places.new()
  after_step(places_in(record[..record.size - 1]), last)
}
