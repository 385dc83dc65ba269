// Shares a campaign between tasks, and saves its record as the README says to.

import giveaway { Campaign, Entry, Plan, Step }
import semaphore
import sim
import tasks
import ./helpers { Few, at, sample_plan, sample_secret, start }

shared port Desk = Campaign { enter, steps_after }
shared port Saving = semaphore.Semaphore
shared port Storage = Saved { append, size, steps }

type Saved { record: List<Step> = [] }

fn Saved.append(edit self, take step: Step) { @record.push(step) }

fn Saved.size(self) -> Size { @record.size }

fn Saved.steps(self) -> List<Step> { @record }

type StorageDown {}

// Other tasks run during a save, and one that fails may have kept some of its steps.
fn save_new_steps() {
  semaphore.with_permit(Saving, () => {
    for step in Desk.steps_after(Storage.size()) {
      _ = tasks.sleep(1ms)
      if sim.should_fail("save") { fail StorageDown {} }
      Storage.append(step)
    }
  })
}

// Submits each entry in a task of its own. A restart just after any answer must give it again.
fn submit_all(entries: [Entry]) {
  campaign = start(Plan { ..sample_plan(2, 1), last_call: 7h })
  with Desk = take campaign, Saving = semaphore.Semaphore.new(1), Storage = Saved {} {
    _ = tasks.map(entries, entry => {
      outcome = Desk.enter(entry)
      save_new_steps() catch StorageDown(_) { return }

      var restored = giveaway.replay(Storage.steps(), sample_secret)
      saved_steps = restored.record.size
      expect restored.enter(entry) == outcome and restored.record.size == saved_steps
    })
  }
}

test "a campaign can be restored after an entry was submitted twice" {
  entry = Entry { id: "1", person: "ann", at: at(0, 10) }
  submit_all([entry, entry])
}

test "every answer survives a restart, whatever repeats, races or fails" (people: [Few; 4]) {
  entries = people.map(person => Entry { id: "{person}", person: "{person}", at: at(0, 10) })
  simulate(() => submit_all(entries))
}
