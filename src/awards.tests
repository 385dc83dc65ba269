import ../tests/helpers { Few, clock, collect, four_mugs, win }

type Event = win(person: Few) | collect(Size) | look_up(person: Few)

test "a person's awards are found in the order won, whenever they're looked up" (
  events: List<Event>,
) {
  var awards = Awards.new()
  for number, event in events {
    waiting = awards.uncollected()
    match event {
      :win(person) => {
        mug = Prize { number, name: "mug" }
        awards.add(Award.new("{number}", "{person}", mug, clock(16, 0), four_mugs()))
      }
      :collect(choice) => if not waiting.is_empty() {
        awards.settle(waiting[choice % waiting.size].entry_id, :collected(clock(16, 0)))
      }
      :look_up(person) => expect awards.uncollected_by("{person}")
        == waiting.filter(award => award.person == "{person}")
    }
  }
}
