// Why a call was refused. A refused call changes nothing.
pub type Refusal =
  | earlier_than(Moment)
  | id_reused
  | not_a_winner
  | too_late(deadline: Moment)
  | was_forfeited
  | was_collected(Moment)
  | before_closing(closes: Moment)

Refusal is Shown {
  fn text(self) -> Text {
    match self {
      :earlier_than(latest) => "the campaign has already reached {latest}"
      :id_reused => "another person's entry has that id"
      :not_a_winner => "no winning entry has that id"
      :too_late(deadline) => "that entry's prize had to be collected before {deadline}"
      :was_forfeited => "that entry's prize was forfeited"
      :was_collected(at) => "that entry's prize was collected at {at}"
      :before_closing(closes) => "a second-chance draw can't be held before closing, at {closes}"
    }
  }
}
