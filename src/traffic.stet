// The traffic that a plan expects, as a running total over the times when a moment may fall.
//
// Each microsecond holds as many tickets as its period has traffic. Drawing a ticket evenly gives
// each expected entry the same chance, whether it comes in a busy hour or a quiet one.

import ./plan { Period, Plan }

type Span { period: Period, first_ticket: i128 }

pub type Traffic { spans: List<Span>, pub readonly tickets: i128 }

pub fn Traffic.new(plan: Plan) -> Traffic {
  last_call_starts = plan.closes() - plan.last_call
  var spans = List<Span>(), tickets = i128(0)
  for day in plan.days {
    if day.max_wins == 0 { continue }
    for period in day.periods {
      closes = min(period.closes, last_call_starts)
      if period.traffic == 0 or closes <= period.opens { continue }
      span = Span { period: Period { ..period, closes }, first_ticket: tickets }
      tickets = span.tickets_before(closes)
      spans.push(span)
    }
  }

  Traffic { spans, tickets }
}

fn Span.tickets_before(self, at: Moment) -> i128 {
  elapsed = max(at - @period.opens, 0s)
  @first_ticket + i128(elapsed.micros()) * @period.traffic
}

pub fn Traffic.tickets_before(self, at: Moment) -> i128 {
  span = @spans.get(@spans.partition_point(each => each.period.closes <= at)) else return @tickets
  span.tickets_before(at)
}

pub fn Traffic.moment_of(self, ticket: i128) -> Moment {
  require 0 <= ticket < @tickets

  span = @spans[@spans.partition_point(each => each.first_ticket <= ticket) - 1]
  span.period.opens + 1us * Int((ticket - span.first_ticket) / span.period.traffic)
}
