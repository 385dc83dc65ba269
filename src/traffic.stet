// The traffic that a plan expects, as a running total over the times when a moment may fall.
//
// Each microsecond holds as many tickets as its period has traffic. Drawing a ticket evenly gives
// each expected entry the same chance, whether it comes in a busy hour or a quiet one.

import ./plan { Period, Plan, expect_traffic }

type Span { period: Period, first_ticket: i128 }

pub type Traffic { spans: List<Span>, pub readonly tickets: i128 }
  claim are_numbered(@spans, @tickets)

spec fn Span.end_ticket(self) -> Int {
  @first_ticket + (@period.closes.micros() - @period.opens.micros()) * @period.traffic
}

// The spans are in order of time, and share out the tickets in that order, with no gap.
spec fn are_numbered(spans: [Span], tickets: Int) -> Bool {
  tickets == (spans.last()?.end_ticket() else 0)
    and (every at, span in spans {
      span.period.opens < span.period.closes
        and span.period.traffic > 0
        and 0 <= span.first_ticket < span.end_ticket()
        and span.first_ticket == if at == 0 { 0 } else { spans[at - 1].end_ticket() }
    })
    and every later, span in spans {
      every earlier in 0..later {
        spans[earlier].period.closes <= span.period.opens
          and spans[earlier].end_ticket() <= span.first_ticket
      }
    }
}

spec fn cover(spans: [Span], at: Moment) -> Bool {
  any span in spans { span.period.opens <= at < span.period.closes }
}

pub spec fn Traffic.has_tickets_at(self, at: Moment) -> Bool { cover(@spans, at) }

pub spec fn Traffic.follows(self, plan: Plan) -> Bool {
  every at: Moment { @has_tickets_at(at) == plan.allows_moment(at) }
}

pub fn Traffic.new(plan: Plan) -> Traffic {
  require plan.passes_checks()

  claim result.follows(plan)

  last_call_starts = plan.closes() - plan.last_call
  var spans = List<Span>(), tickets = i128(0)
  for days_done, day in plan.days {
    invariant every span in spans {
      every later in days_done..plan.days.size {
        every period in plan.days[later].periods { span.period.closes <= period.opens }
      }
    }

    // The spans cover exactly the times that are allowed in the days so far.
    invariant every at: Moment {
      cover(spans, at)
        == (at < last_call_starts and any done in plan.days[..days_done] {
          done.max_wins != 0 and expect_traffic(done.periods, at)
        })
    }

    if day.max_wins == 0 { continue }
    spec earlier_spans = spans
    for periods_done, period in day.periods {
      invariant are_numbered(spans, tickets)

      invariant every span in spans {
        every later in periods_done..day.periods.size {
          span.period.closes <= day.periods[later].opens
        }
      }

      invariant every at: Moment {
        cover(spans, at)
          == (cover(earlier_spans, at)
            or (at < last_call_starts and expect_traffic(day.periods[..periods_done], at)))
      }

      closes = min(period.closes, last_call_starts)
      if period.traffic == 0 or closes <= period.opens { continue }
      span = Span { period: Period { ..period, closes }, first_ticket: tickets }
      tickets = span.tickets_before(closes)
      spans.push(span)
    }
  }

  Traffic { spans, tickets }
}

fn Span.tickets_before(self, at: Moment) -> i128 {
  elapsed = max(at - @period.opens, 0s)
  @first_ticket + i128(elapsed.micros()) * @period.traffic
}

// The first `count` tickets are before this time, and the rest aren't.
pub spec fn Traffic.splits(self, count: Int, at: Moment) -> Bool {
  every span in @spans {
    if span.period.closes <= at {
      span.end_ticket() <= count
    } else if at < span.period.opens {
      count <= span.first_ticket
    } else {
      count == span.first_ticket + (at.micros() - span.period.opens.micros()) * span.period.traffic
    }
  }
}

// The running total grows across any time that has tickets.
pub proof fn total_grows(
  traffic: Traffic,
  at: Moment,
  earlier: (Int, Moment),
  later: (Int, Moment),
) {
  claim if traffic.has_tickets_at(at)
      and earlier.1 <= at < later.1
      and traffic.splits(earlier.0, earlier.1)
      and traffic.splits(later.0, later.1) {
    earlier.0 < later.0
  }
}

pub fn Traffic.tickets_before(self, at: Moment) -> i128 {
  claim 0 <= result <= @tickets
  claim @splits(result, at)

  span = @spans.get(@spans.partition_point(each => each.period.closes <= at)) else return @tickets
  span.tickets_before(at)
}

pub fn Traffic.has_tickets_from(self, from: Moment) -> Bool {
  claim result == any at: Moment { from <= at and @has_tickets_at(at) }

  prove if @spans.last() is some(last) and from < last.period.closes {
    @has_tickets_at(max(from, last.period.opens))
  }

  @tickets_before(from) < @tickets
}

pub fn Traffic.moment_of(self, ticket: i128) -> Moment {
  require 0 <= ticket < @tickets

  claim @has_tickets_at(result)

  // Tickets and their moments come in the same order.
  claim every at: Moment {
    every count: i128 {
      if @splits(count, at) { (result < at) == (ticket < count) }
    }
  }

  span = @spans[@spans.partition_point(each => each.first_ticket <= ticket) - 1]
  span.period.opens + 1us * Int((ticket - span.first_ticket) / span.period.traffic)
}
