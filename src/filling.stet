// Fills a new campaign's stock, with a first moment for each prize.

import ./audit { after_changes }
import ./plan { Plan }
import ./record { Change }
import ./stock { Places, Stock }

// The first prizes wait for the first moments, and the changes say so.
spec fn is_filled_so_far(stock: Stock, changes: [Change], moments: [Moment], plan: Plan) -> Bool {
  identical(stock.places, after_changes(Places.new(), changes))
    and changes.size == stock.size
    and stock.waiting.size == stock.size
    and stock.size <= moments.size
    and (every number, change in changes {
      change is :drawn(slot) and slot.prize.number == number and slot.moment == moments[number]
    })
    and every day in 0..plan.days.size {
      stock.waiting.items().count(slot => plan.falls_on(day, slot.moment))
        == moments[..stock.size].count(moment => plan.falls_on(day, moment))
    }
}

// Gives the plan's prizes these moments, in order. Returns the stock, and the changes to record.
pub fn fill_stock(plan: Plan, moments: [Moment]) -> (Stock, List<Change>) {
  claim result.0.size == plan.lots.sum(lot => Int(lot.quantity))
  claim is_filled_so_far(result.0, result.1, moments, plan)

  var stock = Stock.new(), changes = List<Change>()
  for lot in plan.lots {
    invariant is_filled_so_far(stock, changes, moments, plan)

    for _ in 0..lot.quantity {
      invariant is_filled_so_far(stock, changes, moments, plan)

      changes.push(:drawn(stock.add(lot.name, moments[stock.size])))
    }
  }

  (stock, changes)
}
