// Adds up one side of some pairs, month by month.
import ./calendar { days_in_month }
import ./facility { Group }
import ./study { Pair, Side }

// All of these run from the review to the end of some month, and money is in cents. `old_rent` is
// what the units would have earned if nothing had changed, and `empty_cost` is the part of that
// which fell on empty days.
pub data Totals {
  moved_out: Int = 0,
  old_rent: Int = 0,
  empty_days: Int = 0,
  empty_cost: Int = 0,
  income: Int = 0,
}

pub fn side_of(pair: Pair, group: Group) -> read Side {
  match group {
    :raised => pair.raised
    :unchanged => pair.unchanged
  }
}

pub spec fn income_in(pairs: [Pair], group: Group, month: Int) -> Int {
  pairs.sum(pair => side_of(pair, group).months[month].income)
}

// Returns the totals at the end of each month.
pub fn running_totals(pairs: [Pair], group: Group, months: Size) -> List<Totals> {
  require pairs.all(pair => side_of(pair, group).months.size == months)
  claim result.size == months

  // No pair and no month is skipped, whether or not the unit was let.
  claim every month, totals in result {
    before = if month == 0 { 0 } else { result[month - 1].income }
    totals.income == before + income_in(pairs, group, month)
  }

  var running = List<Totals>(), so_far = Totals {}
  for month in 0..months {
    so_far.moved_out = 0
    for pair in pairs {
      side = side_of(pair, group)
      outcome = side.months[month]
      if outcome.has_left { so_far.moved_out += 1 }
      so_far.old_rent += side.case.rent
      so_far.empty_days += outcome.empty_days
      so_far.empty_cost += side.case.rent * outcome.empty_days / days_in_month
      so_far.income += outcome.income
    }

    running.push(so_far)
  }

  running
}
