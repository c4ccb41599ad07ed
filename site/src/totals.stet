// Adds up one side of some pairs, month by month.
import ./calendar { days_in_month }
import ./facility { Group }
import ./study { Pair, Side }

// All of these run from the review to the end of some month, and money is in cents. `old_rent` is
// what the units would have earned if nothing had changed, and `empty_cost` is the part of that
// which fell on empty days.
pub data Totals {
  moved_out: Int = 0,
  old_rent: Int = 0,
  empty_days: Int = 0,
  empty_cost: Int = 0,
  income: Int = 0,
}

pub fn side_of(pair: Pair, group: Group) -> read Side {
  claim result == if group == :raised { pair.raised } else { pair.unchanged }

  match group {
    :raised => pair.raised
    :unchanged => pair.unchanged
  }
}

pub spec fn income_in(pairs: [Pair], group: Group, month: Int) -> Int {
  pairs.sum(pair => side_of(pair, group).months[month].income)
}

spec fn empty_days_in(pairs: [Pair], group: Group, month: Int) -> Int {
  pairs.sum(pair => side_of(pair, group).months[month].empty_days)
}

// An empty day is priced at the rent before the review.
spec fn empty_cost_in(pairs: [Pair], group: Group, month: Int) -> Int {
  pairs.sum(pair => {
    side = side_of(pair, group)
    side.case.rent * side.months[month].empty_days / 30
  })
}

// Says whether each month's totals are the month before's, with that month of every side added. No
// side and no month is skipped, whether or not the unit was let.
pub spec fn add_up(running: [Totals], pairs: [Pair], group: Group) -> Bool {
  every month, totals in running {
    before = if month == 0 { Totals {} } else { running[month - 1] }
    totals.income == before.income + income_in(pairs, group, month)
      and totals.empty_days == before.empty_days + empty_days_in(pairs, group, month)
      and totals.empty_cost == before.empty_cost + empty_cost_in(pairs, group, month)
      and totals.old_rent == before.old_rent + pairs.sum(pair => side_of(pair, group).case.rent)
      and totals.moved_out == pairs.count(pair => side_of(pair, group).months[month].has_left)
  }
}

// Returns the totals at the end of each month.
pub fn running_totals(pairs: [Pair], group: Group, months: Size) -> List<Totals> {
  require pairs.all(pair => side_of(pair, group).months.size == months)
  claim result.size == months and add_up(result, pairs, group)

  // A tenant who has gone is counted once, and not again for each month that they stay away.
  claim every totals in result { 0 <= totals.moved_out <= pairs.size }

  var running = List<Totals>(), so_far = Totals {}
  for month in 0..months {
    so_far.moved_out = 0
    for pair in pairs {
      side = side_of(pair, group)
      outcome = side.months[month]
      if outcome.has_left { so_far.moved_out += 1 }
      so_far.old_rent += side.case.rent
      so_far.empty_days += outcome.empty_days
      so_far.empty_cost += side.case.rent * outcome.empty_days / days_in_month
      so_far.income += outcome.income
    }

    running.push(so_far)
  }

  running
}
