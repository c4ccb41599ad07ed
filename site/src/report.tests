import ./samples { pair_gaining }

fn payoff_of(count: Size, gains: [Int]) -> Payoff {
  Payoff(List.filled(count, pair_gaining(gains)), gains.size)
}

test "the headline gives the verdict, and how soon" {
  expect headline(payoff_of(20, [100, 100])) == "Yes, from the first month."
  expect headline(payoff_of(20, [-300, 200, 200])) == "Yes, from month 3."
  expect headline(payoff_of(20, [100, -300])) == "No, not within 2 months."
  expect headline(payoff_of(20, [100, -100])) == "Too close to call."
  expect headline(payoff_of(19, [100])) == "Too few pairs to say."
  expect headline(payoff_of(0, [100])) == "Nothing to compare."
}

test "a loss is explained as one" {
  expect explanation(payoff_of(20, [100, -300]), every_increase)
    == "Over 2 months, the average unit whose rent went up brought in $2 less than its comparison, "
      + "give or take $0. As many tenants moved out on one side as on the other."
}

const clear_at_once = "The gain was clear of its margin from the first month."

test "a yes, and no other answer, ends by saying when the gain was clear" {
  expect explanation(payoff_of(20, [100, 100]), every_increase).ends_with(". {clear_at_once}")
  expect explanation(payoff_of(20, [-300, 200, 200]), every_increase)
    .ends_with(". The gain was clear of its margin from month 3.")
  for payoff in [payoff_of(20, [100, -300]), payoff_of(20, [100, -100]), payoff_of(19, [100])] {
    expect not explanation(payoff, every_increase).contains("clear of its margin")
  }
}

test "move-outs can go either way" {
  var pairs = List.filled(100, pair_gaining([100]))
  pairs[0].unchanged.months[0].has_left = true
  expect explanation(Payoff(pairs, 1), every_increase)
    .ends_with("For every 100 increases, 1 fewer tenant moved out. {clear_at_once}")
  for i in 0..3 { pairs[i].raised.months[0].has_left = true }
  expect explanation(Payoff(pairs, 1), every_increase)
    .ends_with("For every 100 increases, 2 more tenants moved out. {clear_at_once}")
}

test "a gap in move-outs that rounds to nothing isn't called a tie" {
  var pairs = List.filled(201, pair_gaining([100]))
  pairs[0].raised.months[0].has_left = true
  expect explanation(Payoff(pairs, 1), every_increase)
    .ends_with(". About as many tenants moved out on one side as on the other. {clear_at_once}")
}

test "a wider range is only suggested when there is one" {
  too_few = "This leaves 1 pair, and a verdict takes 20."
  expect explanation(payoff_of(1, [100]), every_increase) == too_few
  for band in [Band.between(2, 30), Band.between(1, 29)] {
    expect explanation(payoff_of(1, [100]), band) == "{too_few} Try a wider range of increases."
  }
}

expect subject(Selection {}, :invented) == "All increases, on every type of unit"

expect subject(Selection { unit_type: :room, band: Band.between(5, 9) }, :invented)
  == "Increases of 5–9%, on 10×10 units"
