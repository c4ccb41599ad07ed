import ./samples { small_facility }
import ./study { Study }

// Over three pairs, empty days cost one side $200 and the other $110, and the gain is -$85.
test "the extra rent is what's left of the gain once the vacancy is put back" {
  weighing = weigh(Payoff(Study(small_facility(), 4).pairs, 4))
  expect weighing == Weighing { extra_rent: 2, extra_vacancy: 30, has_verdict: false }
  expect weighing.lean() == 0.0
  expect Weighing { ..weighing, has_verdict: true }.lean() == -0.875
  expect weighing.blocks(2, 10) == 1 and weighing.blocks(30, 10) == 10
}

test "a vacancy that was avoided weighs on the side of the rent" {
  weighing = Weighing { extra_rent: 40, extra_vacancy: -10, has_verdict: true }
  expect weighing.lean() == 1.0 and weighing.blocks(-10, 10) == 0
}

expect weigh(Payoff([], 6)).lean() == 0.0
