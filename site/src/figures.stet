// How numbers are written. Each is rounded before its sign is chosen, so none reads as "−$0".

pub fn whole(number: F64) -> Int { number.round().to_int_clamped() }

pub fn whole_dollars(cents: F64) -> Int {
  claim if cents >= 0.0 { result >= 0 }
  claim if cents <= 0.0 { result <= 0 }

  whole(cents / 100.0)
}

pub fn dollars(cents: F64) -> Text {
  amount = whole_dollars(cents)
  "{if amount < 0 { "−" } else { "" }}${amount.abs().with_commas()}"
}

pub fn signed_dollars(cents: F64) -> Text {
  if whole_dollars(cents) > 0 { "+{dollars(cents)}" } else { dollars(cents) }
}

expect dollars(123_449.0) == "$1,234"
expect dollars(-123_450.0) == "−$1,235"
expect signed_dollars(50.0) == "+$1"
expect signed_dollars(each(-49.0, 0.0, 49.0)) == "$0"
