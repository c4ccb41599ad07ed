// The owner's file that's open, if there is one, and why the last that they tried wasn't.
import time
import ./ledger { Ledger, read_ledger }
import ./refusal { Refusal }

pub data Refused { name: Text, refusal: Refusal }

pub type Desk { pub readonly ledger: Ledger? = none, pub readonly refused: Refused? = none }

pub fn Desk.new() -> Desk { Desk {} }

// `text` is none if the file couldn't be read. Returns false if it's refused.
pub fn Desk.open(edit self, name: Str, text: Str?, today: time.Date) -> Bool {
  claim result == (@refused is none)

  // A refused file changes no figure.
  claim if result { @ledger is not none } else { identical(@ledger, old @ledger) }

  // No month is on record until it's over, whatever dates the file has.
  claim if result and @ledger is some(opened) {
    last = opened.facility.records_end - 1
    last / 12 < today.year or (last / 12 == today.year and last % 12 + 1 < today.month)
  }

  @ledger = {
    read_ledger(name, text else fail Refusal.not_text, today)
  } catch refusal {
    @refused = Refused { name, refusal }
    return false
  }

  @refused = none
  true
}

pub fn Desk.forget_refusal(edit self) { @refused = none }
