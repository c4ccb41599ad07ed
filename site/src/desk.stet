// The owner's file that's open, if there is one, and why the last that they tried wasn't.
import ./ledger { Ledger, read_ledger }
import ./refusal { Refusal }

pub data Refused { name: Text, refusal: Refusal }

pub type Desk { pub readonly ledger: Ledger? = none, pub readonly refused: Refused? = none }

pub fn Desk.new() -> Desk { Desk {} }

// `text` is none if the file couldn't be read. Returns false if it's refused.
pub fn Desk.open(edit self, name: Str, text: Str?) -> Bool {
  claim result == (@refused is none)

  // A refused file changes no figure.
  claim if result { @ledger is not none } else { identical(@ledger, old @ledger) }

  @ledger = {
    read_ledger(name, text else fail Refusal.not_text)
  } catch refusal {
    @refused = Refused { name, refusal }
    return false
  }

  @refused = none
  true
}

pub fn Desk.forget_refusal(edit self) { @refused = none }
