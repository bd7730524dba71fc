// What has been booked for one payment. It's a module of its own so that only the few methods below
// can change that.
import json { Json }
import sql { Row }
import ./lines { Amount }

pub type Outcome = undecided | confirmed | reversed
pub Outcome is Json
pub Outcome is Row

pub type Ledger { pub readonly amount: Amount, pub readonly outcome: Outcome = :undecided }
  // A payment is never both confirmed and reversed.
  claim every method { @follows(old self) }

// Whether this keeps all that `earlier` had booked.
pub spec fn Ledger.follows(self, earlier: Ledger) -> Bool {
  @amount == earlier.amount and (earlier.outcome is :undecided or @outcome == earlier.outcome)
}

pub fn Ledger.new(amount: Amount) -> Ledger { Ledger { amount } }

// Does nothing to a payment that has been decided.
pub fn Ledger.decide(edit self, outcome: Outcome) {
  claim if old @outcome is :undecided { @outcome == outcome }

  if @outcome is :undecided { @outcome = outcome }
}
