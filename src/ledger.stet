// What has been booked for one payment. It's a module of its own so that only the few methods below
// can change that.
import json { Json }
import sql { Row }
import ./lines { Amount, Reference }

pub type Outcome = undecided | confirmed | reversed
pub Outcome is Json
pub Outcome is Row

pub type Ledger {
  // It's the log's amount until the payment is decided, and then what that was for.
  pub readonly amount: Amount,
  pub readonly outcome: Outcome = :undecided,
  pub readonly charged: Int = 0,  // The payment's charge at the time that it was decided.
  pub readonly refunds: Map<Reference, Amount> = Map(),
  pub readonly refunded: Int = 0,
}
  // A payment is never both confirmed and reversed.
  claim every method { @follows(old self) }

  // Its refunds never exceed it, and a payment that's reversed has none.
  claim @refunded == @refunds.values().sum() and 0 <= @refunded <= @amount
  claim if @outcome is not :confirmed { @refunded == 0 and @refunds.is_empty() }

// Whether this keeps all that `earlier` had booked.
pub spec fn Ledger.follows(self, earlier: Ledger) -> Bool {
  @amount <= earlier.amount
    and (earlier.outcome is :undecided
      or (@outcome == earlier.outcome
        and @amount == earlier.amount
        and @charged == earlier.charged))
    and @refunded >= earlier.refunded
    and (every refund, booked in earlier.refunds {
      @refunds.get(refund) is some(now) and now >= booked
    })
}

pub fn Ledger.new(amount: Amount) -> Ledger { Ledger { amount } }

// Does nothing to a payment that has been decided.
pub fn Ledger.decide(edit self, outcome: Outcome, amount: Amount, charged: Int) {
  require amount <= @amount
  claim if old @outcome is :undecided {
    @outcome == outcome and @amount == amount and @charged == charged
  }

  if @outcome is not :undecided { return }
  @outcome = outcome
  @amount = amount
  @charged = charged
}

pub fn Ledger.booked_for(self, refund: Reference) -> Int { Int(@refunds.get(refund) else return 0) }

// The most that this refund can come to, given the others.
pub fn Ledger.room_for(self, refund: Reference) -> Int { @amount - @refunded + @booked_for(refund) }

// Raises what's booked for a refund to `total`, if the payment is confirmed and has room for all of
// that. Since it takes a total and not a piece, doing it again changes nothing.
pub fn Ledger.book_refund(edit self, refund: Reference, total: Int) {
  claim @outcome == old @outcome
  claim @booked_for(refund)
    == if @outcome is :confirmed and total <= (old self).room_for(refund) {
      max(total, (old self).booked_for(refund))
    } else {
      (old self).booked_for(refund)
    }

  more = total - @booked_for(refund)
  if @outcome is not :confirmed or more <= 0 or total > @room_for(refund) { return }
  @refunds[refund] = Amount(total)
  @refunded += more
}
