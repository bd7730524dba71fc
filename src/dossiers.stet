// A dossier is all that's known about one payment and its refunds. Nothing here reads or saves.
// A parameter named `incomplete` has the numbers of the cycles that still lack a batch.
import json { Json }
import ./decisions { Verdict }
import ./ledger { Ledger, Outcome }
import ./lines { Line, Novelty, Records, Reference }

// The payment itself, or one of its refunds.
pub data Item { records: Records = Records.new() }

pub fn Item.is_complete(self, incomplete: Set<Int>) -> Bool {
  claim result == every cycle in @records.cycles { not incomplete.has(cycle) }

  @records.cycles.all(cycle => not incomplete.has(cycle))
}

// Why an item is unresolved.
pub type Issue =
  | awaiting_batches
  | awaiting_settlement
  | awaiting_approval
  | not_in_log
  | records_disagree
  | contradicts_outcome

pub Issue is Json

pub type Dossier {
  pub readonly ledger: Ledger? = none,  // It's opened once the log has the payment.
  pub readonly payment: Item = Item {},
  pub readonly refunds: Map<Reference, Item> = Map(),
}
  // No method replaces the ledger, or takes back what it has booked.
  claim every method {
    if old @ledger is some(earlier) { @ledger is some(now) and now.follows(earlier) }
  }

pub fn Dossier.new(take booked: Ledger? = none) -> Dossier { Dossier { ledger: booked } }

pub fn Dossier.outcome(self) -> Outcome { @ledger?.outcome else :undecided }

pub fn Dossier.add(edit self, cycle: Int, line: Line) -> Novelty {
  refund = line.refund() else return @payment.records.add(cycle, line)
  @refunds.get_or_insert(refund, Item {}).records.add(cycle, line)
}

pub fn Dossier.verdict(self, incomplete: Set<Int>) -> Verdict {
  decisions.verdict(@payment.records, @payment.is_complete(incomplete))
}

// Books what all three records agree on.
pub fn Dossier.book_matches(edit self, incomplete: Set<Int>) {
  // Without an approval, all that can happen to a payment is that a match confirms it.
  claim @outcome()
    == if (old self).outcome() is :undecided and @verdict(incomplete) is :matched {
      :confirmed
    } else {
      (old self).outcome()
    }

  if @ledger is none and @payment.records.first_logged() is some(logged) {
    @ledger = Ledger.new(logged.amount)
  }

  is_matched = @verdict(incomplete) is :matched
  edit books = @ledger else return
  if is_matched { books.decide(:confirmed) }
}

pub fn Dossier.payment_issue(self, incomplete: Set<Int>) -> Issue? {
  if @payment.records.size() == 0 { return none }
  found = issue_for(@outcome(), @verdict(incomplete))
  if found == :records_disagree and @ledger is none { :not_in_log } else { found }
}

table issue_for(outcome: Outcome, verdict: Verdict) -> Issue? {
  _                       | :wait_for_batches          => :awaiting_batches
  :confirmed              | :matched or :confirm       => none
  :reversed               | :reverse or :nothing_moved => none
  :confirmed or :reversed | _                          => :contradicts_outcome
  :undecided              | :matched or :nothing_moved => none
  :undecided              | :confirm or :reverse       => :awaiting_approval
  :undecided              | :wait_for_settlement       => :awaiting_settlement
  :undecided              | :review                    => :records_disagree
}
