// Adds up the pieces of one refund, which each file may split in its own way.
import ./lines { FileLine, Records }

pub fn settled_total(pieces: Set<FileLine>) -> Int {
  pieces.keys().sum(piece => if piece.status is :settled { Int(piece.amount) } else { 0 })
}

// Whether a source has two versions of one line, so that there's no telling which of them counts.
fn is_ambiguous(records: Records) -> Bool {
  records.log.size > 1 or reuses_an_id(records.network) or reuses_an_id(records.bank)
}

fn reuses_an_id(pieces: Set<FileLine>) -> Bool {
  Set.of(pieces.map(piece => piece.id)).size < pieces.size
}

// How much of the refund all three records bear out. A log line that says it failed or timed out
// doesn't lower that, since money that both files have settled has gone to the customer.
pub fn agreed_amount(records: Records) -> Int {
  claim if result > 0 {
    records.log.size == 1
      and (every logged in records.log { result <= logged.amount })
      and result <= settled_total(records.network)
      and result <= settled_total(records.bank)
  }

  logged = records.first_logged() else return 0
  if is_ambiguous(records) { return 0 }
  min(Int(logged.amount), min(settled_total(records.network), settled_total(records.bank)))
}

// What the company meant to pay.
pub fn expected_amount(records: Records) -> Int {
  if records.first_logged() is some(logged) and logged.status is not :failed {
    logged.amount
  } else {
    0
  }
}

// Whether something is wrong that no further piece could put right.
pub fn is_disputed(records: Records) -> Bool {
  is_ambiguous(records)
    or max(settled_total(records.network), settled_total(records.bank)) > expected_amount(records)
}
