// Adds up the pieces of one refund, which each file may split in its own way.
import ./lines { FileLine, Records }

// These two say for the claims what the code below works out, and share nothing with it.
pub spec fn money_settled(pieces: Set<FileLine>) -> Int {
  pieces.keys().filter(piece => piece.status is :settled).sum(piece => piece.amount)
}

pub spec fn has_two_versions(pieces: Set<FileLine>) -> Bool {
  any one in pieces {
    any other in pieces { one != other and one.id == other.id }
  }
}

pub fn settled_total(pieces: Set<FileLine>) -> Int {
  claim result == money_settled(pieces)

  pieces.keys().sum(piece => if piece.status is :settled { Int(piece.amount) } else { 0 })
}

pub fn settled_by_both(records: Records) -> Int {
  min(settled_total(records.network), settled_total(records.bank))
}

// Whether a source has two versions of one line, so that there's no telling which of them counts.
pub fn is_ambiguous(records: Records) -> Bool {
  records.log.size > 1 or reuses_an_id(records.network) or reuses_an_id(records.bank)
}

fn reuses_an_id(pieces: Set<FileLine>) -> Bool {
  claim result == has_two_versions(pieces)

  Set.of(pieces.map(piece => piece.id)).size < pieces.size
}

// How much of the refund all three records bear out. A log line that says it failed or timed out
// doesn't lower that, since money that both files have settled has gone to the customer.
pub fn agreed_amount(records: Records) -> Int {
  claim if result > 0 {
    records.log.size == 1
      and (every logged in records.log { result <= logged.amount })
      and result <= money_settled(records.network)
      and result <= money_settled(records.bank)
  }

  // Two versions of one piece never both count.
  claim if has_two_versions(records.network) or has_two_versions(records.bank) { result == 0 }

  // Otherwise none of what both files have settled is held back.
  claim if records.log.size == 1
      and not has_two_versions(records.network)
      and not has_two_versions(records.bank) {
    every logged in records.log {
      result == logged.amount
        or result == money_settled(records.network)
        or result == money_settled(records.bank)
    }
  }

  logged = records.first_logged() else return 0
  if is_ambiguous(records) { return 0 }
  min(Int(logged.amount), settled_by_both(records))
}

// How much of the refund has reached the customer, whether or not it could be booked.
pub fn paid_amount(records: Records, booked: Int) -> Int {
  if is_ambiguous(records) { booked } else { settled_by_both(records) }
}

// What the company meant to pay.
pub fn expected_amount(records: Records) -> Int {
  if records.first_logged() is some(logged) and logged.status is not :failed {
    logged.amount
  } else {
    0
  }
}

// Whether something is wrong that no further piece could put right.
pub fn is_disputed(records: Records) -> Bool {
  claim result == not is_in_order(records)

  is_ambiguous(records)
    or max(settled_total(records.network), settled_total(records.bank)) > expected_amount(records)
}

// Whether a file has declined some of the refund, and hasn't settled all of it.
pub fn is_declined(records: Records) -> Bool {
  logged = records.first_logged() else return false
  declines(records.network, logged.amount) or declines(records.bank, logged.amount)
}

fn declines(pieces: Set<FileLine>, amount: Int) -> Bool {
  pieces.any(piece => piece.status is :declined) and settled_total(pieces) < amount
}

// Each source tells one story, and neither file has settled more than the log meant to pay.
pub spec fn is_in_order(records: Records) -> Bool {
  most = max(money_settled(records.network), money_settled(records.bank))
  records.log.size <= 1
    and not has_two_versions(records.network)
    and not has_two_versions(records.bank)
    and (most == 0
      or any logged in records.log { logged.status is not :failed and most <= logged.amount })
}
