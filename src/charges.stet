// Adds up what the files have charged for one payment, which may not be what the log says.
import ./lines { Amount, FileLine, Records }
import ./refunds { money_settled, settled_total }

pub fn charge(records: Records) -> Int {
  max(settled_total(records.network), settled_total(records.bank))
}

// Whether the file has no line, or just one, which settles this amount.
pub fn has_at_most_one_for(filed: Set<FileLine>, amount: Amount) -> Bool {
  filed.size <= 1 and filed.all(line => line.status is :settled and line.amount == amount)
}

// The least of the log's amount and each file's total, leaving out a file that settled nothing.
pub fn least_amount(records: Records) -> Amount? {
  claim (result is none) == records.log.is_empty()
  claim if result is some(amount) {
    is_borne_out(amount, records)
      and (amount == records.first_logged()?.amount
        or amount == money_settled(records.network)
        or amount == money_settled(records.bank))
  }

  var least = (try records.first_logged()).amount
  for total in [settled_total(records.network), settled_total(records.bank)] {
    if 0 < total < least { least = total }
  }

  least
}

// It's no more than the log says, or than a file that charged the payment has settled.
pub spec fn is_borne_out(amount: Int, records: Records) -> Bool {
  records.first_logged() is some(logged)
    and amount <= logged.amount
    and (money_settled(records.network) <= 0 or amount <= money_settled(records.network))
    and (money_settled(records.bank) <= 0 or amount <= money_settled(records.bank))
}
