// The dossiers that one change has loaded, and the rows that it has to save for them. Nothing here
// reads or saves. It's a module of its own so that a route can't swap a dossier for another.
import sql { Row }
import ./calendars { Calendar }
import ./decisions
import ./dossiers { Adjustment, Dossier, State }
import ./ledger { Ledger, Outcome }
import ./lines { Amount, Line, Novelty, Reference }
import ./refunds as pieces

pub data PaymentRow is Row {
  reference: Reference,
  amount: Amount,
  outcome: Outcome,
  charged: Int,
  refunded: Int,
}

pub data RefundRow is Row { payment: Reference, reference: Reference, booked: Amount }

// Both are by their payments' references. It's unique so that one load can't be saved twice.
pub unique type Loaded {
  pub readonly dossiers: Map<Reference, Dossier>,
  pub readonly stored: Map<Reference, Ledger>,
}
  // Whatever is done to them, the dossiers keep all that the database had booked.
  claim every payment, earlier in @stored {
    @dossiers.get(payment) is some(dossier) and dossier.ledger is some(now) and now.follows(earlier)
  }

  claim every method { identical(@stored, old @stored) }

  // Without an approval, all that can happen to a payment is that a match confirms it.
  claim every method except [approve] {
    every payment, dossier in @dossiers {
      dossier.outcome() == (old self).outcome_of(payment)
        or (dossier.outcome() is :confirmed
          and decisions.verdict(dossier.payment.records, false, false) is :matched)
    }
  }

  // Nor is more of a refund booked than both files have settled.
  claim every method except [approve] {
    every payment, dossier in @dossiers {
      every name: Reference {
        dossier.booked_for(name) == (old self).booked_for(payment, name)
          or (dossier.refunds.get(name) is some(item)
            and dossier.booked_for(name) <= pieces.agreed_amount(item.records))
      }
    }
  }

spec fn Loaded.booked_for(self, payment: Reference, refund: Reference) -> Int {
  if @dossiers.get(payment) is some(dossier) { dossier.booked_for(refund) } else { 0 }
}

spec fn Loaded.outcome_of(self, payment: Reference) -> Outcome {
  if @dossiers.get(payment) is some(dossier) { dossier.outcome() } else { :undecided }
}

pub fn Loaded.new(take stored: Map<Reference, Ledger>) -> Loaded {
  claim identical(result.stored, stored)
  claim every payment, dossier in result.dossiers {
    stored.get(payment) is some(books) and dossier.outcome() == books.outcome
  }

  var opened = Map<Reference, Dossier>()
  for payment, books in stored { opened[payment] = Dossier.new(books) }
  Loaded { dossiers: opened, stored }
}

pub fn Loaded.add(edit self, cycle: Int, line: Line) -> Novelty {
  @dossiers.get_or_insert(line.payment(), Dossier.new()).add(cycle, line)
}

pub fn Loaded.first_cycles(self) -> List<Int> {
  var found = Set<Int>()
  for _, dossier in @dossiers { found.extend(dossier.first_cycles()) }
  found.keys()
}

pub fn Loaded.remember(edit self, payment: Reference, adjustment: Adjustment, state: State) {
  edit dossier = @dossiers.get(payment) else panic("a payment has lines before it has adjustments")
  dossier.remember(adjustment, state)
}

pub fn Loaded.approve(
  edit self,
  payment: Reference,
  adjustment: Adjustment,
  approver: Int,
  calendar: Calendar,
) {
  // It goes through the dossier's own checks, and decides no other payment.
  claim if succeeds {
    Dossier.approve(_, adjustment, approver, calendar) returned _
  }

  claim every other: Reference {
    other == payment or @outcome_of(other) == (old self).outcome_of(other)
  }

  claim every other: Reference, name: Reference {
    other == payment or @booked_for(other, name) == (old self).booked_for(other, name)
  }

  edit dossier = @dossiers.get(payment) else panic("a payment has lines before it has adjustments")
  dossier.approve(adjustment, approver, calendar)
}

// Brings each dossier up to date with its lines. Returns the ids of the proposals that it withdrew.
pub fn Loaded.catch_up(edit self, calendar: Calendar) -> List<Int> {
  var withdrawn = List<Int>()
  for _, edit dossier in @dossiers {
    dossier.book_matches(calendar)
    withdrawn += dossier.withdraw_lapsed(calendar)
  }

  withdrawn
}

// Whether saving this row keeps the rules, if `stored` is what the database has.
pub spec fn PaymentRow.may_replace(self, stored: Map<Reference, Ledger>) -> Bool {
  0 <= @refunded <= @amount
    and (@refunded == 0 or @outcome is :confirmed)
    and if stored.get(@reference) is some(earlier) {
      @amount <= earlier.amount
        and (earlier.outcome is :undecided
          or (@outcome == earlier.outcome
            and @amount == earlier.amount
            and @charged == earlier.charged))
        and @refunded >= earlier.refunded
    }
}

pub spec fn RefundRow.may_replace(self, stored: Map<Reference, Ledger>) -> Bool {
  if stored.get(@payment) is some(earlier) {
    earlier.outcome is not :reversed and @booked > earlier.booked_for(@reference)
  }
}

pub fn Loaded.changed_payments(self) -> List<PaymentRow> {
  claim every row in result { row.may_replace(@stored) }

  // Each ledger that differs from the stored one is saved as it now is.
  claim every reference, dossier in @dossiers {
    if dossier.ledger is some(books) and @stored.get(reference) != books {
      result.has(PaymentRow {
        reference,
        amount: books.amount,
        outcome: books.outcome,
        charged: books.charged,
        refunded: books.refunded,
      })
    }
  }

  var rows = List<PaymentRow>()
  for reference, dossier in @dossiers {
    books = dossier.ledger else continue
    if @stored.get(reference) == books { continue }
    rows.push(PaymentRow {
      reference,
      amount: books.amount,
      outcome: books.outcome,
      charged: books.charged,
      refunded: books.refunded,
    })
  }

  rows
}

pub fn Loaded.changed_refunds(self) -> List<RefundRow> {
  claim every row in result { row.may_replace(@stored) }

  // Each refund that has had more booked is saved as it now is.
  claim every payment, dossier in @dossiers {
    if dossier.ledger is some(books) {
      every reference, booked in books.refunds {
        @stored.get(payment)?.booked_for(reference) == Int(booked)
          or result.has(RefundRow { payment, reference, booked })
      }
    }
  }

  var rows = List<RefundRow>()
  for payment, dossier in @dossiers {
    books = dossier.ledger else continue
    for reference, booked in books.refunds {
      if @stored.get(payment)?.booked_for(reference) != booked {
        rows.push(RefundRow { payment, reference, booked })
      }
    }
  }

  rows
}

pub fn ledgers_from(payments: [PaymentRow], refunds: [RefundRow]) -> Map<Reference, Ledger> {
  // No stored outcome is lost or changed on the way in. The reference is the table's primary key.
  claim if payments.all_distinct(row => row.reference) {
    every row in payments {
      result.get(row.reference) is some(books)
        and books.amount == row.amount
        and books.outcome == row.outcome
        and books.charged == row.charged
    }
  }

  var ledgers = Map<Reference, Ledger>()
  for row in payments {
    var books = Ledger.new(row.amount)
    books.decide(row.outcome, row.amount, row.charged)
    ledgers[row.reference] = books
  }

  for row in refunds {
    edit books = ledgers.get(row.payment) else panic("a foreign key gives a refund its payment")
    books.book_refund(row.reference, row.booked)
  }

  ledgers
}
