// A dossier is all that's known about one payment and its refunds. Nothing here reads or saves.
// A parameter named `refund` picks an item: that refund, or the payment itself if it's none.
import json { Json }
import sql { Row }
import ./calendars { Calendar }
import ./charges
import ./decisions { Verdict }
import ./ledger { Ledger, Outcome }
import ./lines { Amount, Line, Novelty, Records, Reference }
import ./refunds as pieces

// Confirming a refund books all of it. A sign-off books nothing, and only says that people have
// dealt with an item's lines, as its note explains.
pub type Action = confirm | reverse | sign_off
pub Action is Json
pub Action is Row

// A proposal is withdrawn if its grounds change before anyone has answered it.
pub type State = proposed | approved | rejected | withdrawn
pub State is Json
pub State is Row

// `lines_seen` is how many lines its item had when it was proposed.
pub data Adjustment is Row {
  id: Int,
  refund: Reference?,
  action: Action,
  amount: Amount?,
  lines_seen: Int,
  proposed_by: Int,

  // The charge that approving it dealt with. A refund's has none, and nor has an older build's.
  charged: Int?,
}

// The payment itself, or one of its refunds. It has its latest adjustment in each state.
pub data Item {
  records: Records = Records.new(),
  proposed: Adjustment? = none,
  approved: Adjustment? = none,
  rejected: Adjustment? = none,

  // Whether two people have ever confirmed it. No new line or later sign-off undoes that.
  was_confirmed: Bool = false,
}

// An adjustment speaks only for the lines that it saw.
fn Item.is_covered_by(self, adjustment: Adjustment?) -> Bool {
  adjustment?.lines_seen == @records.size()
}

// Whether two people have dealt with the item, and no new line has come since.
spec fn Item.is_answered(self) -> Bool {
  @approved is some(adjustment) and adjustment.lines_seen == @records.size()
}

fn Item.remember(edit self, adjustment: Adjustment, state: State) {
  claim @was_confirmed
    == (old @was_confirmed or (state is :approved and adjustment.action is :confirm))

  if @proposed?.id == adjustment.id { @proposed = none }
  if state is :approved and adjustment.action is :confirm { @was_confirmed = true }
  match state {
    :proposed => @proposed = adjustment
    :approved => @approved = adjustment
    :rejected => @rejected = adjustment
    :withdrawn => {}
  }
}

pub fn Item.is_complete(self, calendar: Calendar) -> Bool {
  claim result == every cycle in @records.cycles { not calendar.incomplete.has(cycle) }

  @records.cycles.all(cycle => not calendar.incomplete.has(cycle))
}

// An item that the log doesn't have has none.
pub fn Item.due_cycle(self, calendar: Calendar) -> Int? {
  calendar.due_cycle(try @records.first_cycle)
}

// Whether its window is 1 or more, be it open or over.
fn Item.has_window(self, calendar: Calendar) -> Bool {
  @due_cycle(calendar) != @records.first_cycle
}

fn Item.is_window_open(self, calendar: Calendar) -> Bool {
  @records.first_cycle is some(first) and calendar.is_window_open(first)
}

// Whether no line of a refund says or suspects that it moved money.
spec fn Item.shows_nothing_moved(self) -> Bool {
  (every logged in @records.log { logged.status is :failed })
    and (every line in @records.network { line.status is :declined })
    and (every line in @records.bank { line.status is :declined })
}

spec fn Item.surely_moved_nothing(self, calendar: Calendar) -> Bool {
  @shows_nothing_moved()
    and (every cycle in @records.cycles { not calendar.incomplete.has(cycle) })
    and if @records.first_cycle is some(first) { calendar.has_window_ended(first) }
}

// The room that a refund uses up beyond what's booked of it. One that's signed off, isn't in the
// log or has two versions of a line may never be booked, though its money has gone.
fn Item.unbooked(self, booked: Int) -> Int {
  claim result == @room_used_beyond(booked)

  is_signed_off = @is_covered_by(@approved) and @approved?.action is some(:sign_off)
  if is_signed_off or @records.log.is_empty() or pieces.is_ambiguous(@records) {
    max(pieces.settled_by_both(@records) - booked, 0)
  } else {
    0
  }
}

spec fn Item.room_used_beyond(self, booked: Int) -> Int {
  settled = min(pieces.money_settled(@records.network), pieces.money_settled(@records.bank))
  if (@is_answered() and @approved?.action is some(:sign_off))
      or @records.log.size != 1
      or pieces.has_two_versions(@records.network)
      or pieces.has_two_versions(@records.bank) {
    max(settled - booked, 0)
  } else {
    0
  }
}

// Why an item is unresolved.
pub type Issue =
  | awaiting_batches
  | in_transit
  | overdue
  | awaiting_settlement
  | awaiting_approval
  | proposal_rejected
  | not_in_log
  | records_disagree
  | contradicts_outcome
  | refund_prevents_reversal
  | payment_not_confirmed
  | exceeds_payment

pub Issue is Json
pub Issue is Row

pub type Dossier {
  pub readonly ledger: Ledger? = none,  // It's opened once the log has the payment.
  pub readonly payment: Item = Item {},
  pub readonly refunds: Map<Reference, Item> = Map(),
  pub readonly line_count: Int = 0,  // The different lines of the payment and its refunds.

  // The refunds that the log has, in the order of their first lines there.
  logged_refunds: Set<Reference> = Set(),
}
  claim every name, item in @refunds { item.records.log.is_empty() or @logged_refunds.has(name) }

  // No method replaces the ledger, or takes back what it has booked.
  claim every method {
    if old @ledger is some(earlier) { @ledger is some(now) and now.follows(earlier) }
  }

  // Only an approval or a match decides a payment.
  claim every method except [approve, book_matches] { identical(@ledger, old @ledger) }

pub fn Dossier.new(take booked: Ledger? = none) -> Dossier { Dossier { ledger: booked } }

pub fn Dossier.outcome(self) -> Outcome { @ledger?.outcome else :undecided }

pub spec fn Dossier.booked_for(self, refund: Reference) -> Int {
  @ledger?.booked_for(refund) else 0
}

spec fn Dossier.refunded(self) -> Int { @ledger?.refunded else 0 }

// The room that its refunds use up beyond what's booked. This goes through all of their lines, so
// whatever asks about each refund in turn works it out once, and passes it on as `unbooked`.
pub fn Dossier.unbooked(self) -> Int {
  claim result == if @ledger is some(books) { all_unbooked(@refunds, books) } else { 0 }

  books = @ledger else return 0
  var total = 0
  for name, item in @refunds { total += item.unbooked(books.booked_for(name)) }
  total
}

spec fn unbooked_of(refund: Reference, refunds: Map<Reference, Item>, books: Ledger) -> Int {
  refunds.get(refund)?.room_used_beyond(books.booked_for(refund)) else 0
}

spec fn all_unbooked(refunds: Map<Reference, Item>, books: Ledger) -> Int {
  refunds.keys().sum(name => unbooked_of(name, refunds, books))
}

// The most that a refund can come to, given the room that the others use up.
spec fn room_left_for(refund: Reference, refunds: Map<Reference, Item>, books: Ledger) -> Int {
  books.amount
    - (books.refunded - books.booked_for(refund))
    - (all_unbooked(refunds, books) - unbooked_of(refund, refunds, books))
}

// Booking one refund doesn't change what the others use up.
proof fn others_use_as_much(
  refund: Reference,
  refunds: Map<Reference, Item>,
  earlier: Ledger,
  now: Ledger,
) {
  require refunds.has(refund)
  require every name: Reference {
    name == refund or now.booked_for(name) == earlier.booked_for(name)
  }

  claim all_unbooked(refunds, now) - unbooked_of(refund, refunds, now)
    == all_unbooked(refunds, earlier) - unbooked_of(refund, refunds, earlier)

  if refunds.keys().find(refund) is some(at) {
    sum_differs_at(
      refunds.keys(),
      at,
      name => unbooked_of(name, refunds, now),
      name => unbooked_of(name, refunds, earlier),
    )
  }
}

// What the payment was decided for, or else what a decision would now be for.
pub fn Dossier.amount(self) -> Amount? {
  if @outcome() is :undecided { charges.least_amount(@payment.records) } else { @ledger?.amount }
}

// The payment's charge when it was decided, or at its latest sign-off.
pub fn Dossier.charge_dealt_with(self) -> Int {
  max(@ledger?.charged else 0, @payment.approved?.charged else 0)
}

// A sign-off has none, since it moves no money.
pub fn Dossier.amount_for(self, refund: Reference?, action: Action) -> Amount? {
  if action is :sign_off { return none }
  if refund is none { @amount() } else { @item(refund)?.records.first_logged()?.amount }
}

pub fn Dossier.add(edit self, cycle: Int, line: Line) -> Novelty {
  // The line and its cycle are filed under the payment or the refund that it's about.
  claim @item(line.refund()) is some(item)
    and item.records.has(line)
    and item.records.cycles.has(cycle)

  claim @line_count == old @line_count + if result is :new { 1 } else { 0 }

  novelty = if line.refund() is some(refund) {
    if line is :log(_) { @logged_refunds.add(refund) }
    @refunds.get_or_insert(refund, Item {}).records.add(cycle, line)
  } else {
    @payment.records.add(cycle, line)
  }

  if novelty is :new { @line_count += 1 }
  novelty
}

pub fn Dossier.item_names(self) -> List<Reference?> {
  claim result.has(none) and every name, _ in @refunds { result.has(name) }

  var names: List<Reference?> = [none]
  for name, _ in @refunds { names.push(name) }
  names
}

pub fn Dossier.item(self, refund: Reference?) -> read Item? {
  if refund is some(name) { @refunds.get(name) } else { @payment }
}

// The cycles whose windows its items go by.
pub fn Dossier.first_cycles(self) -> List<Int> {
  Set.of(@item_names().filter_map(refund => @item(refund)?.records.first_cycle)).keys()
}

spec fn Dossier.keeps_refund_lines(self, earlier: Dossier) -> Bool {
  every name, item in earlier.refunds {
    @refunds.get(name) is some(now) and identical(now.records, item.records)
  }
}

pub fn Dossier.remember(edit self, adjustment: Adjustment, state: State) {
  claim @keeps_refund_lines(old self)
  claim if adjustment.refund is some(name)
      and state is :approved
      and adjustment.action is :confirm {
    @refunds.get(name) is some(item) and item.was_confirmed
  }

  name = adjustment.refund else return @payment.remember(adjustment, state)
  edit item = @refunds.get(name) else panic("a refund has lines before it has adjustments")
  item.remember(adjustment, state)
}

pub fn Dossier.may_wait(self, calendar: Calendar) -> Bool {
  @outcome() is :undecided and @payment.is_window_open(calendar)
}

pub fn Dossier.verdict(self, calendar: Calendar) -> Verdict {
  // Unless it waits, it's what the table makes of the payment's own lines.
  claim result is :wait_for_batches
    or result == decisions.verdict(@payment.records, true, @may_wait(calendar))
  claim if any cycle in @payment.records.cycles { calendar.incomplete.has(cycle) } {
    result is :matched | :confirm | :wait_for_batches
  }

  decisions.verdict(@payment.records, @payment.is_complete(calendar), @may_wait(calendar))
}

// Books what all three records agree on. Refunds take the room that's left in the log's order.
pub fn Dossier.book_matches(edit self, calendar: Calendar) {
  // Without an approval, all that can happen to a payment is that a match confirms it.
  claim @outcome()
    == if (old self).outcome() is :undecided and @verdict(calendar) is :matched {
      :confirmed
    } else {
      (old self).outcome()
    }

  claim if @outcome() != (old self).outcome() {
    @ledger is some(books) and charges.is_borne_out(books.amount, @payment.records)
  }

  // No more is booked for a refund than its records bear out.
  claim every name, item in @refunds {
    (@ledger?.booked_for(name) else 0)
      <= max((old @ledger)?.booked_for(name) else 0, pieces.agreed_amount(item.records))
  }

  claim every name: Reference {
    @refunds.has(name) or @booked_for(name) == (old self).booked_for(name)
  }

  // So whatever lines come, none adds to a refund that's booked in full, as a confirmed one is.
  claim every name, item in @refunds {
    if item.records.first_logged() is some(logged)
        and (old self).booked_for(name) >= logged.amount {
      @booked_for(name) == (old self).booked_for(name)
    }
  }

  // No refund is booked into room that another has used up.
  claim if @ledger is some(books) {
    every name, _ in @refunds {
      books.booked_for(name) == (old self).booked_for(name)
        or books.booked_for(name) <= room_left_for(name, @refunds, books)
    }
  }

  // All that its records bear out is booked on a confirmed payment, unless it doesn't fit that
  // room.
  claim if @ledger is some(books) and books.outcome is :confirmed {
    every name, item in @refunds {
      pieces.agreed_amount(item.records) <= books.booked_for(name)
        or pieces.agreed_amount(item.records) > room_left_for(name, @refunds, books)
    }
  }

  if @ledger is none and @payment.records.first_logged() is some(logged) {
    @ledger = Ledger.new(logged.amount)
  }

  matched_amount = if @verdict(calendar) is :matched { @amount() } else { none }
  var unbooked = @unbooked()
  edit books = @ledger else return
  if matched_amount is some(amount) {
    books.decide(:confirmed, amount, charges.charge(@payment.records))
  }

  for refund in @logged_refunds {
    invariant unbooked == all_unbooked(@refunds, books)
    invariant every name: Reference {
      books.booked_for(name) == (old self).booked_for(name)
        or (@refunds.get(name) is some(done)
          and (old self).booked_for(name)
            < books.booked_for(name)
            <= pieces.agreed_amount(done.records)
          and books.booked_for(name) <= room_left_for(name, @refunds, books))
    }

    invariant every name, done in @refunds {
      if books.outcome is :confirmed and not _rest.has(name) {
        pieces.agreed_amount(done.records) <= books.booked_for(name)
          or pieces.agreed_amount(done.records) > room_left_for(name, @refunds, books)
      }
    }

    item = @refunds.get(refund) else panic("a refund that the log has is an item")
    agreed = pieces.agreed_amount(item.records)
    of_others = unbooked - item.unbooked(books.booked_for(refund))
    if agreed > books.room_for(refund) - of_others { continue }
    spec earlier = books
    books.book_refund(refund, agreed)
    proof others_use_as_much(refund, @refunds, earlier, books)
    unbooked = of_others + item.unbooked(books.booked_for(refund))
  }
}

// Whether a line says or suspects that one of its refunds moved money.
fn Dossier.shows_a_refund(self) -> Bool {
  claim result == any _, item in @refunds { not item.shows_nothing_moved() }

  @refunds.any((_, item) => {
    item.records.log.any(line => line.status is not :failed)
      or item.records.network.any(line => line.status is :settled)
      or item.records.bank.any(line => line.status is :settled)
  })
}

// Whether one of its refunds may have reached the customer, booked or not.
fn Dossier.may_be_refunded(self, calendar: Calendar) -> Bool {
  claim result == not @has_no_paid_refund(calendar)

  @shows_a_refund()
    or @refunds.any((_, item) => not item.is_complete(calendar) or item.is_window_open(calendar))
}

spec fn Dossier.has_no_paid_refund(self, calendar: Calendar) -> Bool {
  every _, item in @refunds { item.surely_moved_nothing(calendar) }
}

// The issue of an item that lacks nothing but a file's line.
fn Item.unsettled_issue(self, calendar: Calendar) -> Issue {
  if @is_window_open(calendar) { return :in_transit }
  if @has_window(calendar) { :overdue } else { :awaiting_settlement }
}

// Whether it's undecided, and all that it lacks may still come within its window.
spec fn Dossier.may_yet_be_settled(self, calendar: Calendar) -> Bool {
  @outcome() is :undecided
    and decisions.lacks_only_settlement(@payment.records)
    and @payment.records.first_cycle is some(first)
    and not calendar.has_window_ended(first)
}

// Each refund asks this, so it doesn't go through a crowded payment's lines or its refunds.
fn Dossier.is_payment_in_transit(self, calendar: Calendar) -> Bool {
  claim result
    == (@may_yet_be_settled(calendar)
      and @payment.is_complete(calendar)
      and not @payment.is_answered())

  @payment.records.size() <= 2
    and not @payment.is_covered_by(@payment.approved)
    and @may_wait(calendar)
    and @verdict(calendar) is :wait_for_settlement
}

// Whether the files agree with a decision that the table wouldn't have made.
fn Dossier.agrees_with_outcome(self) -> Bool {
  books = @ledger else return false
  records = @payment.records
  records.log.size == 1 and match books.outcome {
    :undecided => false
    :reversed => charges.charge(records) == 0
    :confirmed => charges.has_at_most_one_for(records.network, books.amount)
      and charges.has_at_most_one_for(records.bank, books.amount)
  }
}

// The log has one line. Neither file has settled a reversed payment, and all that either has of a
// confirmed one is a single line that settles its amount.
spec fn Dossier.lines_agree_with_outcome(self) -> Bool {
  books = @ledger else return false
  (network, bank) = (@payment.records.network, @payment.records.bank)
  @payment.records.log.size == 1 and match books.outcome {
    :undecided => false
    :reversed => (every line in network { line.status is :declined })
      and (every line in bank { line.status is :declined })
    :confirmed => network.size <= 1
      and bank.size <= 1
      and (every line in network { line.status is :settled and line.amount == books.amount })
      and (every line in bank { line.status is :settled and line.amount == books.amount })
  }
}

fn Dossier.payment_issue(self, calendar: Calendar) -> Issue? {
  if @payment.records.size() == 0 { return none }
  match try issue_for(@outcome(), @verdict(calendar)) {
    :awaiting_settlement => @payment.unsettled_issue(calendar)
    :contradicts_outcome if @agrees_with_outcome() => none
    :records_disagree if @ledger is none => :not_in_log

    // A log line by itself needs a review only if it says succeeded.
    :records_disagree if @payment.records.size() == 1 and @payment.has_window(calendar) => :overdue
    :awaiting_approval if @payment.is_covered_by(@payment.rejected) => :proposal_rejected
    :awaiting_approval if @verdict(calendar) is :reverse and @may_be_refunded(calendar) =>
      :refund_prevents_reversal
    found => found
  }
}

table issue_for(outcome: Outcome, verdict: Verdict) -> Issue? {
  _                       | :wait_for_batches          => :awaiting_batches
  :confirmed              | :matched or :confirm       => none
  :reversed               | :reverse or :nothing_moved => none
  :confirmed or :reversed | _                          => :contradicts_outcome
  :undecided              | :matched or :nothing_moved => none
  :undecided              | :confirm or :reverse       => :awaiting_approval
  :undecided              | :wait_for_settlement       => :awaiting_settlement
  :undecided              | :review                    => :records_disagree
}

fn Dossier.refund_issue(
  self,
  refund: Reference,
  item: Item,
  calendar: Calendar,
  unbooked: Int,
) -> Issue? {
  expected = pieces.expected_amount(item.records)
  is_disputed =
    pieces.is_disputed(item.records) or (item.was_confirmed and pieces.is_declined(item.records))
  if not is_disputed and expected > 0 and @ledger?.booked_for(refund) == expected { return none }
  if not item.is_complete(calendar) { return :awaiting_batches }
  if is_disputed {
    return if item.records.log.is_empty() { :not_in_log } else { :records_disagree }
  }

  if expected == 0 { return none }
  if item.is_window_open(calendar) and @is_payment_in_transit(calendar) { return :in_transit }

  books = @ledger else return :payment_not_confirmed
  if books.outcome is not :confirmed { return :payment_not_confirmed }

  // This refund is neither signed off nor disputed, so all of `unbooked` is the others'.
  if expected > books.room_for(refund) - unbooked { return :exceeds_payment }
  item.unsettled_issue(calendar)
}

pub fn Dossier.issue(self, refund: Reference?, calendar: Calendar, unbooked: Int) -> Issue? {
  proved require unbooked == @unbooked()

  // A payment that timed out stays on the list until it's decided, or two people sign it off.
  claim if refund is none
      and result is none
      and @outcome() is :undecided
      and not @payment.is_answered() {
    every logged in @payment.records.log { logged.status is not :timed_out }
  }

  // A refund stays there until it's signed off, or is in order with all that was meant booked.
  claim if refund is some(name)
      and result is none
      and @refunds.get(name) is some(item)
      and not item.is_answered() {
    pieces.is_in_order(item.records) and every logged in item.records.log {
      logged.status is :failed or @ledger?.booked_for(name) == Int(logged.amount)
    }
  }

  // Once a new line has come, people's word doesn't outweigh a file that declined instead of
  // paying.
  claim if refund is some(name)
      and result is none
      and @refunds.get(name) is some(item)
      and item.was_confirmed
      and not item.is_answered() {
    every logged in item.records.log {
      (every line in item.records.network {
        line.status is :settled or pieces.money_settled(item.records.network) >= logged.amount
      })
        and (every line in item.records.bank {
          line.status is :settled or pieces.money_settled(item.records.bank) >= logged.amount
        })
    }
  }

  // A payment stays there if its lines don't bear out its outcome. A match is about to be booked.
  claim if refund is none
      and result is none
      and @payment.records.size() > 0
      and not @payment.is_answered()
      and not (@lines_agree_with_outcome() and @payment.is_complete(calendar)) {
    match @outcome() {
      :undecided => @verdict(calendar) is :matched | :nothing_moved
      :confirmed => @verdict(calendar) is :matched | :confirm
      :reversed => @verdict(calendar) is :reverse | :nothing_moved
    }
  }

  // Lines that agree with the decision are no alarm, once all of their batches are in.
  claim if refund is none and @lines_agree_with_outcome() and @payment.is_complete(calendar) {
    result is none
  }

  // While a batch is missing, a refund is put aside only if all of it has been booked.
  claim if refund is some(name)
      and result is none
      and @refunds.get(name) is some(item)
      and not item.is_answered()
      and not item.is_complete(calendar) {
    any logged in item.records.log { @ledger?.booked_for(name) == Int(logged.amount) }
  }

  // While a batch is missing, nothing is said to be unlogged, unsettled or in dispute.
  claim if @item(refund) is some(item) and not item.is_complete(calendar) {
    result
      is not some(:not_in_log | :in_transit | :overdue | :awaiting_settlement | :records_disagree)
  }

  // A payment is in transit just when it may yet be settled, unless it awaits a batch or is signed
  // off.
  claim if refund is none {
    (result is some(:in_transit))
      == (@may_yet_be_settled(calendar)
        and @payment.is_complete(calendar)
        and not @payment.is_answered())
  }

  // Nothing is in transit once its window has ended, or overdue until one of 1 or more has.
  claim if result is some(:in_transit | :overdue) {
    @item(refund) is some(item)
      and item.records.first_cycle is some(first)
      and (result is some(:overdue)) == calendar.has_window_ended(first)
      and (result is some(:in_transit) or calendar.windows.get(first) != 0)
  }

  item = try @item(refund)
  if item.is_covered_by(item.approved) { return none }
  name = refund else return @payment_issue(calendar)
  @refund_issue(name, item, calendar, unbooked)
}

// ## Adjustments

pub type Refusal =
  | nothing_to_resolve
  | awaiting_batches
  | in_transit
  | only_sign_off
  | needs_decision
  | has_refund
  | payment_not_confirmed
  | exceeds_payment
  | already_proposed
  | not_proposed
  | own_proposal
  | lines_changed
  | amount_differs

// Why this action can't be taken now, whoever proposes it.
fn Dossier.refusal(
  self,
  refund: Reference?,
  action: Action,
  calendar: Calendar,
  unbooked: Int,
) -> Refusal? {
  proved require unbooked == @unbooked()

  item = @item(refund) else return :nothing_to_resolve
  issue = @issue(refund, calendar, unbooked) else return :nothing_to_resolve
  if issue is :in_transit { return :in_transit }
  if action is :confirm and refund is some(name) { return @refusal_to_book(name, item, calendar) }

  is_undecided = refund is none and @ledger is some(books) and books.outcome is :undecided
  match action {
    // A sign-off mustn't leave a customer without an answer, unless a refund rules one out for
    // good.
    :sign_off => if is_undecided and not @shows_a_refund() { return :needs_decision }
    :confirm | :reverse => if not is_undecided { return :only_sign_off }
  }

  if action is :reverse and @may_be_refunded(calendar) { return :has_refund }
  if action is :confirm and @verdict(calendar) is :confirm { return none }
  if item.is_complete(calendar) { none } else { :awaiting_batches }
}

// Why the rest of an unresolved refund can't be booked by hand. It only has to fit beside what's
// booked, since a file may have given this same refund another name.
fn Dossier.refusal_to_book(self, refund: Reference, item: Item, calendar: Calendar) -> Refusal? {
  logged = item.records.first_logged() else return :only_sign_off
  if item.records.log.size > 1 or (@ledger?.booked_for(refund) else 0) >= logged.amount {
    return :only_sign_off
  }

  if not item.is_complete(calendar) { return :awaiting_batches }
  books = @ledger else return :payment_not_confirmed
  if books.outcome is not :confirmed { return :payment_not_confirmed }
  if logged.amount > books.room_for(refund) { :exceeds_payment } else { none }
}

// Fails with a Refusal unless a person may propose this. Returns how many lines it rests on.
pub fn Dossier.check_proposal(self, refund: Reference?, action: Action, calendar: Calendar) -> Int {
  claim if succeeds {
    @item(refund) is some(item) and result == item.records.size()
  }

  if @refusal(refund, action, calendar, @unbooked()) is some(refusal) { fail refusal }
  item = @item(refund) else panic("an item that doesn't exist is refused")
  if item.proposed is not none { fail Refusal.already_proposed }
  item.records.size()
}

// Why an adjustment that was proposed earlier no longer stands.
fn Dossier.lapse(
  self,
  item: Item,
  adjustment: Adjustment,
  calendar: Calendar,
  unbooked: Int,
) -> Refusal? {
  proved require unbooked == @unbooked()

  if not item.is_covered_by(adjustment) { return :lines_changed }
  if adjustment.amount != @amount_for(adjustment.refund, adjustment.action) {
    return :amount_differs
  }

  @refusal(adjustment.refund, adjustment.action, calendar, unbooked)
}

// Withdraws the proposals that no longer stand, and returns their ids.
pub fn Dossier.withdraw_lapsed(edit self, calendar: Calendar) -> List<Int> {
  claim @keeps_refund_lines(old self)

  var lapsed = List<Adjustment>()
  unbooked = @unbooked()
  for refund in @item_names() {
    item = @item(refund) else panic("each name has an item")
    adjustment = item.proposed else continue
    if @lapse(item, adjustment, calendar, unbooked) is not none { lapsed.push(adjustment) }
  }

  for adjustment in lapsed { @remember(adjustment, :withdrawn) }
  lapsed.map(adjustment => adjustment.id)
}

// What the decision table calls for, unless that has been proposed or rejected already.
pub fn Dossier.new_proposal(self, calendar: Calendar) -> Action? {
  claim if result is :confirm { @verdict(calendar) is :confirm }
  claim if result is :reverse {
    @verdict(calendar) is :reverse and @has_no_paid_refund(calendar)
  }

  if @payment.proposed is not none or @issue(none, calendar, @unbooked()) != :awaiting_approval {
    return none
  }

  if @verdict(calendar) is :confirm { :confirm } else { :reverse }
}

pub fn Dossier.approve(edit self, adjustment: Adjustment, approver: Int, calendar: Calendar) {
  claim if fails { identical(self, old self) }

  // It takes a second person, who approves what was proposed on the lines as they are now.
  claim if succeeds {
    (old self).item(adjustment.refund) is some(item)
      and item.proposed == adjustment
      and adjustment.proposed_by != approver
      and adjustment.lines_seen == item.records.size()
  }

  claim if succeeds {
    match adjustment.action {
      :confirm if adjustment.refund is not none =>
        (old self).outcome() is :confirmed and @outcome() is :confirmed
      :confirm => (old self).outcome() is :undecided and @outcome() is :confirmed
      :reverse => (old self).outcome() is :undecided and @outcome() is :reversed
      :sign_off => identical(@ledger, old @ledger)
    }
  }

  // A decision is for the amount that the approver was shown, which no record falls short of.
  claim if succeeds and adjustment.action is not :sign_off and adjustment.refund is none {
    @ledger is some(books)
      and adjustment.amount == books.amount
      and charges.is_borne_out(books.amount, @payment.records)
      and books.charged == charges.charge(@payment.records)
  }

  // Each approval for the payment itself deals with its charge as it stands.
  claim if succeeds and adjustment.refund is none {
    @payment.approved?.charged == charges.charge(@payment.records)
  }

  // A refund is never reversed. It's confirmed for the amount of its one line in the log, and its
  // payment's refunds grow by just the part that wasn't booked yet.
  claim if succeeds and adjustment.action is not :sign_off and adjustment.refund is some(name) {
    adjustment.action is :confirm
      and @refunds.get(name) is some(item)
      and item.was_confirmed
      and item.records.log.size == 1
      and (every logged in item.records.log { adjustment.amount == logged.amount })
      and adjustment.amount is some(amount)
      and (old self).booked_for(name) < amount
      and @booked_for(name) == amount
      and @refunded() == (old self).refunded() + amount - (old self).booked_for(name)
  }

  // No other approval books any of a refund.
  claim every name: Reference {
    (adjustment.action is :confirm and adjustment.refund == name)
      or @booked_for(name) == (old self).booked_for(name)
  }

  // While a batch is missing, all that can be approved is to confirm a payment that both files have
  // settled.
  claim if succeeds and (old self).item(adjustment.refund) is some(item) {
    item.is_complete(calendar)
      or (adjustment.action is :confirm
        and adjustment.refund is none
        and (old self).verdict(calendar) is :confirm)
  }

  // Nothing is approved for an item in transit.
  claim if succeeds {
    (old self).issue(adjustment.refund, calendar, (old self).unbooked()) is not some(:in_transit)
  }

  claim if succeeds and adjustment.action is :reverse {
    not (old self).may_yet_be_settled(calendar)
  }

  // Nobody is paid back twice.
  claim if succeeds and adjustment.action is :reverse { (old self).has_no_paid_refund(calendar) }

  // Nobody is left without an answer on account of a refund that may turn out to have failed.
  claim if succeeds and adjustment.action is :sign_off and adjustment.refund is none {
    @ledger is none
      or @outcome() is not :undecided
      or any _, item in old @refunds { not item.shows_nothing_moved() }
  }

  item = @item(adjustment.refund) else fail Refusal.not_proposed
  if item.proposed != adjustment { fail Refusal.not_proposed }
  if adjustment.proposed_by == approver { fail Refusal.own_proposal }
  if @lapse(item, adjustment, calendar, @unbooked()) is some(refusal) { fail refusal }

  charge = charges.charge(@payment.records)
  if adjustment.action is not :sign_off {
    amount = adjustment.amount else panic("an item that's in the log has an amount")
    edit books = @ledger else panic("a payment that isn't in the log can only be signed off")
    if adjustment.refund is some(refund) {
      books.book_refund(refund, amount)
    } else {
      outcome: Outcome = if adjustment.action is :confirm { :confirmed } else { :reversed }
      books.decide(outcome, amount, charge)
    }
  }

  charged = if adjustment.refund is none { some(charge) } else { none }
  @remember(Adjustment { ..adjustment, charged }, :approved)
}
