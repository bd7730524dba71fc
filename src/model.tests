// A plain model of the service, for src/histories.tests. It works everything out from the list of
// accepted batches and answers, and calls none of the server's code.

import json { Json }

pub const sources: List<Text> = ["log", "network", "bank"]

// A payment, or one of its refunds.
pub data Subject { payment: Text, refund: Text? = none }

pub data Line { source: Text, subject: Subject, status: Text, amount: Int, id: Text = "a" }
pub data Batch { cycle: Int, source: Text, number: Int, lines: List<Line> }

// These follow from the other fields, so that random lines are often repeats.
pub fn Line.customer(self) -> Text {
  if @subject.payment == "p3" or @amount == 9 { "di" } else { "cy" }
}

pub fn Line.time(self) -> Text {
  hour = if @subject.refund == "r1" { 5 } else if @status == "timed_out" { 7 } else { 6 }
  "2027-03-01T0{hour}:00:00.000Z"
}

pub data Proposal { action: Text, lines_seen: Int }

pub data Model {
  // By cycle, with a count for each of `sources` and then the window.
  plans: Map<Int, List<Int>> = Map(),
  proposed_plans: Map<Int, List<Int>> = Map(),

  batches: List<Batch> = [],
  closed: Set<Int> = Set(),
  carried: Set<Subject> = Set(),
  carried_totals: Map<Int, Text> = Map(),
  outcomes: Map<Text, Text> = Map(),
  decided_for: Map<Text, Int> = Map(),
  charge_at_approval: Map<Text, Int> = Map(),
  booked: Map<Subject, Int> = Map(),
  confirmed_refunds: Set<Subject> = Set(),
  proposals: Map<Subject, Proposal> = Map(),
  ever_proposed: List<(Subject, Int?)> = [],  // Each with the amount that it was for.

  // How many lines each subject had at its last answer of that kind.
  approved_at: Map<Subject, Int> = Map(),
  rejected_at: Map<Subject, Int> = Map(),
  signed_off_at: Map<Subject, Int> = Map(),
}

// ## Plans

fn Model.leaves_out_a_batch(self, cycle: Int, counts: [Int]) -> Bool {
  @batches.any(batch => batch.cycle == cycle and batch.number > counts[place_of(batch.source)])
}

fn place_of(source: Text) -> Int { sources.find(source) else panic("there are three sources") }

// These two return the status of the reply.
pub fn Model.plan(edit self, cycle: Int, counts: List<Int>) -> Int {
  if @closed.has(cycle) or @leaves_out_a_batch(cycle, counts) { return 409 }
  if not @plans.has(cycle) { @plans[cycle] = counts }
  _ = @proposed_plans.swap_remove(cycle)
  for at, count in counts {
    if count > @plans[cycle][at] { @plans[cycle][at] = count }
    if count < @plans[cycle][at] { @proposed_plans[cycle] = counts }
  }

  if @proposed_plans.has(cycle) { 202 } else { 204 }
}

pub fn Model.approve_plan(edit self, cycle: Int, counts: List<Int>) -> Int {
  if not @plans.has(cycle) { return 404 }
  if @proposed_plans.get(cycle) != counts { return 409 }
  _ = @proposed_plans.swap_remove(cycle)
  @plans[cycle] = counts
  204
}

// ## Batches and lines

pub fn Model.load(edit self, batch: Batch) {
  @batches.push(batch)
  if @proposed_plans.get(batch.cycle) is some(counts) and @leaves_out_a_batch(batch.cycle, counts) {
    _ = @proposed_plans.swap_remove(batch.cycle)
  }
}

pub fn Model.missing(self, cycle: Int) -> List<Batch> {
  var missing = List<Batch>()
  for at, source in sources {
    for number in 1..=@plans[cycle][at] {
      if not @has_batch(cycle, source, number) {
        missing.push(Batch { cycle, source, number, lines: [] })
      }
    }
  }

  missing
}

fn Model.has_batch(self, cycle: Int, source: Text, number: Int) -> Bool {
  @batches.any(batch => (batch.cycle, batch.source, batch.number) == (cycle, source, number))
}

pub fn Model.cycles_of(self, subject: Subject) -> List<Int> {
  @batches
    .filter(batch => batch.lines.any(line => line.subject == subject))
    .map(batch => batch.cycle)
}

pub fn Model.is_complete(self, subject: Subject) -> Bool {
  @cycles_of(subject).all(cycle => @missing(cycle).is_empty())
}

pub fn Model.lines(self) -> List<Line> { Set.of(@batches.flat_map(batch => batch.lines)).keys() }
pub fn Model.subjects(self) -> List<Subject> { Set.of(@lines().map(line => line.subject)).keys() }

fn Model.lines_of(self, subject: Subject) -> List<Line> {
  @lines().filter(line => line.subject == subject)
}

fn Model.sent_by(self, source: Str, subject: Subject) -> List<Line> {
  @lines_of(subject).filter(line => line.source == source)
}

pub fn moved(lines: [Line], source: Str) -> Int {
  lines
    .filter(line => line.source == source and line.status is "settled" | "succeeded")
    .sum(line => line.amount)
}

// ## Windows

// The cycles from the one that loaded the subject's first log line to its due cycle.
fn Model.window_of(self, subject: Subject) -> List<Int> {
  first = @batches.first_where(
    batch => batch.source == "log" and batch.lines.any(line => line.subject == subject)
  )?.cycle else return []
  List.filled_by(@plans[first][3] + 1, ahead => first + ahead)
}

pub fn Model.due_cycle(self, subject: Subject) -> Int? { @window_of(subject).last() }

pub fn Model.is_window_open(self, subject: Subject) -> Bool {
  @window_of(subject).any(cycle => not @plans.has(cycle) or not @missing(cycle).is_empty())
}

// What the only line of an undecided payment says, if that's in the log.
fn Model.lone_status(self, subject: Subject) -> Text? {
  [line] = @lines_of(subject) else return none
  if line.source != "log" or subject.refund is not none { return none }
  if @outcome(subject.payment) == "undecided" { line.status } else { none }
}

// ## Payments

pub fn Model.outcome(self, payment: Text) -> Text { @outcomes.get(payment) else "undecided" }

fn Model.logged_amount(self, payment: Text) -> Int? {
  @sent_by("log", Subject { payment }).first()?.amount
}

// What each file has settled of the payment itself.
fn Model.charges(self, payment: Text) -> List<Int> {
  ["network", "bank"].map(source => moved(@lines_of(Subject { payment }), source))
}

fn Model.charge(self, payment: Text) -> Int { max(@charges(payment)[0], @charges(payment)[1]) }

pub fn Model.amount(self, payment: Text) -> Int? {
  if @decided_for.get(payment) is some(amount) { return amount }
  var amounts = @charges(payment).filter(total => total > 0)
  amounts.push(try @logged_amount(payment))
  amounts.min()
}

fn Model.decide(edit self, payment: Text, outcome: Text) {
  @decided_for[payment] = @amount(payment) else panic("only a logged payment is decided")
  @outcomes[payment] = outcome
}

pub fn Model.refunds_of(self, payment: Text) -> List<Subject> {
  @subjects().filter(subject => subject.payment == payment and subject.refund is not none)
}

// Whether both files have settled the payment, and the log has it, with nothing to the contrary.
pub fn Model.is_settled(self, payment: Text) -> Bool {
  own = @lines_of(Subject { payment })
  own.size == 3
    and sources.all(source => own.any(line => line.source == source))
    and own.all(line => line.amount == own[0].amount and line.status is not "declined" | "failed")
}

fn Model.verdict(self, payment: Text) -> Text {
  subject = Subject { payment }
  log = @sent_by("log", subject)
  told = log.first()?.status else "nothing"
  if @is_settled(payment) {
    return if told == "succeeded" { "matched" } else { "confirm" }
  }

  if not @is_complete(subject) { return "wait_for_batches" }
  if log.size > 1 { return "review" }
  if @is_window_open(subject) and @lone_status(subject) is some("succeeded" | "timed_out") {
    return "wait_for_settlement"
  }

  filed = @lines_of(subject).filter(line => line.source != "log")
  if filed.all(line => line.status == "declined") {
    return match told {
      "timed_out" => "reverse"
      "succeeded" => "review"
      else => "nothing_moved"
    }
  }

  if filed.any(line => line.status == "declined" or line.amount != @logged_amount(payment)) {
    return "review"
  }

  if filed.size == 1 { return "wait_for_settlement" }
  if filed.size == 2 and filed[0].source != filed[1].source { "reverse" } else { "review" }
}

fn Model.agrees_with_outcome(self, subject: Subject) -> Bool {
  filed = @lines_of(subject).filter(line => line.source != "log")
  @sent_by("log", subject).size == 1 and match @outcome(subject.payment) {
    "reversed" => @charge(subject.payment) == 0
    "confirmed" => filed.all(
      line => line.status == "settled"
        and line.amount == @amount(subject.payment)
        and @sent_by(line.source, subject).size == 1
    )
    else => false
  }
}

fn Model.payment_issue(self, subject: Subject) -> Text? {
  verdict = @verdict(subject.payment)
  if verdict == "wait_for_batches" { return "awaiting_batches" }
  if @agrees_with_outcome(subject) { return none }
  match (@outcome(subject.payment), verdict) {
    ("confirmed", "matched" | "confirm") | ("reversed", "reverse" | "nothing_moved") => none
    ("confirmed" | "reversed", _) => "contradicts_outcome"
    (_, "nothing_moved") => none
    (_, "wait_for_settlement") => "awaiting_settlement"
    (_, "review") => if @amount(subject.payment) is none {
      "not_in_log"
    } else {
      "records_disagree"
    }
    _ if @rejected_at.get(subject) == @lines_of(subject).size => "proposal_rejected"
    (_, "reverse") if @may_be_refunded(subject.payment) => "refund_prevents_reversal"
    else => "awaiting_approval"
  }
}

// ## Refunds

fn Model.has_live_refund(self, payment: Text) -> Bool {
  @refunds_of(payment)
    .flat_map(refund => @lines_of(refund))
    .any(line => line.status is "succeeded" | "timed_out" | "settled")
}

fn Model.may_be_refunded(self, payment: Text) -> Bool {
  @has_live_refund(payment)
    or @refunds_of(payment).any(refund => not @is_complete(refund) or @is_window_open(refund))
}

fn Model.has_two_versions(self, refund: Subject) -> Bool {
  own = @lines_of(refund)
  own.any(line => own.count(other => (other.source, other.id) == (line.source, line.id)) > 1)
}

// What may be booked, if the payment is confirmed and has room.
fn Model.agreed(self, refund: Subject) -> Int {
  logged = @sent_by("log", refund).first()?.amount else return 0
  own = @lines_of(refund)
  if @has_two_versions(refund) {
    0
  } else {
    min(logged, min(moved(own, "network"), moved(own, "bank")))
  }
}

pub fn Model.booked_for(self, refund: Subject) -> Int { @booked.get(refund) else 0 }

fn Model.room_used_by(self, refund: Subject) -> Int {
  own = @lines_of(refund)
  if @signed_off_at.get(refund) == own.size
      or @sent_by("log", refund).is_empty()
      or @has_two_versions(refund) {
    max(@booked_for(refund), min(moved(own, "network"), moved(own, "bank")))
  } else {
    @booked_for(refund)
  }
}

fn Model.other_refunds(self, refund: Subject) -> List<Subject> {
  @refunds_of(refund.payment).filter(other => other != refund)
}

fn Model.room_for(self, refund: Subject) -> Int {
  (@amount(refund.payment) else 0) - @other_refunds(refund).sum(other => @room_used_by(other))
}

// The lines are in the order they were loaded, so each refund is first tried at its first log line.
pub fn Model.book_refunds(edit self) {
  for line in @lines() {
    refund = line.subject
    if line.source == "log"
        and refund.refund is not none
        and @outcome(refund.payment) == "confirmed"
        and @booked_for(refund) < @agreed(refund) <= @room_for(refund) {
      @booked[refund] = @agreed(refund)
    }
  }
}

fn Model.owed(self, refund: Subject) -> Int {
  @sent_by("log", refund).filter(line => line.status != "failed").first()?.amount else 0
}

fn Model.refund_issue(self, refund: Subject) -> Text? {
  (own, owed) = (@lines_of(refund), @owed(refund))
  is_declined = @confirmed_refunds.has(refund)
    and own.any(
      line => line.status == "declined"
        and moved(own, line.source) < @sent_by("log", refund)[0].amount
    )
  is_disputed = is_declined
    or @has_two_versions(refund)
    or moved(own, "network") > owed
    or moved(own, "bank") > owed
  if not is_disputed and 0 < owed and owed == @booked_for(refund) { return none }
  if not @is_complete(refund) { return "awaiting_batches" }
  if is_disputed {
    return if @sent_by("log", refund).is_empty() { "not_in_log" } else { "records_disagree" }
  }

  if owed == 0 { return none }
  if @outcome(refund.payment) != "confirmed" { return "payment_not_confirmed" }
  if owed > @room_for(refund) { "exceeds_payment" } else { "awaiting_settlement" }
}

// ## What's unresolved

pub fn Model.issue(self, subject: Subject) -> Text? {
  size = @lines_of(subject).size
  if size == 0 or @approved_at.get(subject) == size { return none }
  plain = try if subject.refund is none { @payment_issue(subject) } else { @refund_issue(subject) }
  if plain == "awaiting_batches" { return plain }
  if @is_window_open(subject) {
    follows_payment = plain == "payment_not_confirmed"
      and @issue(Subject { payment: subject.payment }) == "in_transit"
    if plain == "awaiting_settlement" or follows_payment { return "in_transit" }
  } else if @window_of(subject).size > 1 {
    if plain == "awaiting_settlement" or @lone_status(subject) == "succeeded" { return "overdue" }
  }

  plain
}

pub fn Model.unresolved(self) -> List<Subject> {
  @subjects().filter(subject => @issue(subject) is not none)
}

pub fn Model.in_transit(self) -> List<Subject> {
  @subjects().filter(subject => @issue(subject) == "in_transit")
}

fn Model.to_carry(self, cycle: Int) -> List<Subject> {
  @in_transit().filter(subject => {
    due = @due_cycle(subject) else panic("only what's in the log is in transit")
    @cycles_of(subject).has(cycle) and due != cycle and not @closed.has(due)
  })
}

pub fn Model.blockers(self, cycle: Int) -> List<Subject> {
  to_carry = @to_carry(cycle)
  @unresolved().filter(subject => {
    (@cycles_of(subject).has(cycle) and not to_carry.has(subject))
      or (@due_cycle(subject) == cycle and @carried.has(subject))
  })
}

// As items/paid/refunded.
pub fn Model.carried_by(self, cycle: Int) -> Text {
  if @carried_totals.get(cycle) is some(totals) { return totals }
  subjects = @to_carry(cycle)
  paid = subjects
    .filter(subject => subject.refund is none)
    .sum(subject => @amount(subject.payment) else 0)
  refunded = subjects
    .filter(subject => subject.refund is not none)
    .sum(refund => @owed(refund) - @booked_for(refund))
  "{subjects.size}/{paid}/{refunded}"
}

pub fn Model.is_clear(self, cycle: Int) -> Bool {
  @missing(cycle).is_empty() and @blockers(cycle).is_empty()
}

// Returns the status of the reply.
pub fn Model.close(edit self, cycle: Int) -> Int {
  if not @plans.has(cycle) { return 404 }
  if @closed.has(cycle) { return 200 }
  if not @is_clear(cycle) { return 409 }
  @carried_totals[cycle] = @carried_by(cycle)
  @carried.extend(@to_carry(cycle))
  _ = @proposed_plans.swap_remove(cycle)
  @closed.add(cycle)
  200
}

fn Model.paid(self, refund: Subject) -> Int {
  if @has_two_versions(refund) { return @booked_for(refund) }
  min(moved(@lines_of(refund), "network"), moved(@lines_of(refund), "bank"))
}

fn Model.awaited(self, subject: Subject) -> Int {
  if @confirmed_refunds.has(subject) { return 0 }
  if subject.refund is not none { return @owed(subject) - @paid(subject) }
  payment = subject.payment
  growth = @charge(payment) - (@charge_at_approval.get(payment) else 0)
  if @outcome(payment) == "reversed" { return growth }

  excess = min(max(@charge(payment) - (@logged_amount(payment) else return 0), 0), growth)
  statuses = @lines_of(subject).map(line => line.status)
  is_waiting = statuses.has("timed_out") or (statuses.has("failed") and statuses.has("settled"))
  excess + if is_waiting and @outcome(payment) == "undecided" { @amount(payment) else 0 } else { 0 }
}

pub data Waiting is Json {
  customer: Text,
  since: Text,
  oldest_payment: Text,
  items: Int,
  amount: Int,
}

pub fn Model.waiting(self) -> List<Waiting> {
  logged = @unresolved()
    .filter(subject => @awaited(subject) > 0)
    .map(subject => @sent_by("log", subject)[0])
    .sorted_by(line => (line.time(), line.customer(), copy line.subject.payment))
  logged.group_by(line => line.customer()).map((customer, own) => Waiting {
    customer,
    since: own[0].time(),
    oldest_payment: own[0].subject.payment,
    items: own.size,
    amount: own.sum(line => @awaited(line.subject)),
  })
}

// ## Adjustments

fn Model.can_be_booked_by_hand(self, refund: Subject) -> Bool {
  [logged] = @sent_by("log", refund) else return false
  room = (@amount(refund.payment) else 0) - @other_refunds(refund).sum(other => @booked_for(other))
  @is_complete(refund)
    and @outcome(refund.payment) == "confirmed"
    and @booked_for(refund) < logged.amount <= room
}

fn Model.amount_to_decide(self, subject: Subject) -> Int {
  if subject.refund is not none { return @sent_by("log", subject)[0].amount }
  @amount(subject.payment) else panic("only a logged payment is decided")
}

fn Model.allows(self, subject: Subject, action: Text) -> Bool {
  payment = subject.payment
  is_open_question =
    subject.refund is none and @amount(payment) is not none and @outcome(payment) == "undecided"
  @issue(subject) is not none and @issue(subject) != "in_transit" and match action {
    "confirm" if subject.refund is not none => @can_be_booked_by_hand(subject)
    "confirm" => is_open_question and (@is_complete(subject) or @is_settled(payment))
    "reverse" => is_open_question and @is_complete(subject) and not @may_be_refunded(payment)
    else => @is_complete(subject) and (@has_live_refund(payment) or not is_open_question)
  }
}

// Returns whether the proposal is accepted.
pub fn Model.propose(edit self, subject: Subject, action: Text) -> Bool {
  if @proposals.has(subject) or not @allows(subject, action) { return false }
  @proposals[subject] = Proposal { action, lines_seen: @lines_of(subject).size }
  @ever_proposed.push(
    (subject, if action == "sign_off" { none } else { @amount_to_decide(subject) })
  )
  true
}

pub fn Model.answer(edit self, subject: Subject, is_approved: Bool) {
  proposal = @proposals.swap_remove(subject) else panic("only a proposal is answered")
  if not is_approved {
    @rejected_at[subject] = proposal.lines_seen
    return
  }

  @approved_at[subject] = proposal.lines_seen
  if subject.refund is none {
    @charge_at_approval[subject.payment] = @charge(subject.payment)
  }

  match proposal.action {
    "confirm" if subject.refund is not none => {
      @booked[subject] = @amount_to_decide(subject)
      @confirmed_refunds.add(subject)
    }
    "confirm" => @decide(subject.payment, "confirmed")
    "reverse" => @decide(subject.payment, "reversed")
    else => @signed_off_at[subject] = proposal.lines_seen
  }
}

pub fn Model.confirm_matches(edit self) {
  for payment in @subjects().map(subject => subject.payment) {
    if @outcome(payment) == "undecided" and @verdict(payment) == "matched" {
      @decide(payment, "confirmed")
    }
  }
}

// Withdraws the proposals that no longer stand, and makes those that the table calls for.
pub fn Model.review_proposals(edit self) {
  for subject in @subjects() {
    if @proposals.get(subject) is some(proposal)
        and (proposal.lines_seen != @lines_of(subject).size
          or not @allows(subject, proposal.action)) {
      _ = @proposals.swap_remove(subject)
    }

    if @issue(subject) == "awaiting_approval" { _ = @propose(subject, @verdict(subject.payment)) }
  }
}
