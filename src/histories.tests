// Plays random histories against the server. After every step it checks NOTES.md's rules, and
// compares what the server shows with what src/model.tests has worked out for itself.
import json
import keys { KeyChecks }
import random { Rng }
import server/scenarios
import server/test_db
import ./model { Batch, Line, Model, Subject, Waiting, moved, sources }
import ./office { Office, filed, logged, with_office }

with scenarios
with Keys, KeyChecks = office.test_keys()

const payments: List<Text> = ["p1", "p2", "p3"]

fn pick<T: Copy>(edit rng: Rng, choices: [T]) -> T { choices[rng.below(choices.size)] }

fn random_line(edit rng: Rng, source: Text, among: [Text]) -> Line {
  payment = pick(edit rng, among)
  refund = pick<Text?>(edit rng, [none, none, "r1", "r2"])
  amount = pick(edit rng, if refund is none { [10, 10, 10, 10, 9] } else { [6, 6, 6, 3, 3] })
  subject = Subject { payment, refund }
  if source == "log" {
    status = pick<Text>(edit rng, ["succeeded", "timed_out", "timed_out", "failed"])
    return Line { source, subject, status, amount }
  }

  status = pick<Text>(edit rng, ["settled", "settled", "settled", "declined"])
  Line { source, subject, status, amount, id: pick<Text>(edit rng, ["a", "a", "a", "b"]) }
}

fn send(team: Office, batch: Batch) -> Int {
  sent = batch.lines.map(line => {
    refund: Str? = line.subject.refund
    if line.source == "log" {
      logged(line.subject.payment, line.status, line.amount, refund, line.customer(), line.time())
    } else {
      filed(line.subject.payment, line.status, line.amount, refund, line.id)
    }
  })

  team.load(batch.source, sent, batch.cycle, batch.number).status()
}

// ## The rules

fn read_json(team: Office, path: Str) -> json.Doc { json.parse(team.approver.get(path).body) }

fn subject_of(item: json.Node) -> Subject {
  Subject { payment: item.at("payment").text(), refund: item.at("refund").opt_text() }
}

// The harm that must never happen to a payment, whatever the model says. `earlier` is its outcome
// before the step.
fn check_books(team: Office, model: Model, payment: Text, earlier: Text, shown: json.Doc) {
  lines = model.lines().filter(line => line.subject.payment == payment)
  outcome = shown.at("outcome").text()
  expect earlier == "undecided" or outcome == earlier
  if outcome != earlier and not team.adjustments_of(payment).contains("approved") {
    expect outcome == "confirmed" and model.is_settled(payment)
  }

  if outcome != earlier {
    (amount, own) = (shown.at("amount").int(), lines.filter(line => line.subject.refund is none))
    expect own.any(line => line.source == "log" and amount <= line.amount)
    expect ["network", "bank"].all(file => moved(own, file) == 0 or amount <= moved(own, file))
  }

  if outcome == "reversed" and earlier != "reversed" {
    for line in lines.filter(each_line => each_line.subject.refund is not none) {
      expect line.status is "failed" | "declined" and model.is_complete(line.subject)
      expect not model.is_window_open(line.subject)
    }

    // Nothing that's missing from a file counted against it while there was time for that to come.
    if model.is_window_open(Subject { payment }) {
      own = lines.filter(line => line.subject.refund is none)
      expect own.size > 1 or own[0].status == "failed"
    }
  }

  refunded = shown.at("refunded").int()
  expect refunded <= if outcome == "confirmed" { shown.at("amount").int() } else { 0 }
  if refunded == 0 { return }

  // More is booked than both files settled only if that was approved, and then it's booked once.
  confirmed = read_json(team, "/adjustments?state=approved&payment={payment}")
    .at("items")
    .items()
    .filter(item => item.at("action").text() == "confirm")
    .map(item => subject_of(item))
  for item in shown.at("refunds").items() {
    refund = Subject { payment, refund: item.at("refund").text() }
    (booked, own) = (item.at("booked").int(), lines.filter(line => line.subject == refund))
    if confirmed.has(refund) {
      expect booked == own.first_where(line => line.source == "log")?.amount
    } else {
      expect booked <= min(moved(own, "network"), moved(own, "bank"))
    }
  }
}

fn check_refunds(model: Model, payment: Text, shown: json.Doc) {
  for item in shown.at("refunds").items() {
    refund = Subject { payment, refund: item.at("refund").text() }
    expect item.at("booked").int() == model.booked_for(refund)
    expect item.at("issue").opt_text() == model.issue(refund)
    expect item.at("due_cycle").opt_int() == model.due_cycle(refund)
  }

  refunds = model.refunds_of(payment)
  expect shown.at("refunds").items().count() == refunds.size
  expect shown.at("refunded").int() == refunds.sum(refund => model.booked_for(refund))
}

fn check_payments(team: Office, model: Model, earlier: Model) {
  for payment in payments {
    if not model.subjects().any(subject => subject.payment == payment) { continue }
    shown = read_json(team, "/payments/{payment}")
    check_books(team, model, payment, earlier.outcome(payment), shown)
    expect shown.at("outcome").text() == model.outcome(payment)
    expect shown.at("amount").opt_int() == model.amount(payment)
    expect shown.at("issue").opt_text() == model.issue(Subject { payment })
    expect shown.at("due_cycle").opt_int() == model.due_cycle(Subject { payment })
    if shown.at("issue").opt_text() == "in_transit" {
      expect shown.at("verdict").text() == "wait_for_settlement"
    }

    check_refunds(model, payment, shown)
  }
}

fn check_proposals(team: Office, model: Model) {
  listed = read_json(team, "/adjustments?state=proposed")
    .at("items")
    .items()
    .map(item => (subject_of(item), item.at("action").text()))
  for (subject, action) in listed {
    expect model.is_complete(subject)
      or (action == "confirm" and subject.refund is none and model.is_settled(subject.payment))
  }

  expect Set.of(listed)
    == Set.of(model.proposals.map((subject, proposal) => (subject, proposal.action)))

  amounts = read_json(team, "/adjustments")
    .at("items")
    .items()
    .map(item => (subject_of(item), item.at("amount").opt_int()))
  expect amounts.group_by(pair => pair) == model.ever_proposed.group_by(pair => pair)
}

fn check_cycles(team: Office, model: Model) {
  for subject in model.unresolved() {
    // Once every cycle that mentions it has closed, it still holds up its due cycle.
    if model.cycles_of(subject).all(cycle => model.closed.has(cycle)) {
      due = model.due_cycle(subject) else panic("only what's in the log is carried")
      expect not model.closed.has(due) and model.blockers(due).has(subject)
    }
  }

  for cycle in model.plans.keys().filter(number => not model.closed.has(number)) {
    listed = read_json(team, "/cycles/{cycle}/blockers")
      .at("items")
      .items()
      .map(item => (subject_of(item), item.at("issue").opt_text(), item.at("due_cycle").opt_int()))
    expect Set.of(listed) == Set.of(
      model.blockers(cycle)
        .map(subject => (subject, model.issue(subject), model.due_cycle(subject)))
    )
  }

  shown = read_json(team, "/cycles")
  for view in shown.at("items").items() {
    cycle = view.at("number").int()
    expect (view.at("closed_at").opt_text() is not none) == model.closed.has(cycle)
    expect view.at("can_close").bool() == (model.is_clear(cycle) and not model.closed.has(cycle))
    expect sources.map(source => view.at(source).at("batches").int()) + [view.at("window").int()]
      == model.plans[cycle]
    expect ["log_batches", "network_batches", "bank_batches", "window"].filter_map(
      name => view.at("proposed_plan").at(name).opt_int()
    ) == (model.proposed_plans.get(cycle) else List<Int>())
    carried = ["items", "paid", "refunded"].map(name => "{view.at("carried").at(name).int()}")
    expect carried.join("/") == model.carried_by(cycle)
  }

  for source in sources {
    totals = shown.at("items").items().map(cycle => cycle.at(source).at("totals"))
    expect totals.sum(total => total.at("paid").int() + total.at("refunded").int())
      == moved(model.lines(), source)
  }
}

fn check_transit(team: Office, model: Model) {
  expected = model.in_transit().sorted_by(
    subject => (model.due_cycle(subject) else 0, copy subject.payment, subject.refund else "")
  )
  expect read_json(team, "/in-transit").at("items").items().map(item => subject_of(item))
    == expected
}

// Takes a step in both the server and the model, and then checks them.
fn checked(team: Office, edit model: Model, step: fn(edit Model)) {
  earlier = copy model
  step(edit model)
  model.confirm_matches()
  model.book_refunds()
  check_payments(team, model, earlier)
  model.review_proposals()
  check_proposals(team, model)
  check_cycles(team, model)
  check_transit(team, model)
  expect read_json(team, "/customers/waiting").at("items").decode<List<Waiting>>()
    == model.waiting()
}

// ## The steps

// Random lines seldom agree. So p1 matches in cycle 1, and the later cycles are mostly about it.
type Theme =
  | anything
  | refunds  // p1 has two that don't both fit, and one that moved no money.
  | charges  // p1 doesn't match, and the files keep settling parts of it.
  | second_charges  // The files charge every payment again and again, and not in step.
  | late_lines  // People decide each payment on a line or two, and the files' others follow.
  | plans  // Half of the steps change one.
  | failed_refunds  // Every payment timed out, and most of their refunds moved no money.
  | rival_refunds  // Each cycle's payment has three that don't all fit, in each source's own order.
  // p1 has three that don't all fit, and people confirm them as pieces trickle in.
  | missing_pieces
  | unbooked_refunds  // The files pay one of p1's in each cycle, whatever the log makes of it.
  | windows  // Cycles are planned late and loaded in any order, and the files often miss the log's.

fn Theme.cycles(self) -> List<Int> {
  if self is :windows { [1, 2, 3, 4] } else { [1, 2, 3] }
}

fn scripted_lines(theme: Theme, cycle: Int, source: Text, edit rng: Rng) -> List<Line> {
  (paid, unpaid) = if source == "log" { ("succeeded", "failed") } else { ("settled", "declined") }
  if theme is :windows { return late_settlements(source, edit rng) }
  if theme is :charges { return odd_charges(cycle, source, edit rng) }
  if theme is :second_charges { return second_charges(cycle, source, edit rng) }
  if theme is :late_lines { return late_lines(cycle, source, edit rng) }
  if theme is :failed_refunds { return failed_refunds(cycle, source, edit rng) }
  if theme is :rival_refunds { return rival_refunds(payments[cycle - 1], source, edit rng) }
  if theme is :missing_pieces { return missing_pieces(cycle, source, edit rng) }
  if theme is :unbooked_refunds { return unbooked_refunds(cycle, source, edit rng) }
  if cycle == 1 {
    return [Line { source, subject: Subject { payment: "p1" }, status: paid, amount: 10 }]
  }

  if theme is :anything | :plans { return [] }

  refund = Subject { payment: "p1", refund: "r{cycle - 1}" }
  var lines: List<Line> = [Line { source, subject: refund, status: paid, amount: 6 }]
  if rng.below(4) == 0 {
    lines.push(Line {
      source,
      subject: Subject { ..refund, refund: "r3" },
      status: unpaid,
      amount: 3,
    })
  }

  lines
}

fn odd_charges(cycle: Int, source: Text, edit rng: Rng) -> List<Line> {
  subject = Subject { payment: "p1" }
  var lines = List<Line>()
  if source == "log" and cycle == 1 {
    status = pick<Text>(edit rng, ["succeeded", "timed_out", "failed"])
    lines.push(Line { source, subject, status, amount: 10 })
  }

  if source != "log" and rng.below(3) != 0 {
    amount = pick(edit rng, [2, 4, 10])
    lines.push(Line { source, subject, status: "settled", amount, id: "c{cycle}" })
  }

  if cycle == 3 {
    status: Text = if source == "log" { "succeeded" } else { "settled" }
    lines.push(Line { source, subject: Subject { ..subject, refund: "r1" }, status, amount: 6 })
  }

  lines
}

fn second_charges(cycle: Int, source: Text, edit rng: Rng) -> List<Line> {
  var lines = List<Line>()
  for payment in payments {
    subject = Subject { payment }
    if source != "log" {
      for count in 0..rng.below(3) {
        lines.push(Line { source, subject, status: "settled", amount: 10, id: "c{cycle}-{count}" })
      }
    } else if cycle == (if payment == "p3" { 2 } else { 1 }) {
      status = pick<Text>(edit rng, ["succeeded", "timed_out", "failed"])
      lines.push(Line { source, subject, status, amount: 10 })
    }
  }

  lines
}

fn late_lines(cycle: Int, source: Text, edit rng: Rng) -> List<Line> {
  var lines = List<Line>()
  for payment in payments {
    subject = Subject { payment }
    if source == "log" and cycle == 1 {
      status = pick<Text>(edit rng, ["succeeded", "succeeded", "failed"])
      lines.push(Line { source, subject, status, amount: 10 })
    } else if source != "log" and rng.below(6) < cycle {
      status = pick<Text>(edit rng, ["settled", "declined"])
      amount = if payment == "p2" { 8 } else { 10 }
      lines.push(Line { source, subject, status, amount, id: "c{cycle}" })
    }
  }

  lines
}

fn failed_refunds(cycle: Int, source: Text, edit rng: Rng) -> List<Line> {
  (paid, unpaid) = if source == "log" { ("timed_out", "failed") } else { ("settled", "declined") }
  var lines = List<Line>()
  for payment in payments {
    if source == "log" and cycle == 1 {
      lines.push(Line { source, subject: Subject { payment }, status: "timed_out", amount: 10 })
    }

    if rng.below(3) == 0 {
      subject = Subject { payment, refund: pick<Text>(edit rng, ["r1", "r2"]) }
      status: Text = if rng.below(6) == 0 { paid } else { unpaid }
      lines.push(Line { source, subject, status, amount: 3 })
    }
  }

  lines
}

fn rival_refunds(payment: Text, source: Text, edit rng: Rng) -> List<Line> {
  status: Text = if source == "log" { "succeeded" } else { "settled" }
  amounts: List<(Text?, Int)> = [(none, 10), ("r1", 6), ("r2", 6), ("r3", 3)]
  var lines = amounts.map(((refund, amount)) => Line {
    source,
    subject: Subject { payment, refund },
    status,
    amount,
  })

  rng.shuffle(edit lines)
  lines
}

fn missing_pieces(cycle: Int, source: Text, edit rng: Rng) -> List<Line> {
  paid: Text = if source == "log" { "succeeded" } else { "settled" }
  var lines = List<Line>()
  if cycle == 1 {
    lines.push(Line { source, subject: Subject { payment: "p1" }, status: paid, amount: 10 })
  }

  amounts: List<(Text, Int)> = [("r1", 6), ("r2", 4), ("r3", 3)]
  for (refund, amount) in amounts {
    subject = Subject { payment: "p1", refund }
    if source == "log" and cycle == 1 {
      status = pick<Text>(edit rng, ["succeeded", "succeeded", "timed_out", "failed"])
      lines.push(Line { source, subject, status, amount })
    } else if source != "log" and rng.below(2) == 0 {
      lines.push(Line { source, subject, status: paid, amount: 1 + rng.below(3), id: "c{cycle}" })
    }

    if source != "log" and rng.below(6) == 0 {
      lines.push(Line { source, subject, status: "declined", amount, id: "d{cycle}" })
    }
  }

  lines
}

fn unbooked_refunds(cycle: Int, source: Text, edit rng: Rng) -> List<Line> {
  paid: Text = if source == "log" { "succeeded" } else { "settled" }
  subject = Subject { payment: "p1", refund: "r{cycle}" }
  line = Line { source, subject, status: paid, amount: [6, 5, 3][cycle - 1] }
  var lines: List<Line> = match rng.below(6) {
    0 if source == "log" => []
    1 => [line, Line { ..line, amount: 1 }]
    else => [line]
  }

  if cycle == 1 {
    lines.push(Line { ..line, subject: Subject { payment: "p1" }, amount: 10 })
  }

  lines
}

fn late_settlements(source: Text, edit rng: Rng) -> List<Line> {
  var lines = List<Line>()
  for payment in payments {
    told: Text = if payment == "p2" { "timed_out" } else { "succeeded" }
    if rng.below(if source == "log" { 2 } else { 5 }) == 0 {
      status: Text = if source == "log" { told } else { "settled" }
      lines.push(Line { source, subject: Subject { payment }, status, amount: 10 })
    }

    if rng.below(5) != 0 { continue }
    subject = Subject { payment, refund: "r1" }
    if source == "log" {
      status: Text = if payment == "p2" { "failed" } else { told }
      lines.push(Line { source, subject, status, amount: 6 })
    } else if payment != "p2" {
      lines.push(Line {
        source,
        subject,
        status: "settled",
        amount: 3,
        id: pick<Text>(edit rng, ["a", "b"]),
      })
    }
  }

  lines
}

fn load_next(team: Office, edit model: Model, theme: Theme, edit rng: Rng) {
  missing = model.plans.keys().flat_map(cycle => model.missing(cycle))
  if missing.is_empty() { return }
  var batch = pick(edit rng, missing.first_items(4))
  batch.lines = scripted_lines(theme, batch.cycle, batch.source, edit rng)
  among: List<Text> = if batch.cycle == 1 { ["p2", "p3"] } else { ["p1", "p1", "p1", "p2", "p3"] }
  extra_lines = match theme {
    :anything | :plans => rng.below(5)
    :windows | :late_lines => rng.below(6) / 5
    else => rng.below(2)
  }

  for _ in 0..extra_lines { batch.lines.push(random_line(edit rng, batch.source, among)) }

  expect send(team, batch) == 201
  model.load(batch)
}

fn replan(team: Office, edit model: Model, cycle: Int, counts: List<Int>) {
  expect team.plan(cycle, counts[0], counts[1], counts[2], counts[3]).status()
    == model.plan(cycle, counts)
}

fn approve_plan(team: Office, edit model: Model, cycle: Int, counts: List<Int>) {
  expect team.approve_plan(cycle, counts[0], counts[1], counts[2], counts[3]).status()
    == model.approve_plan(cycle, counts)
}

// It ends by the theme's last cycle.
fn random_window(theme: Theme, cycle: Int, edit rng: Rng) -> Int {
  if theme is :windows {
    min(pick(edit rng, [0, 1, 1, 2, 2, 3]), theme.cycles().size - cycle)
  } else {
    0
  }
}

fn change_plan(team: Office, edit model: Model, theme: Theme, cycle: Int, edit rng: Rng) {
  var counts = List.filled_by(3, _ => pick(edit rng, [1, 1, 1, 2]))
  counts.push(random_window(theme, cycle, edit rng))
  match (rng.below(6), model.proposed_plans.get(cycle)) {
    (0, _) => approve_plan(team, edit model, cycle, counts)
    (1 | 2, some(waiting)) => approve_plan(team, edit model, cycle, waiting)
    else => replan(team, edit model, cycle, counts)
  }
}

// Returns whether the proposal was accepted.
fn propose(team: Office, edit model: Model, subject: Subject, action: Text) -> Bool {
  is_accepted = model.propose(subject, action)
  expect team.propose(subject.payment, action, subject.refund).status()
    == if is_accepted { 201 } else { 409 }
  is_accepted
}

fn answer_oldest(team: Office, edit model: Model, is_approved: Bool) {
  listed = read_json(team, "/adjustments?state=proposed")
  oldest = listed.at("items").item(0)
  id = oldest.at("id").int()
  reply = if is_approved { team.approve(id) } else { team.reject(id) }
  expect reply.status() == 200
  model.answer(subject_of(oldest), is_approved)
}

fn plan_next(team: Office, edit model: Model, theme: Theme, edit rng: Rng) {
  unplanned = theme.cycles().filter(cycle => not model.plans.has(cycle))
  cycle = pick(edit rng, unplanned.first_items(2))
  replan(team, edit model, cycle, [1, 1, 1, random_window(theme, cycle, edit rng)])
}

fn close(team: Office, edit model: Model, cycle: Int) {
  expect team.close(cycle).status() == model.close(cycle)
}

fn take_step(team: Office, edit model: Model, theme: Theme, edit rng: Rng) {
  // Half of these steps move the cycles on, so that they close while windows are still open.
  if theme is :windows and rng.below(2) == 0 {
    open = model.plans.keys().filter(cycle => not model.closed.has(cycle))
    if open.any(cycle => not model.missing(cycle).is_empty()) {
      return load_next(team, edit model, theme, edit rng)
    }

    if open.last_where(cycle => model.is_clear(cycle)) is some(clear) and rng.below(3) != 0 {
      return close(team, edit model, clear)
    }

    if model.plans.size < theme.cycles().size {
      return plan_next(team, edit model, theme, edit rng)
    }
  }

  if theme is :missing_pieces and rng.below(3) != 0 {
    ready = model.unresolved()
      .filter(subject => subject.refund is not none and model.is_complete(subject))
    if not model.proposals.is_empty() and rng.below(2) == 0 {
      return answer_oldest(team, edit model, rng.below(4) != 0)
    }

    if ready.is_empty() or rng.below(4) == 0 { return load_next(team, edit model, theme, edit rng) }
    _ = propose(team, edit model, pick(edit rng, ready), "confirm")
    return
  }

  // People often deal with what one cycle left, before the next one arrives.
  if theme is :unbooked_refunds | :second_charges | :late_lines and rng.below(4) != 0 {
    if not model.proposals.is_empty() { return answer_oldest(team, edit model, true) }
    ready = model.unresolved().filter(subject => model.is_complete(subject))
    if ready.is_empty() { return load_next(team, edit model, theme, edit rng) }
    subject = pick(edit rng, ready)
    if not propose(team, edit model, subject, "sign_off") {
      _ = propose(team, edit model, subject, pick<Text>(edit rng, ["confirm", "reverse"]))
    }

    return
  }

  cycle = pick(edit rng, theme.cycles())
  match if theme is :plans and rng.below(2) == 0 { 1 } else { rng.below(12) } {
    0 => if not model.batches.is_empty() {
      before = test_db.read_rows()
      expect send(team, pick(edit rng, model.batches)) == 200 and test_db.read_rows() == before
    }
    1 => change_plan(team, edit model, theme, cycle, edit rng)
    2 => close(team, edit model, cycle)
    3 | 4 => if not model.unresolved().is_empty() {
      subject = pick(edit rng, model.unresolved())
      _ = propose(team, edit model, subject, pick<Text>(edit rng, [
        "confirm", "reverse", "sign_off",
      ]))
    }
    5..=7 => if not model.proposals.is_empty() {
      answer_oldest(team, edit model, rng.below(4) != 0)
    }
    else => load_next(team, edit model, theme, edit rng)
  }
}

// However tangled the history, two people can resolve all of it, and then nobody is waiting.
fn finish(team: Office, edit model: Model, theme: Theme, edit rng: Rng) {
  cycles = theme.cycles()
  while model.plans.size < cycles.size {
    checked(team, edit model, same => plan_next(team, edit same, theme, edit rng))
  }

  while cycles.any(cycle => not model.missing(cycle).is_empty()) {
    checked(team, edit model, same => load_next(team, edit same, theme, edit rng))
  }

  // With all of its batches in, a cycle's plan is raised and then put back.
  cycle_in_doubt = pick(edit rng, cycles[1..])
  counts = model.plans[cycle_in_doubt]
  for planned in [counts[..3].map(count => count + 1) + [counts[3]], counts] {
    checked(team, edit model, same => replan(team, edit same, cycle_in_doubt, planned))
  }

  checked(team, edit model, same => approve_plan(team, edit same, cycle_in_doubt, counts))

  while model.unresolved().first() is some(subject) {
    if model.proposals.is_empty() and not propose(team, edit model, subject, "confirm") {
      expect propose(team, edit model, subject, "sign_off")
    }

    checked(team, edit model, same => answer_oldest(team, edit same, true))
  }

  for cycle in cycles { expect team.close(cycle).status() == 200 }
  expect team.approver.get("/customers/waiting").int_at("items.size") == 0
}

fn play(theme: Theme, seed: Int) {
  var rng = random.new(u64(seed))
  with_office(team => {
    var model = Model {}
    if theme is not :windows {
      for cycle in theme.cycles() { replan(team, edit model, cycle, [1, 1, 1, 0]) }
    }

    for _ in 0..30 {
      checked(team, edit model, same => take_step(team, edit same, theme, edit rng))
    }

    finish(team, edit model, theme, edit rng)
  })
}

test "the rules hold through a random history" {
  set_time_limit(5m)
  play(:anything, each(0..40))
}

test "the rules hold through a random history of refunds" {
  set_time_limit(5m)
  play(:refunds, each(0..20))
}

test "the rules hold through a random history of odd charges" {
  set_time_limit(5m)
  play(:charges, each(0..20))
}

test "the rules hold through a random history of second charges" {
  set_time_limit(5m)
  play(:second_charges, each(0..15))
}

test "the rules hold through a random history of late lines" {
  set_time_limit(5m)
  play(:late_lines, each(0..20))
}

test "the rules hold through a random history of plans" {
  set_time_limit(5m)
  play(:plans, each(0..15))
}

test "the rules hold through a random history of failed refunds" {
  set_time_limit(5m)
  play(:failed_refunds, each(0..15))
}

test "the rules hold through a random history of rival refunds" {
  set_time_limit(5m)
  play(:rival_refunds, each(0..10))
}

test "the rules hold through a random history of missing pieces" {
  set_time_limit(5m)
  play(:missing_pieces, each(0..20))
}

test "the rules hold through a random history of unbooked refunds" {
  set_time_limit(5m)
  play(:unbooked_refunds, each(0..20))
}

test "the rules hold through a random history of windows" {
  set_time_limit(5m)
  play(:windows, each(0..40))
}
