import keys { KeyChecks }
import server/scenarios
import ./office { Office, filed, logged, piece, refund_logged, with_office }

with scenarios
with Keys, KeyChecks = office.test_keys()

test "a refund is booked as far as both files have settled it, across cycles and repeats" {
  with_office(team => {
    team.load_matched_payment()
    first = piece("r1", 200, "a")
    team.load_cycle([refund_logged("r1", 600)], [piece("r1", 600)], [first], cycle: 2)
    expect team.refunds_of("p1") == "r1 200 awaiting_settlement"

    declined = filed("p1", "declined", 400, "r1", "b")
    team.load_cycle([], [], [first, declined, piece("r1", 200, "c")], cycle: 3)
    expect team.refunds_of("p1") == "r1 400 awaiting_settlement"
    team.load_cycle([], [], [piece("r1", 200, "d")], cycle: 4)
    expect team.refunds_of("p1") == "r1 600"

    team.load_cycle([], [], [piece("r1", 1, "e")], cycle: 5)
    expect team.refunds_of("p1") == "r1 600 records_disagree"
    expect team.engineer.get("/payments/p1").int_at("refunded") == 600
  })
}

test "refunds can add up to the payment, and no further" {
  with_office(team => {
    team.load_matched_payment()
    amounts: List<(Text, Int)> = [("r1", 600), ("r2", 401), ("r3", 400)]
    settled = amounts.map(((refund, amount)) => piece(refund, amount))
    team.load_cycle(
      amounts.map(((refund, amount)) => refund_logged(refund, amount)),
      settled,
      settled,
      cycle: 2,
    )
    expect team.refunds_of("p1") == "r1 600, r2 0 exceeds_payment, r3 400"
  })
}

test "a refund waits for its payment to be confirmed" {
  with_office(team => {
    settled = [piece("r1", 300), filed("p1", "settled")]
    team.load_cycle([refund_logged("r1", 300), logged("p1", "timed_out")], settled, settled)
    expect team.refunds_of("p1") == "r1 0 payment_not_confirmed"
    _ = team.approve(team.proposal_for("p1"))
    expect team.refunds_of("p1") == "r1 300"
  })
}

test "a payment that was charged by mistake and then refunded isn't reversed as well" {
  with_office(team => {
    team.load_cycle([logged("p1", "failed")], [filed("p1", "settled")], [filed("p1", "settled")])
    team.load_cycle([refund_logged("r1", 1000)], [], [], cycle: 2)
    expect team.adjustments_of("p1") == "reverse withdrawn"
    expect team.state_of("p1") == "undecided refund_prevents_reversal"
  })
}

test "a payment that was reversed takes no refund" {
  with_office(team => {
    team.load_cycle([logged("p1", "timed_out")], [], [])
    _ = team.approve(team.proposal_for("p1"))
    team.load_cycle([refund_logged("r1", 300)], [piece("r1", 300)], [piece("r1", 300)], cycle: 2)
    expect team.refunds_of("p1") == "r1 0 payment_not_confirmed"
  })
}

test "refunds whose records don't fit together" {
  with_office(team => {
    team.load_matched_payment()
    both = [
      piece("paid_anyway", 100),
      piece("reused_id", 40),
      piece("reused_id", 60),
      piece("unlogged", 100),
    ]
    log = [
      refund_logged("failed", 100, "failed"),
      refund_logged("paid_anyway", 100, "failed"),
      refund_logged("reused_id", 100),
    ]
    team.load_cycle(log, both, both, cycle: 2)
    expect team.refunds_of("p1").split_text(", ").list() == [
      "failed 0",
      "paid_anyway 100 records_disagree",
      "reused_id 0 records_disagree",
      "unlogged 0 not_in_log",
    ]

    // The refund that failed was put aside because no file had it, which now isn't certain.
    _ = team.plan(2, bank: 2)
    expect team.refunds_of("p1").starts_with("failed 0 awaiting_batches")
  })
}

test "two versions of a piece in either file stop the booking where it was" {
  is_network = each(true, false)
  with_office(team => {
    team.load_matched_payment()
    first = [piece("r1", 40, "a")]
    team.load_cycle([refund_logged("r1", 100)], first, first, cycle: 2)

    // Each file now adds up to the refund, but one of them has used the id "a" again.
    (network, bank) = if is_network { ("a", "b") } else { ("b", "a") }
    team.load_cycle([], [piece("r1", 60, network)], [piece("r1", 60, bank)], cycle: 3)
    expect team.refunds_of("p1") == "r1 40 records_disagree"
  })
}

test "a refund that failed doesn't prevent a reversal, until a file settles some of it" {
  with_office(team => {
    team.load_cycle([logged("p1", "timed_out"), refund_logged("r1", 400, "failed")], [], [])
    expect team.adjustments_of("p1") == "reverse proposed"
    expect team.approver.get("/adjustments").int_at("items.0.amount") == 1000

    team.load_cycle([], [piece("r1", 100)], [], cycle: 2)
    expect team.adjustments_of("p1") == "reverse withdrawn"
    expect team.state_of("p1") == "undecided refund_prevents_reversal"
  })
}

test "a refund that failed prevents a reversal only while a batch is due, and allows no sign-off" {
  with_office(team => {
    team.load_cycle([logged("p1", "timed_out")], [], [])
    _ = team.plan(2)
    _ = team.load("log", [refund_logged("r1", 400, "failed")], cycle: 2)
    expect team.state_of("p1") == "undecided refund_prevents_reversal"
    expect team.propose("p1", "reverse").text_at("code") == "has_refund"
    expect team.propose("p1", "sign_off").text_at("code") == "needs_decision"

    _ = (team.load("network", [filed("p1", "declined", 400, "r1")], 2), team.load("bank", [], 2))
    expect team.adjustments_of("p1") == "reverse withdrawn, reverse proposed"
    expect team.propose("p1", "sign_off").text_at("code") == "needs_decision"
    expect team.approve(team.proposal_for("p1")).status() == 200
    expect team.state_of("p1") == "reversed" and team.close(1).status() == 200
  })
}

test "an undecided payment can be signed off once any source shows that a refund moved money" {
  source = each("log", "network", "bank")
  with_office(team => {
    team.load_cycle([logged("p1", "timed_out")], [], [])
    _ = team.plan(2)
    line = if source == "log" { refund_logged("r1", 400, "timed_out") } else { piece("r1", 1) }
    _ = team.load(source, [line], cycle: 2)
    team.resolve("p1", "sign_off")
    expect team.state_of("p1") == "undecided"
  })
}

test "refunds that don't all fit are booked in the log's order, whichever source comes last" {
  order = each(["network", "bank", "log"], ["bank", "log", "network"], ["log", "network", "bank"])
  with_office(team => {
    log = [logged("p1", "succeeded"), refund_logged("r1", 600), refund_logged("r2", 600)]
    settled = [filed("p1", "settled"), piece("r2", 600), piece("r1", 600)]
    _ = team.plan(1)
    for source in order {
      _ = team.load(source, if source == "log" { log } else { settled })
    }

    expect team.refunds_of("p1") == "r1 600, r2 0 exceeds_payment" and team.waiting().is_empty()
  })
}

// ## Confirming a refund by hand

// Loads cycle 1 with these lines, and with a payment "p1" of 1000 that all three sources agree on.
fn load_refunds(team: Office, log: [Text], network: [Text], bank: [Text], window: Int? = none) {
  settled = filed("p1", "settled")
  team.load_cycle(
    [logged("p1", "succeeded")] + log,
    [settled] + network,
    [settled] + bank,
    window: window,
  )
}

fn load_refund_short_of_400(team: Office) {
  load_refunds(team, [refund_logged("r1", 600)], [piece("r1", 600)], [piece("r1", 200)])
}

fn refunded(team: Office) -> Int { team.approver.get("/payments/p1").int_at("refunded") }

fn refusal_to_confirm(team: Office, refund: Str) -> Text {
  reply = team.propose("p1", "confirm", refund)
  expect reply.status() == 409
  reply.text_at("code")
}

test "a refund is booked in full once its confirmation is approved, and no later line books more" {
  with_office(team => {
    load_refund_short_of_400(team)
    expect team.adjustments_of("p1") == ""
    proposed = team.propose("p1", "confirm", "r1")
    expect proposed.status() == 201 and proposed.int_at("amount") == 600
    expect team.refunds_of("p1") == "r1 200 awaiting_settlement" and refunded(team) == 200
    expect team.waiting() == ["cy p1 400"]
    expect refusal_to_confirm(team, "r1") == "already_proposed"

    expect team.approve(proposed.int_at("id")).int_at("amount") == 600
    expect team.refunds_of("p1") == "r1 600" and refunded(team) == 600 and team.waiting().is_empty()
    expect team.close(1).int_at("bank.totals.refunded") == 200

    team.load_cycle([], [], [piece("r1", 400, "2")], cycle: 2)
    expect team.refunds_of("p1") == "r1 600" and team.close(2).status() == 200

    team.load_cycle([], [], [piece("r1", 100, "3")], cycle: 3)
    expect team.refunds_of("p1") == "r1 600 records_disagree" and refunded(team) == 600
    expect refusal_to_confirm(team, "r1") == "only_sign_off"
    expect team.propose("p1", "sign_off", "r1").status() == 201
  })
}

test "a refund can't be confirmed in transit, but can once it's overdue" {
  with_office(team => {
    load_refunds(team, [refund_logged("r1", 300, "timed_out")], [], [], window: 1)
    expect refusal_to_confirm(team, "r1") == "in_transit"
    expect team.close(1).status() == 200 and team.carried_by(1) == "1/0/300"

    team.load_cycle([], [], [], cycle: 2)
    expect team.refunds_of("p1") == "r1 0 overdue"
    team.resolve("p1", "confirm", "r1")
    expect team.refunds_of("p1") == "r1 300" and team.close(2).status() == 200
    expect team.carried_by(1) == "1/0/300"
  })
}

test "a confirmation that's rejected, or withdrawn by a new piece, books nothing" {
  with_office(team => {
    load_refund_short_of_400(team)
    expect team.reject(team.propose("p1", "confirm", "r1").int_at("id")).status() == 200
    expect team.refunds_of("p1") == "r1 200 awaiting_settlement"

    again = team.propose("p1", "confirm", "r1")
    expect again.status() == 201
    team.load_cycle([], [], [piece("r1", 100, "2")], cycle: 2)
    expect team.adjustments_of("p1") == "confirm rejected, confirm withdrawn"
    expect team.approve(again.int_at("id")).status() == 409
    expect team.refunds_of("p1") == "r1 300 awaiting_settlement"
  })
}

test "a refund that the log says failed can be confirmed, if a file settled it" {
  with_office(team => {
    load_refunds(team, [refund_logged("r1", 400, "failed")], [piece("r1", 400)], [])
    expect team.refunds_of("p1") == "r1 0 records_disagree"
    team.resolve("p1", "confirm", "r1")
    expect team.refunds_of("p1") == "r1 400" and team.close(1).status() == 200

    // The log still disagrees with the files.
    team.load_cycle([], [], [piece("r1", 400)], cycle: 2)
    expect team.refunds_of("p1") == "r1 400 records_disagree"
  })
}

test "only an unresolved refund with one line in the log can be confirmed, and none reversed" {
  with_office(team => {
    log = [
      refund_logged("r2", 100),
      refund_logged("r2", 150),
      refund_logged("r3", 100, "failed"),
      refund_logged("r4", 100),
    ]
    load_refunds(team, log, [piece("r1", 100)], [piece("r1", 100)])
    expect ["r1", "r2", "r3"].map(refund => refusal_to_confirm(team, refund))
      == ["only_sign_off", "only_sign_off", "nothing_to_resolve"]
    reversal = team.propose("p1", "reverse", "r4")
    expect reversal.status() == 409 and reversal.text_at("code") == "only_sign_off"
    expect team.propose("p1", "confirm", "r4").status() == 201

    _ = team.reject(team.proposal_for("p1"))
    team.resolve("p1", "sign_off", "r4")
    expect refusal_to_confirm(team, "r4") == "nothing_to_resolve"
  })
}

test "a refund can be confirmed only once its payment is" {
  action = each("confirm", "reverse")
  with_office(team => {
    team.load_cycle([logged("p1", "succeeded")], [], [])
    if action == "reverse" { team.resolve("p1", action) }
    team.load_cycle([refund_logged("r1", 300), logged("p2", "succeeded", 300, "r1")], [], [], 2)
    expect refusal_to_confirm(team, "r1") == "payment_not_confirmed"
    expect team.propose("p2", "confirm", "r1").text_at("code") == "payment_not_confirmed"

    if action == "confirm" {
      team.resolve("p1", action)
      team.resolve("p1", action, "r1")
      expect team.state_of("p1") == "confirmed" and team.refunds_of("p1") == "r1 300"
    }
  })
}

test "a confirmation is withdrawn when another refund takes its room, by hand or by the files" {
  is_by_hand = each(true, false)
  with_office(team => {
    log = [refund_logged("r1", 600), refund_logged("r2", 401), refund_logged("r3", 599)]
    load_refunds(team, log, [], [])
    _ = (team.propose("p1", "confirm", "r1"), team.propose("p1", "confirm", "r3"))
    if is_by_hand {
      team.resolve("p1", "confirm", "r2")
    } else {
      team.load_cycle([], [piece("r2", 401)], [piece("r2", 401)], cycle: 2)
    }

    expect team.adjustments_of("p1").starts_with("confirm withdrawn, confirm proposed")
    expect refusal_to_confirm(team, "r1") == "exceeds_payment"
    expect team.approve(team.proposal_for("p1")).status() == 200
    expect team.refunds_of("p1") == "r1 0 exceeds_payment, r2 401, r3 599"
      and refunded(team) == 1000
  })
}

test "a confirmation is withdrawn if a plan adds a batch or opens its window" {
  (bank, window, code) = each((2, 0, "awaiting_batches"), (1, 1, "in_transit"))
  with_office(team => {
    // The table would confirm this payment without the last batch, but that says nothing of r1.
    settled = [filed("p1", "settled")]
    team.load_cycle([logged("p1", "timed_out"), refund_logged("r1", 300)], settled, settled)
    _ = team.approve(team.proposal_for("p1"))
    _ = team.propose("p1", "confirm", "r1")

    _ = team.plan(1, bank: bank, window: window)
    expect team.adjustments_of("p1") == "confirm approved, confirm withdrawn"
    expect refusal_to_confirm(team, "r1") == code
  })
}

test "a confirmed refund that the files then decline blocks their cycle, until they pay it" {
  with_office(team => {
    load_refunds(team, [refund_logged("r1", 600)], [], [])
    team.resolve("p1", "confirm", "r1")
    expect team.close(1).status() == 200

    declined = [filed("p1", "declined", 600, "r1")]
    team.load_cycle([], declined, declined, cycle: 2)
    expect team.refunds_of("p1") == "r1 600 records_disagree"
    expect team.waiting().is_empty() and team.close(2).status() == 409
    team.resolve("p1", "sign_off", "r1")
    expect team.close(2).status() == 200

    team.load_cycle([], [piece("r1", 600, "2")], [piece("r1", 600, "2")], cycle: 3)
    expect team.refunds_of("p1") == "r1 600"
  })
}

test "one file's decline reopens a confirmed refund, unless that same file has settled all of it" {
  source = each("network", "bank")
  (settled, shown) = each((599, "r1 600 records_disagree"), (600, "r1 600"))
  with_office(team => {
    load_refunds(team, [refund_logged("r1", 600)], [], [])
    team.resolve("p1", "confirm", "r1")
    late: List<Text> = [filed("p1", "declined", 1, "r1"), piece("r1", settled, "2")]
    silent = List<Text>()
    (network, bank) = if source == "network" { (late, silent) } else { (silent, late) }
    team.load_cycle([], network, bank, cycle: 2)
    expect team.refunds_of("p1") == shown
  })
}

test "a decline that people saw before they confirmed a refund counts again after a new line" {
  with_office(team => {
    load_refunds(team, [refund_logged("r1", 600)], [], [filed("p1", "declined", 600, "r1")])
    team.resolve("p1", "confirm", "r1")
    expect team.refunds_of("p1") == "r1 600"

    _ = (team.plan(2), team.load("network", [piece("r1", 600)], 2))
    expect team.blockers_of(2) == "p1 r1 awaiting_batches"
    _ = (team.load("log", [], 2), team.load("bank", [], 2))
    expect team.blockers_of(2) == "p1 r1 records_disagree"
  })
}

// ## Room that's used up but not booked

// Loads a cycle in which all three sources have a refund of "p1" as paid.
fn load_paid_refund(team: Office, refund: Str, amount: Int, cycle: Int) {
  settled = [piece(refund, amount)]
  team.load_cycle([refund_logged(refund, amount)], settled, settled, cycle)
}

test "a payment isn't refunded again unseen, after a refund with two versions was signed off" {
  with_office(team => {
    log = [refund_logged("r1", 1000, "timed_out"), refund_logged("r1", 1000)]
    load_refunds(team, log, [piece("r1", 1000)], [piece("r1", 1000)])
    team.resolve("p1", "sign_off", "r1")
    expect team.close(1).status() == 200

    load_paid_refund(team, "r2", 1000, cycle: 2)
    expect team.refunds_of("p1") == "r1 0, r2 0 exceeds_payment" and refunded(team) == 0
    expect team.waiting().is_empty() and team.close(2).status() == 409
    team.resolve("p1", "sign_off", "r2")
    expect team.close(2).status() == 200
  })
}

test "a refund that's signed off uses up room, but people can confirm one beside what's booked" {
  with_office(team => {
    settled = [piece("r1", 600), piece("r2", 600)]
    load_refunds(team, [refund_logged("r1", 600), refund_logged("r2", 600)], settled, settled)
    expect team.refunds_of("p1") == "r1 600, r2 0 exceeds_payment"
    team.resolve("p1", "sign_off", "r2")
    expect team.close(1).status() == 200

    load_paid_refund(team, "r3", 300, cycle: 2)
    expect team.refunds_of("p1") == "r1 600, r2 0, r3 0 exceeds_payment"
    team.resolve("p1", "confirm", "r3")
    expect team.refunds_of("p1") == "r1 600, r2 0, r3 300" and refunded(team) == 900
    expect team.close(2).status() == 200
  })
}

test "a refund that the log lacks uses up what both files have settled of it" {
  (by_network, amount, shown) =
    each((600, 400, "r2 400"), (600, 401, "r2 0 exceeds_payment"), (900, 400, "r2 400"))
  with_office(team => {
    network = [piece("r1", by_network), piece("r2", amount)]
    bank = [piece("r1", 600), piece("r2", amount)]
    load_refunds(team, [refund_logged("r2", amount)], network, bank)
    expect team.refunds_of("p1") == "{shown}, r1 0 not_in_log"
  })
}

test "a refund with two versions of a piece uses up what's booked or settled, but not both" {
  with_office(team => {
    load_refunds(team, [refund_logged("r1", 600)], [piece("r1", 200)], [piece("r1", 200)])
    team.load_cycle([], [piece("r1", 400)], [piece("r1", 400, "2")], cycle: 2)
    load_paid_refund(team, "r2", 401, cycle: 3)
    load_paid_refund(team, "r3", 400, cycle: 4)
    expect team.refunds_of("p1") == "r1 200 records_disagree, r2 0 exceeds_payment, r3 400"
  })
}

test "a sign-off takes room from a refund that's in transit, until a new line ends it" {
  with_office(team => {
    log = [refund_logged("r1", 600), refund_logged("r2", 600), refund_logged("r3", 300)]
    settled = [piece("r1", 600), piece("r2", 600)]
    load_refunds(team, log, settled, settled, window: 2)
    expect team.in_transit() == ["p1 r3 3"]
    team.resolve("p1", "sign_off", "r2")
    expect team.blockers_of(1) == "p1 r3 exceeds_payment" and team.in_transit().is_empty()

    team.load_cycle([], [piece("r2", 1, "2")], [], cycle: 2)
    expect team.refunds_of("p1") == "r1 600, r2 0 records_disagree, r3 0 in_transit"
  })
}

test "a refund that's signed off doesn't use up its own room" {
  with_office(team => {
    settled = [filed("p1", "settled"), piece("r1", 600), piece("r2", 400)]
    log = [logged("p1", "timed_out"), refund_logged("r1", 600), refund_logged("r2", 400)]
    team.load_cycle(log, settled, settled)
    confirmation = team.proposal_for("p1")
    team.resolve("p1", "sign_off", "r1")
    _ = team.approve(confirmation)
    expect team.refunds_of("p1") == "r1 600, r2 400"
  })
}
