// Tests of settlement windows, and of what's in transit during them.
import json
import keys { KeyChecks }
import server/scenarios
import ./office { Office, filed, logged, piece, refund_logged, with_office }

with scenarios
with Keys, KeyChecks = office.test_keys()

// The due cycles of a payment and then of its refunds, as in "3 4 none".
fn due_cycles_of(team: Office, payment: Str) -> Text {
  shown = json.parse(team.approver.get("/payments/{payment}").body)
  ([shown.root()] + shown.at("refunds").items().list())
    .map(item => item.at("due_cycle").opt_int().map(due => "{due}") else "none")
    .join(" ")
}

test "each item goes by the cycle that loaded its first log line" {
  with_office(team => {
    team.load_cycle([], [filed("p1", "declined"), piece("unlogged", 5)], [], cycle: 4, window: 7)
    expect due_cycles_of(team, "p1") == "none none"

    team.load_cycle([logged("p1", "succeeded")], [], [], cycle: 5, window: 2)
    later = [logged("p1", "succeeded"), logged("p1", "failed"), refund_logged("r1", 5)]
    team.load_cycle(later, [], [], cycle: 1, window: 1)
    expect due_cycles_of(team, "p1") == "7 2 none"
    expect team.approver.get("/cycles/1/blockers").int_at("items.0.due_cycle") == 7

    _ = team.plan(5, window: 3)
    expect due_cycles_of(team, "p1") == "8 2 none"
    expect team.approver.get("/cycles/1/blockers").int_at("items.0.due_cycle") == 8
  })
}

fn verdict_of(team: Office, payment: Str) -> Text {
  team.approver.get("/payments/{payment}").text_at("verdict")
}

test "raising a window withdraws a reversal, until a second person shortens it again" {
  with_office(team => {
    team.load_cycle([logged("p8", "timed_out")], [], [])
    expect team.plan(1, window: 11).status() == 400
    expect team.adjustments_of("p8") == "reverse proposed"

    expect team.plan(1, window: 1).status() == 204
    expect team.adjustments_of("p8") == "reverse withdrawn"
    expect team.state_of("p8") == "undecided in_transit"

    expect team.plan(1).status() == 202
    expect team.approver.get("/cycles/1").int_at("proposed_plan.window") == 0
    expect team.state_of("p8") == "undecided in_transit"

    expect team.approve_plan(1, window: 1).status() == 409
    expect team.approve_plan(1, window: 0).status() == 204
    expect team.adjustments_of("p8") == "reverse withdrawn, reverse proposed"
  })
}

test "the longest window ends with its last batch, whichever cycle that's in" {
  last = each(2, 6, 11)
  with_office(team => {
    team.load_cycle([logged("p1", "timed_out")], [], [], window: 10)
    for cycle in 2..=12 {
      if cycle != last { team.load_cycle([], [], [], cycle) }
    }

    _ = (team.plan(last), team.load("log", [], last), team.load("bank", [], last))
    expect team.state_of("p1") == "undecided in_transit" and team.adjustments_of("p1") == ""
    _ = team.load("network", [], last)
    expect team.adjustments_of("p1") == "reverse proposed"
  })
}

test "nothing can be proposed for a payment or a refund in transit" {
  with_office(team => {
    log = [logged("p1", "failed"), refund_logged("r1", 5)]
    team.load_cycle(log, [filed("p1", "settled")], [])
    _ = (team.propose("p1", "confirm"), team.propose("p1", "sign_off", "r1"))
    _ = team.plan(1, window: 1)
    expect team.adjustments_of("p1") == "confirm withdrawn, sign_off withdrawn"
    for action in ["confirm", "reverse", "sign_off"] {
      expect team.propose("p1", action).text_at("code") == "in_transit"
      expect team.propose("p1", action, "r1").text_at("code") == "in_transit"
    }
  })
}

test "a window doesn't reopen what's decided or signed off" {
  with_office(team => {
    log = [logged("p1", "succeeded"), refund_logged("r1", 5), refund_logged("r2", 5)]
    team.load_cycle(log + [logged("p2", "timed_out")], [], [])
    team.resolve("p1", "sign_off")
    team.resolve("p1", "sign_off", "r1")
    _ = team.approve(team.proposal_for("p2"))

    _ = team.plan(1, window: 1)
    expect team.blockers_of(1) == "p1 r2 payment_not_confirmed"
    expect team.state_of("p2") == "reversed" and verdict_of(team, "p2") == "reverse"
  })
}

test "a refund follows its payment into transit only while its own window is open" {
  with_office(team => {
    team.load_cycle([logged("p1", "succeeded")], [], [], window: 3)
    team.load_cycle([refund_logged("r1", 5)], [], [], cycle: 2)
    team.load_cycle([refund_logged("r2", 5)], [], [], cycle: 3, window: 2)
    expect team.refunds_of("p1") == "r1 0 payment_not_confirmed, r2 0 in_transit"

    _ = (team.plan(4), team.load("bank", [filed("p1", "settled")], cycle: 4))
    expect team.state_of("p1") == "undecided awaiting_batches"
    expect team.refunds_of("p1") == "r1 0 payment_not_confirmed, r2 0 payment_not_confirmed"
  })
}

test "what a window of 1 or more leaves unsettled is overdue, and people resolve it" {
  with_office(team => {
    log = ["p1", "p2", "p3"].map(payment => logged(payment, "succeeded"))
    network = [filed("p1", "settled"), filed("p3", "declined")]
    team.load_cycle(log + [refund_logged("r1", 5)], network, [], window: 1)
    team.load_cycle(
      [logged("p4", "succeeded"), logged("p5", "failed")],
      [filed("p5", "settled")],
      [],
      cycle: 2,
    )
    expect team.blockers_of(1)
      == "p1 overdue, p1 r1 payment_not_confirmed, p2 overdue, p3 records_disagree"
    expect team.blockers_of(2) == "p4 records_disagree, p5 awaiting_settlement"
    expect verdict_of(team, "p1") == "wait_for_settlement" and verdict_of(team, "p2") == "review"

    team.resolve("p1", "confirm")
    team.resolve("p2", "reverse")
    expect team.refunds_of("p1") == "r1 0 overdue"
    team.resolve("p1", "sign_off", "r1")
    expect team.blockers_of(1) == "p3 records_disagree"
  })
}

test "a failed refund prevents a reversal while its window is open, and allows no sign-off" {
  with_office(team => {
    team.load_cycle([logged("p12", "timed_out")], [], [])
    expect team.adjustments_of("p12") == "reverse proposed"

    _ = team.plan(2, window: 1)
    for source in ["log", "network", "bank"] {
      _ = team.load(
        source,
        if source == "log" { [logged("p12", "failed", refund: "r1")] } else { [] },
        2,
      )
      expect team.adjustments_of("p12") == "reverse withdrawn"
      expect team.state_of("p12") == "undecided refund_prevents_reversal"
      expect team.propose("p12", "sign_off").text_at("code") == "needs_decision"
      expect team.propose("p12", "reverse").text_at("code") == "has_refund"
    }

    team.load_cycle([], [], [], cycle: 3)
    expect team.adjustments_of("p12") == "reverse withdrawn, reverse proposed"
  })
}

test "what's in transit is listed by due cycle, with a payment ahead of its refunds" {
  with_office(team => {
    expect team.in_transit().is_empty()
    team.load_cycle([logged("p13", "succeeded")], [], [], window: 3)
    log = [
      logged("p15", "succeeded"),
      logged("p14", "succeeded"),
      logged("p14", "succeeded", 100, "r1"),
    ]
    team.load_cycle(log, [], [filed("stray", "settled")], cycle: 2, window: 1)
    expect team.in_transit() == ["p14 3", "p14 r1 3", "p15 3", "p13 4"]
    expect team.engineer.get("/in-transit").json_at("items.1")
      == `{"payment":"p14","refund":"r1","issue":"in_transit","due_cycle":3,"customer":"cy","amount":100}`

    expect team.close(1).status() == 200
    team.load_cycle([], [], [], cycle: 3)
    expect team.in_transit() == ["p13 4"]
  })
}

// ## Carrying forward

test "a cycle closes over what's in transit, and keeps the totals that it carried" {
  with_office(team => {
    log = [
      logged("p1", "succeeded", customer: "c1"),
      logged("p2", "timed_out", 700, customer: "c2"),
      logged("p3", "timed_out", customer: "c3"),
    ]
    team.load_cycle(log, [filed("p3", "declined")], [], window: 1)
    for payment in ["p1", "p2"] {
      expect team.state_of(payment) == "undecided in_transit"
        and due_cycles_of(team, payment) == "2"
      expect verdict_of(team, payment) == "wait_for_settlement"
    }

    refusal = team.propose("p2", "reverse")
    expect refusal.status() == 409 and refusal.text_at("code") == "in_transit"
    expect team.waiting() == ["c2 p2 700", "c3 p3 1000"]
    expect team.adjustments_of("p3") == "reverse proposed"
    expect team.blockers_of(1) == "p3 awaiting_approval" and team.carried_by(1) == "2/1700/0"

    _ = team.approve(team.proposal_for("p3"))
    closed = team.close(1)
    expect closed.json_at("carried") == `{"items":2,"paid":1700,"refunded":0}`

    settled = [filed("p1", "settled"), filed("p2", "settled", 700)]
    team.load_cycle([], settled, settled, cycle: 2)
    expect team.state_of("p1") == "confirmed" and team.adjustments_of("p2") == "confirm proposed"
    expect team.carried_by(1) == "2/1700/0" and team.close(1).body == closed.body
  })
}

test "what's carried blocks its due cycle until it's resolved, whatever its issue" {
  with_office(team => {
    log = [logged("p4", "timed_out"), logged("p5", "succeeded"), logged("p6", "succeeded")]
    team.load_cycle(log, [filed("p6", "settled")], [], window: 2)
    expect team.plan(1, window: 1).status() == 202 and team.close(1).status() == 200
    expect team.approve_plan(1, window: 1).status() == 409

    team.load_cycle([], [], [], cycle: 3)
    expect team.blockers_of(3) == "p4 in_transit, p5 in_transit, p6 in_transit"
    expect team.close(3).status() == 409

    team.load_cycle([], [], [], cycle: 2)
    expect team.adjustments_of("p4") == "reverse proposed"
    expect team.blockers_of(3) == "p4 awaiting_approval, p5 overdue, p6 overdue"
    expect team.close(2).status() == 200

    _ = team.approve(team.proposal_for("p4"))
    for payment in ["p5", "p6"] {
      expect team.close(3).status() == 409
      team.resolve(payment, "confirm")
    }

    expect team.close(3).status() == 200
  })
}

test "nothing is carried to a cycle that has closed" {
  with_office(team => {
    team.load_cycle([logged("p7", "succeeded")], [], [], window: 2)
    team.load_cycle([], [], [], cycle: 3)
    expect team.close(3).status() == 200
    expect team.blockers_of(1) == "p7 in_transit" and team.carried_by(1) == "0/0/0"
    expect team.close(1).status() == 409

    team.load_cycle([], [filed("p7", "settled")], [filed("p7", "settled")], cycle: 2)
    expect team.close(1).status() == 200 and team.close(2).status() == 200
  })
}

test "a refund is carried for what isn't booked of it" {
  with_office(team => {
    log = [
      logged("p9", "succeeded", customer: "c9"),
      logged("p9", "succeeded", 600, "r1", "c9"),
      logged("p10", "succeeded", 500, customer: "c10"),
      logged("p10", "succeeded", 100, "r1", "c10"),
    ]
    network = [filed("p9", "settled"), filed("p9", "settled", 600, "r1")]
    bank = [filed("p9", "settled"), filed("p9", "settled", 200, "r1")]
    team.load_cycle(log, network, bank, window: 1)
    expect team.state_of("p10") == "undecided in_transit"
    expect team.refunds_of("p9") == "r1 200 in_transit"
      and team.refunds_of("p10") == "r1 0 in_transit"
    expect team.close(1).status() == 200 and team.carried_by(1) == "3/500/500"

    settled = [filed("p10", "settled", 500), filed("p10", "settled", 100, "r1")]
    team.load_cycle([], settled, settled, cycle: 2)
    expect team.refunds_of("p10") == "r1 100" and team.blockers_of(2) == "p9 r1 overdue"
    expect team.waiting() == ["c9 p9 400"]
  })
}

test "a window opens again when its due cycle expects another batch" {
  with_office(team => {
    team.load_cycle([logged("p11", "timed_out")], [], [], window: 1)
    expect team.close(1).status() == 200
    team.load_cycle([], [], [], cycle: 2)
    expect team.adjustments_of("p11") == "reverse proposed"

    _ = team.plan(2, bank: 2)
    expect team.adjustments_of("p11") == "reverse withdrawn"
    expect team.blockers_of(2) == "p11 in_transit"

    _ = team.load("bank", [], cycle: 2, number: 2)
    expect team.adjustments_of("p11") == "reverse withdrawn, reverse proposed"
  })
}

test "a carried item follows its due cycle, if its own cycle's window then changes" {
  with_office(team => {
    team.load_cycle([logged("p1", "succeeded")], [], [], window: 3)
    team.load_cycle([], [filed("p1", "settled")], [], cycle: 2)
    expect team.close(2).int_at("carried.items") == 1 and team.carried_by(1) == "1/1000/0"
    _ = (team.plan(3), team.plan(4), team.plan(5))
    expect [3, 4, 5].filter(cycle => team.blockers_of(cycle) != "") == [4]

    _ = team.plan(1, window: 4)
    expect [3, 4, 5].filter(cycle => team.blockers_of(cycle) != "") == [5]
    _ = (team.plan(1, window: 2), team.approve_plan(1, window: 2))
    expect [3, 4, 5].filter(cycle => team.blockers_of(cycle) != "") == [3]
  })
}

test "a late line that reopens a payment blocks its due cycle only if it was carried there" {
  with_office(team => {
    both = [filed("p1", "settled"), filed("p2", "settled")]
    team.load_cycle(
      [logged("p1", "succeeded"), logged("p2", "succeeded")],
      both,
      both[..1],
      window: 2,
    )
    expect team.close(1).int_at("carried.items") == 1
    team.load_cycle([], [], both[1..], cycle: 2)
    team.load_cycle([], [], [], cycle: 3)
    expect team.blockers_of(3) == ""

    team.load_cycle(
      [],
      [],
      ["p1", "p2"].map(payment => filed(payment, "settled", id: "2")),
      cycle: 4,
    )
    expect team.blockers_of(3) == "p2 contradicts_outcome"
  })
}
