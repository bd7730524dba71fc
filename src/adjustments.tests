import keys { KeyChecks }
import tasks
import server/scenarios
import ./office { add_account, admin, filed, logged, piece, refund_logged, with_office }

with scenarios
with Keys, KeyChecks = office.test_keys()

test "a timed-out payment that both files settled is confirmed once a second person approves" {
  with_office(team => {
    team.load_cycle([logged("p1", "timed_out")], [filed("p1", "settled")], [filed("p1", "settled")])
    expect team.state_of("p1") == "undecided awaiting_approval"
    id = team.proposal_for("p1")
    expect team.engineer.post("/adjustments/{id}/approve", "").status() == 403
    expect admin().post("/adjustments/{id}/approve", "").status() == 403

    approved = team.approve(id)
    expect approved.int_at("amount") == 1000
    expect approved.int_at("proposed_by") == 2 and approved.int_at("answered_by") == 3
    expect team.state_of("p1") == "confirmed"
    expect team.approve(id).text_at("code") == "approved" and team.reject(id).status() == 409
    expect team.approve(id + 1).status() == 404
  })
}

test "a reversal is proposed by the last batch, even if that doesn't name the payment" {
  with_office(team => {
    _ = team.plan(1, network: 2)
    _ = team.load("log", [logged("p1", "timed_out")])
    _ = (team.load("bank", []), team.load("network", [], number: 2))
    expect team.adjustments_of("p1") == ""
    _ = team.load("network", [])
    expect team.adjustments_of("p1") == "reverse proposed"
    _ = team.approve(team.proposal_for("p1"))
    expect team.state_of("p1") == "reversed"

    // It settles after all. That needs a person, but can't confirm it.
    team.load_cycle([], [filed("p1", "settled")], [filed("p1", "settled")], cycle: 2)
    expect team.state_of("p1") == "reversed contradicts_outcome"
    expect team.adjustments_of("p1") == "reverse approved"
  })
}

test "a late line withdraws a proposal" {
  with_office(team => {
    team.load_cycle([logged("p1", "timed_out")], [], [])
    reversal = team.proposal_for("p1")
    team.load_cycle([], [filed("p1", "settled")], [filed("p1", "settled")], cycle: 2)
    expect team.adjustments_of("p1") == "reverse withdrawn, confirm proposed"
    expect team.approve(reversal).text_at("code") == "withdrawn"
  })
}

test "a reversal is withdrawn while its cycle expects another batch" {
  with_office(team => {
    team.load_cycle([logged("p1", "timed_out")], [], [])
    _ = team.plan(1, bank: 2)
    expect team.adjustments_of("p1") == "reverse withdrawn"
    _ = (team.plan(1), team.approve_plan(1))
    expect team.adjustments_of("p1") == "reverse withdrawn, reverse proposed"
  })
}

test "a payment waits for its own cycle, even if a later one repeated it first" {
  with_office(team => {
    team.load_cycle([logged("p1", "timed_out")], [], [], cycle: 2)
    _ = team.plan(1)
    _ = team.load("log", [logged("p1", "timed_out")])
    expect team.adjustments_of("p1") == "reverse withdrawn"
    expect team.state_of("p1") == "undecided awaiting_batches"
  })
}

test "a rejected proposal comes back only with new lines" {
  with_office(team => {
    team.load_cycle([logged("p1", "timed_out")], [], [])
    expect team.reject(team.proposal_for("p1")).text_at("state") == "rejected"
    team.load_cycle([logged("p1", "timed_out")], [], [], cycle: 2)
    expect team.state_of("p1") == "undecided proposal_rejected"
    team.load_cycle([], [filed("p1", "declined")], [], cycle: 3)
    expect team.adjustments_of("p1") == "reverse rejected, reverse proposed"
  })
}

test "when two approvers answer at once, only one answer stands" {
  with_office(team => {
    other = add_account("di", "approver")
    team.load_cycle([logged("p1", "timed_out")], [], [])
    id = team.proposal_for("p1")
    statuses = simulate(only: [], () => tasks.map_index(2, i => {
      reply = if i == 0 { team.approve(id) } else { other.post("/adjustments/{id}/reject", "") }
      reply.status()
    }))

    expect statuses.sorted() == [200, 409]
    expect team.state_of("p1")
      == if statuses[0] == 200 { "reversed" } else { "undecided proposal_rejected" }
  })
}

test "a person decides what the table leaves open, but not before the last batch" {
  with_office(team => {
    _ = team.plan(1)
    _ = team.load("log", [logged("p1", "timed_out")])
    _ = team.load("network", [filed("p1", "settled")])
    for action in ["confirm", "reverse"] {
      expect team.propose("p1", action).text_at("code") == "awaiting_batches"
    }

    _ = team.load("bank", [])
    expect team.propose("p1", "sign_off").text_at("code") == "needs_decision"
    expect team.propose("p1", "confirm").text_at("note") == "I rang the bank."
    expect team.propose("p1", "reverse").text_at("code") == "already_proposed"
    expect team.state_of("p1") == "undecided awaiting_settlement"

    _ = team.approve(team.proposal_for("p1"))
    expect team.propose("p1", "reverse").text_at("code") == "nothing_to_resolve"
    expect team.propose("other", "reverse").status() == 404

    // The bank's line bears the decision out.
    team.load_cycle([], [], [filed("p1", "settled")], cycle: 2)
    expect team.state_of("p1") == "confirmed"
  })
}

test "a sign-off lasts until the next new line" {
  with_office(team => {
    team.load_matched_payment()
    team.load_cycle([], [], [filed("p1", "settled", id: "2"), filed("stray", "settled")], cycle: 2)
    for payment in ["p1", "stray"] {
      expect team.propose(payment, "reverse").text_at("code") == "only_sign_off"
      team.resolve(payment, "sign_off")
    }

    team.load_cycle([logged("stray", "failed")], [], [filed("p1", "settled", id: "2")], cycle: 3)
    expect team.state_of("p1") == "confirmed"
    expect team.state_of("stray") == "undecided awaiting_settlement"
  })
}

test "signing off a refund books no more of it, and leaves the other refunds open" {
  with_office(team => {
    team.load_matched_payment()
    settled = [piece("r1", 700), piece("r2", 700), piece("r3", 700)]
    team.load_cycle(
      ["r1", "r2", "r3"].map(name => refund_logged(name, 700)),
      settled,
      settled,
      cycle: 2,
    )
    expect team.propose("p1", "confirm", "r2").text_at("code") == "exceeds_payment"
    expect team.propose("p1", "sign_off", "r4").text_at("code") == "nothing_to_resolve"
    team.resolve("p1", "sign_off", "r2")
    expect team.refunds_of("p1") == "r1 700, r2 0, r3 0 exceeds_payment"
  })
}

test "a person can't reverse a payment that has a refund either" {
  with_office(team => {
    team.load_cycle([logged("p1", "timed_out"), refund_logged("r1", 1)], [], [])
    team.resolve("p1", "sign_off", "r1")
    expect team.propose("p1", "reverse").text_at("code") == "has_refund"
    team.resolve("p1", "sign_off")
    expect team.state_of("p1") == "undecided"
  })
}

test "a proposal that's sent again under its key gets the first reply" {
  with_office(team => {
    team.load_cycle([logged("p1", "succeeded")], [], [])
    keyed = office.Office { ..team, engineer: team.engineer.with_header("idempotency-key", "k") }
    first = keyed.propose("p1", "reverse")
    expect first.status() == 201 and keyed.propose("p1", "reverse").body == first.body
  })
}
