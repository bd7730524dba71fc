// Tests of who may do what, and of requests that overlap or fail.
import tasks
import server/scenarios { anonymous }
import ./office {
  add_account, admin, batch_body, filed, logged, piece, plan_body, refund_logged, with_office,
}

with scenarios
with Keys, KeyChecks = office.test_keys()

test "only the admin hands out tokens, and a new token ends the last one" {
  with_office(team => {
    expect team.engineer.post("/accounts/3/token", "").status() == 403
    expect team.approver.post("/accounts", `{"name":"cy","role":"engineer"}`).status() == 403
    expect team.plan(1).status() == 204
    expect admin().post("/accounts/2/token", "").status() == 201
    expect team.plan(1).status() == 401
  })
}

test "only an engineer plans a cycle, and only an approver lets a count fall" {
  with_office(team => {
    expect anonymous().put("/cycles/1", plan_body()).status() == 401
    expect team.approver.put("/cycles/1", plan_body()).status() == 403
    expect admin().put("/cycles/1", plan_body()).status() == 403
    expect team.plan(1, bank: 0).status() == 400
    expect team.plan(1).status() == 204

    _ = (team.plan(1, bank: 2), team.plan(1))
    expect anonymous().post("/cycles/1/plan/approve", plan_body()).status() == 401
    expect admin().post("/cycles/1/plan/approve", plan_body()).status() == 403
  })
}

test "a stranger can read nothing, and only an engineer proposes" {
  with_office(team => {
    team.load_cycle([logged("p1", "succeeded")], [], [])
    for path in office.reports {
      expect anonymous().get(path).status() == 401 and admin().get(path).status() == 200
    }

    swapped = office.Office { engineer: team.approver, approver: team.engineer }
    expect swapped.propose("p1", "reverse").status() == 403
    expect swapped.reject(team.propose("p1", "reverse").int_at("id")).status() == 403
  })
}

test "batches that are loaded at once, some of them twice, each count once" {
  with_office(team => {
    engineers = [team.engineer, add_account("cy", "engineer")]
    _ = team.plan(1)
    settled = [filed("p1", "settled"), piece("r1", 600), piece("r2", 600)]
    log = [
      logged("p1", "succeeded"),
      refund_logged("r1", 600),
      refund_logged("r2", 600),
      logged("p2", "timed_out"),
    ]
    bodies = [
      batch_body("log", log),
      batch_body("network", settled),
      batch_body("bank", settled),
      batch_body("bank", settled),
    ]
    statuses = simulate(
      only: [],
      () => tasks.map_index(4, i => engineers[i % 2].post("/batches", bodies[i]).status()),
    )

    expect statuses.sorted() == [200, 201, 201, 201]
    expect team.refunds_of("p1") == "r1 600, r2 0 exceeds_payment"
    expect team.adjustments_of("p2") == "reverse proposed"
    expect team.approver.get("/cycles/1").int_at("bank.totals.paid") == 1000
  })
}

test "a reversal that's approved as a refund arrives either comes first or is withdrawn" {
  with_office(team => {
    team.load_cycle([logged("p1", "timed_out")], [], [])
    _ = team.plan(2)
    id = team.proposal_for("p1")
    replies = simulate(only: [], () => tasks.map_index(2, i => {
      if i == 0 { team.approve(id) } else { team.load("log", [refund_logged("r1", 5)], cycle: 2) }
    }))

    expect replies[1].status() == 201
    expect (replies[0].status(), team.adjustments_of("p1"), team.state_of("p1")) is (
      200,
      "reverse approved",
      "reversed",
    ) | (409, "reverse withdrawn", "undecided refund_prevents_reversal")
  })
}

test "whatever fails while the last batch loads, sending it again has the same result" {
  set_time_limit(5m)
  with_office(team => {
    _ = team.plan(1)
    settled = [filed("p1", "settled"), piece("r1", 600)]
    _ = team.load("log", [
      logged("p1", "succeeded"),
      refund_logged("r1", 600),
      logged("p2", "timed_out"),
    ])
    _ = team.load("network", settled)
    _ = simulate(() => team.load("bank", settled))

    expect team.load("bank", settled).body
      == `{"new_lines":2,"repeated_lines":0,"paid":1000,"refunded":600}`
    expect team.refunds_of("p1") == "r1 600" and team.adjustments_of("p2") == "reverse proposed"
  })
}

test "whatever fails during an approval, it's done whole or not at all" {
  set_time_limit(5m)
  with_office(team => {
    team.load_cycle([logged("p1", "timed_out")], [], [])
    id = team.proposal_for("p1")
    reply = simulate(() => team.approve(id))

    is_done = team.adjustments_of("p1") == "reverse approved"
    expect is_done or reply.end is not :status(200)
    expect team.state_of("p1") == if is_done { "reversed" } else { "undecided awaiting_approval" }
    expect team.close(1).status() == if is_done { 200 } else { 409 }
  })
}

test "whatever fails while a refund is confirmed, it's booked just if the approval was saved" {
  set_time_limit(5m)
  with_office(team => {
    team.load_matched_payment()
    team.load_cycle([refund_logged("r1", 400)], [piece("r1", 400)], [piece("r1", 100)], cycle: 2)
    id = team.propose("p1", "confirm", "r1").int_at("id")
    reply = simulate(() => team.approve(id))

    is_done = team.adjustments_of("p1") == "confirm approved"
    expect is_done or reply.end is not :status(200)
    expect team.refunds_of("p1") == if is_done { "r1 400" } else { "r1 100 awaiting_settlement" }
    expect team.approve(id).status() == if is_done { 409 } else { 200 }
    expect team.approver.get("/payments/p1").int_at("refunded") == 400
  })
}
