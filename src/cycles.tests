import keys { KeyChecks }
import server/scenarios
import ./office { filed, logged, refund_logged, with_office }

with scenarios
with Keys, KeyChecks = office.test_keys()

test "a cycle shows what keeps it open, until nothing does" {
  with_office(team => {
    _ = team.plan(1, bank: 3)
    _ = team.load("log", [
      logged("p1", "succeeded"),
      logged("p2", "timed_out"),
      logged("p3", "failed"),
    ])
    _ = team.load("network", [filed("p1", "settled")])
    _ = team.load("bank", [filed("p1", "settled")], number: 2)
    early = team.approver.get("/cycles/1")
    expect early.json_at("bank.missing_batches") == "[1,3]"
      and early.json_at("log.missing_batches") == "[]"
    expect early.json_at("blockers") == `[{"issue":"awaiting_batches","count":2}]`
    expect team.close(1).text_at("code") == "batches_missing"

    _ = team.load("bank", [filed("p1", "settled")], number: 1)
    _ = team.load("bank", [filed("stray", "settled", 5)], number: 3)
    complete = team.approver.get("/cycles/1")
    expect complete.json_at("bank.totals")
      == `{"new_lines":2,"repeated_lines":1,"paid":1005,"refunded":0}`
    expect complete.json_at("can_close") == "false"
    expect team.approver.get("/cycles/1/blockers").json_at("items")
      == `[{"payment":"p2","issue":"awaiting_approval","due_cycle":1,"customer":"cy","amount":1000,`
        + `"proposal":1},{"payment":"stray","issue":"not_in_log"}]`
    expect team.approver.get("/cycles/1/blockers?issue=not_in_log").int_at("items.size") == 1

    _ = team.approve(1)
    expect team.close(1).text_at("code") == "blocked"
    team.resolve("stray", "sign_off")
    expect team.approver.get("/cycles/1").json_at("can_close") == "true"
    expect team.approver.post("/cycles/1/close", "").status() == 403
    closed = team.close(1)
    expect closed.text_at("closed_at").starts_with("2027-03-01")
      and team.close(1).body == closed.body
  })
}

test "a closed cycle takes nothing new, and a late line blocks the cycle that it comes in" {
  with_office(team => {
    team.load_cycle([logged("p1", "failed")], [], [])
    closed = team.close(1).body
    expect team.plan(1, bank: 2).text_at("code") == "cycle_closed"
    expect team.load("bank", [], number: 2).text_at("code") == "cycle_closed"
    expect team.load("bank", []).status() == 200

    team.load_cycle([], [filed("p1", "settled")], [filed("p1", "settled")], cycle: 2)
    expect team.engineer.get("/cycles/1").body == closed
    open = team.engineer.get("/cycles?is_open=true")
    expect open.int_at("items.size") == 1 and open.int_at("items.0.number") == 2
    expect open.text_at("items.0.blockers.0.issue") == "awaiting_approval"
  })
}

test "a refund blocks its own cycle, and not its payment's" {
  with_office(team => {
    team.load_matched_payment()
    team.load_cycle([refund_logged("r1", 5)], [], [], cycle: 2)
    expect team.close(1).status() == 200 and team.close(2).status() == 409
  })
}

test "the last batch settles why a confirmed payment is open again" {
  with_office(team => {
    team.load_matched_payment()
    team.load_cycle([logged("p1", "failed")], [], [], cycle: 2)
    expect team.engineer.get("/cycles/2").text_at("blockers.0.issue") == "contradicts_outcome"
  })
}

test "blockers come in pages, with a payment ahead of its refunds" {
  with_office(team => {
    team.load_cycle([refund_logged("r1", 5), logged("p1", "succeeded")], [], [])
    first = team.engineer.get("/cycles/1/blockers?limit=1")
    expect first.text_at("items.0.issue") == "records_disagree"
    second = team.engineer.get("/cycles/1/blockers?limit=1&after={first.text_at("next")}")
    expect second.text_at("items.0.refund") == "r1"
    expect team.engineer.get("/cycles/2/blockers").status() == 404
  })
}

test "raising a plan reopens a confirmed payment's refund, whichever source mentions it" {
  declined = filed("p1", "declined", 5, "r1")
  failed = refund_logged("r1", 5, "failed")
  source = each("log", "network", "bank")
  with_office(team => {
    team.load_matched_payment()

    // Both cycles mention the refund. It's put aside only because no file has settled it.
    for cycle in [2, 3] {
      _ = team.plan(cycle)
      for sender in ["log", "network", "bank"] {
        line = if sender == "log" { failed } else { declined }
        _ = team.load(sender, if sender == source { [line] } else { [] }, cycle)
      }
    }

    expect team.blockers_of(2) == "" and team.blockers_of(3) == ""

    _ = team.plan(2, bank: 2)
    for cycle in [2, 3] { expect team.blockers_of(cycle) == "p1 r1 awaiting_batches" }
    expect team.close(3).text_at("code") == "blocked"
    expect team.close(1).status() == 200

    _ = team.load("bank", [], cycle: 2, number: 2)
    expect team.close(2).status() == 200 and team.close(3).status() == 200
  })
}

test "raising a plan reopens a payment that moved no money, whichever source mentions it" {
  with_office(team => {
    team.load_cycle([logged("p1", "failed")], [filed("p2", "declined")], [filed("p3", "declined")])
    expect team.blockers_of(1) == ""
    _ = team.plan(1, log: 2)
    expect team.blockers_of(1) == "p1 awaiting_batches, p2 awaiting_batches, p3 awaiting_batches"
    _ = (team.plan(1), team.approve_plan(1))
    expect team.blockers_of(1) == ""
  })
}
