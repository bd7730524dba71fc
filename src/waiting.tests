import keys { KeyChecks }
import server/scenarios
import ./office { filed, logged, piece, refund_logged, with_office }

with scenarios
with Keys, KeyChecks = office.test_keys()

test "customers are listed by their oldest wait, and then by name" {
  with_office(team => {
    expect team.waiting().is_empty()
    _ = team.plan(1)
    _ = team.load("log", [
      logged("p1", "timed_out", 10, customer: "zed", at: "2027-03-01T08:00:00Z"),
      logged("p2", "timed_out", 20, customer: "zed", at: "2027-03-01T09:00:00+02:00"),
      logged("p3", "timed_out", 30, customer: "flo", at: "2027-03-01T07:30:00Z"),
      logged("p4", "timed_out", 40, customer: "eve", at: "2027-03-01T07:30:00Z"),
      logged("p5", "timed_out", 50, customer: "abe", at: "9999-12-31T00:00:00Z"),
      logged("p6", "timed_out", 60, customer: "old", at: "0000-01-01T00:00:00Z"),
    ])
    expect team.waiting() == ["old p6 60", "zed p2 30", "eve p4 40", "flo p3 30", "abe p5 50"]

    _ = (team.load("network", []), team.load("bank", []))
    for payment in ["p2", "p5", "p6"] { _ = team.approve(team.proposal_for(payment)) }
    expect team.waiting() == ["eve p4 40", "flo p3 30", "zed p1 10"]
  })
}

test "a customer who has had a true answer isn't waiting, but one who is owed money is" {
  with_office(team => {
    _ = team.plan(1)
    _ = team.load("log", [
      logged("p1", "succeeded", customer: "paid"),
      logged("p2", "failed", customer: "refused"),
      logged("p3", "failed", customer: "charged"),
    ])
    expect team.waiting().is_empty()
    settled = [filed("p1", "settled"), filed("p3", "settled")]
    _ = (team.load("network", settled), team.load("bank", settled))
    expect team.waiting() == ["charged p3 1000"]

    refund = logged("p1", "succeeded", 600, "r1", "paid", "2027-03-01T08:30:00Z")
    team.load_cycle([refund], [piece("r1", 600)], [piece("r1", 250)], cycle: 2)
    expect team.waiting() == ["charged p3 1000", "paid p1 350"]
    team.load_cycle([], [], [piece("r1", 350, "2")], cycle: 3)
    expect team.waiting() == ["charged p3 1000"]
  })
}

test "a customer who was told that it failed is waiting as soon as either file has charged them" {
  with_office(team => {
    team.load_cycle(
      ["bank", "network", "neither"].map(name => logged(name, "failed", customer: name)),
      [filed("network", "settled"), filed("neither", "declined")],
      [filed("bank", "settled"), filed("network", "declined")],
    )
    expect team.waiting() == ["bank bank 1000", "network network 1000"]
  })
}

test "a customer's row counts only what that customer is waiting for" {
  with_office(team => {
    _ = team.plan(1)
    _ = team.load("log", [
      logged("p1", "timed_out", 10, customer: "eve", at: "2027-03-01T07:00:00Z"),
      logged("p1", "succeeded", 4, "r1", "eve", "2027-03-01T07:30:00Z"),
      logged("p2", "succeeded", 20, customer: "eve", at: "2027-03-01T06:00:00Z"),
      logged("p3", "timed_out", 30, customer: "flo"),
    ])
    expect team.approver.get("/customers/waiting").json_at("items")
      == `[{"customer":"eve","since":"2027-03-01T07:00:00.000Z","oldest_payment":"p1","items":2,"amount":14},`
        + `{"customer":"flo","since":"2027-03-01T08:00:00.000Z","oldest_payment":"p3","items":1,"amount":30}]`
  })
}

test "a customer waits for a refund that the log says both failed and succeeded, in either order" {
  statuses = each(["succeeded", "failed"], ["failed", "succeeded"])
  with_office(team => {
    team.load_matched_payment()
    team.load_cycle(statuses.map(status => refund_logged("r1", 600, status)), [], [], cycle: 2)
    expect team.refunds_of("p1") == "r1 0 records_disagree"
    expect team.waiting() == ["cy p1 600"]
  })
}

test "a customer waits for a second charge, and for one that comes after a reversal" {
  with_office(team => {
    twice = [filed("p6", "settled"), filed("p6", "settled", id: "2")]
    team.load_cycle([logged("p6", "succeeded")], twice, twice)
    expect team.waiting() == ["cy p6 1000"]

    team.load_cycle([logged("p7", "timed_out", 700, customer: "di")], [], [], cycle: 2)
    _ = team.approve(team.proposal_for("p7"))
    expect team.waiting() == ["cy p6 1000"]
    team.load_cycle([], [filed("p7", "settled", 700)], [filed("p7", "settled", 700)], cycle: 3)
    expect team.waiting() == ["cy p6 1000", "di p7 700"]

    team.resolve("p6", "confirm")
    team.resolve("p7", "sign_off")
    expect team.waiting().is_empty()
  })
}

test "a customer with no answer who was charged too much waits for the payment and the excess" {
  with_office(team => {
    team.load_cycle(
      [logged("p1", "timed_out")],
      [filed("p1", "settled", 1300)],
      [filed("p1", "settled", 1100)],
    )
    expect team.waiting() == ["cy p1 1300"]
  })
}

test "a refund that can't be booked is paid as far as both files agree, unless a line is in doubt" {
  with_office(team => {
    log = [logged("p1", "succeeded"), refund_logged("r1", 600)]
    team.load_cycle(log, [piece("r1", 600)], [piece("r1", 250)])
    expect team.refunds_of("p1") == "r1 0 payment_not_confirmed" and team.waiting() == ["cy p1 350"]
    team.load_cycle([], [], [piece("r1", 350, "2")], cycle: 2)
    expect team.waiting().is_empty()
    team.load_cycle([], [], [piece("r1", 351, "2")], cycle: 3)
    expect team.waiting() == ["cy p1 600"]
  })
}

test "a customer doesn't wait again for a refund that was confirmed, whatever follows" {
  with_office(team => {
    settled = filed("p1", "settled")
    log = [logged("p1", "succeeded"), refund_logged("r1", 500)]
    team.load_cycle(log, [settled, piece("r1", 500)], [settled])
    team.resolve("p1", "confirm", "r1")

    team.load_cycle([], [piece("r1", 50, "2")], [], cycle: 2)
    expect team.refunds_of("p1") == "r1 500 records_disagree" and team.waiting().is_empty()

    team.resolve("p1", "sign_off", "r1")
    team.load_cycle([], [piece("r1", 50, "3")], [], cycle: 3)
    expect team.refunds_of("p1") == "r1 500 records_disagree" and team.waiting().is_empty()
  })
}

test "a log line for more reopens a refund, but its customer waits only if it wasn't confirmed" {
  (action, booked, waiting) = each(("confirm", 400, 0), ("sign_off", 0, 1))
  with_office(team => {
    team.load_matched_payment()
    team.load_cycle([refund_logged("r1", 400, "failed")], [piece("r1", 400)], [], cycle: 2)
    team.resolve("p1", action, "r1")

    team.load_cycle([refund_logged("r1", 500)], [], [], cycle: 3)
    expect team.refunds_of("p1") == "r1 {booked} records_disagree"
    expect team.waiting().size == waiting
  })
}

test "a customer doesn't wait again when the other file reports a charge that was dealt with" {
  with_office(team => {
    twice = [filed("p1", "settled"), filed("p1", "settled", id: "2")]
    team.load_cycle([logged("p1", "succeeded")], twice, [filed("p1", "settled")])
    expect team.waiting() == ["cy p1 1000"]
    team.resolve("p1", "confirm")
    expect team.close(1).status() == 200

    second: List<Text> = [filed("p1", "settled", id: "2")]
    third: List<Text> = [filed("p1", "settled", id: "3")]
    later: List<(Int, List<Text>, List<Text>, List<Text>)> = [
      (2, [], second, []),
      (3, third, [], ["cy p1 1000"]),
      (4, [], third, []),
    ]
    for (cycle, network, bank, waiting) in later {
      team.load_cycle([], network, bank, cycle)
      expect team.state_of("p1") == "confirmed contradicts_outcome" and team.waiting() == waiting
      team.resolve("p1", "sign_off")
      expect team.close(cycle).status() == 200
    }
  })
}

test "a sign-off deals with a charge that came after a reversal" {
  with_office(team => {
    team.load_cycle([logged("p1", "timed_out")], [], [])
    _ = team.approve(team.proposal_for("p1"))
    team.load_cycle([], [filed("p1", "settled")], [], cycle: 2)
    team.resolve("p1", "sign_off")

    team.load_cycle([], [], [filed("p1", "settled")], cycle: 3)
    expect team.state_of("p1") == "reversed contradicts_outcome" and team.waiting().is_empty()
    team.load_cycle([], [], [filed("p1", "settled", 30, id: "2")], cycle: 4)
    expect team.waiting() == ["cy p1 30"]
  })
}

test "a sign-off from before the log had the payment deals with the excess, but is no answer" {
  with_office(team => {
    team.load_cycle([], [filed("p1", "settled", 1300)], [])
    team.resolve("p1", "sign_off")
    team.load_cycle([logged("p1", "timed_out")], [], [], cycle: 2)
    expect team.waiting() == ["cy p1 1000"]
  })
}

test "a rejected sign-off, or one of a refund, deals with no charge" {
  with_office(team => {
    team.load_matched_payment()
    second = [filed("p1", "settled", id: "2")]
    team.load_cycle([], second + [piece("r1", 5000)], [], cycle: 2)
    _ = team.reject(team.propose("p1", "sign_off").int_at("id"))
    team.resolve("p1", "sign_off", "r1")
    team.load_cycle([], [], second, cycle: 3)
    expect team.waiting() == ["cy p1 1000"]
  })
}
