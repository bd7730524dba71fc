import keys { KeyChecks }
import server/scenarios { kill, start }
import server/test_db
import ./office { batch_body, filed, logged, with_office }

with scenarios
with Keys, KeyChecks = office.test_keys()

test "loading a batch again gets the first totals, and saves nothing" {
  with_office(team => {
    _ = team.plan(1)
    sent = [filed("p1", "settled"), filed("p2", "declined"), filed("p1", "settled", 300, "r1")]
    first = team.load("bank", sent)
    expect first.status() == 201
    expect first.body == `{"new_lines":3,"repeated_lines":0,"paid":1000,"refunded":300}`

    kill()
    start([])
    before = test_db.read_rows()
    again = team.load("bank", sent)
    expect again.status() == 200 and again.body == first.body
    expect team.load("bank", sent[1..]).text_at("code") == "batch_differs"
    expect test_db.read_rows() == before
  })
}

test "a line counts once, in its own batch, another batch or another cycle" {
  with_office(team => {
    _ = (team.plan(1, log: 2), team.plan(2))
    line = logged("p1", "succeeded", at: "2027-03-01T08:00:00.123456789Z")
    first = team.load("log", [line, line], number: 2)
    expect first.body == `{"new_lines":1,"repeated_lines":1,"paid":1000,"refunded":0}`

    nothing_new = `{"new_lines":0,"repeated_lines":1,"paid":0,"refunded":0}`
    expect team.load("log", [line]).body == nothing_new
    expect team.load("log", [line], cycle: 2).body == nothing_new
  })
}

test "equal pieces with different ids both count, and so does the same line from another source" {
  with_office(team => {
    _ = team.plan(1)
    pieces = ["a", "b"].map(id => filed("p1", "settled", 200, "r1", id))
    expect team.load("network", pieces).int_at("refunded") == 400
    expect team.load("bank", pieces).int_at("refunded") == 400
  })
}

test "a batch has to be in its cycle's plan, and the plan has to keep it" {
  with_office(team => {
    expect team.load("bank", []).text_at("code") == "unknown_cycle"
    _ = team.plan(1, log: 2)
    expect team.load("bank", [], number: 2).text_at("code") == "unplanned_batch"
    expect team.load("log", [], number: 2).status() == 201
    expect team.plan(1, log: 1).status() == 409
  })
}

test "a batch with a bad line is refused whole" {
  with_office(team => {
    _ = team.plan(1)
    good = logged("p1", "succeeded")
    for bad in [
      logged("p2", "succeeded", 0),
      logged("p2", "succeeded", 100_000_000_001),
      logged("p2", "settled"),
      logged("", "failed"),
      logged("p\u{0}", "failed"),
      logged("p2", "failed", refund: ""),
      logged("p2", "failed", at: "yesterday"),
      filed("p2", "failed"),
    ] {
      expect team.load("log", [good, bad]).status() == 400
    }

    expect team.approver.post("/batches", batch_body("log", [good])).status() == 403
    expect team.load("log", [good]).int_at("new_lines") == 1
  })
}

test "the earliest and latest times are kept exactly" {
  with_office(team => {
    _ = team.plan(1, log: 2)
    sent = ["0000-01-01T00:00:00Z", "9999-12-31T23:59:59.999999Z"].map(
      at => logged("p1", "timed_out", at: at)
    )
    expect team.load("log", sent).int_at("new_lines") == 2
    expect team.load("log", sent, number: 2).int_at("new_lines") == 0
  })
}
