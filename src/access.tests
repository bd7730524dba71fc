// Changes that overlap take turns, and each sees what the one before it left.
import keys { KeyChecks }
import tasks
import server/scenarios { Reply, wait }
import ./office { Office, add_account, admin, filed, logged, piece, refund_logged, with_office }

with scenarios
with Keys, KeyChecks = office.test_keys()

// Sends `second` while the commit of `first` is held up, and returns their statuses. So whatever
// `second` read before its turn is out of date by then, which a search of a few orders can miss.
fn queued(first: concurrent fn() -> Reply, second: concurrent fn() -> Reply) -> (Int, Int) {
  simulate(
    replay: "slow(Db.commit, 1, 2s)",
    () => tasks.all(() => first().status(), () => after(1s, second)),
  )
}

fn after(delay: Duration, request: concurrent fn() -> Reply) -> Int {
  wait(delay)
  request().status()
}

test "a cycle doesn't close behind a plan that adds a batch" {
  with_office(team => {
    team.load_matched_payment()
    expect queued(() => team.plan(1, bank: 2), () => team.close(1)) == (204, 409)
    expect team.approver.get("/cycles?is_open=true").json_at("items.0.bank.missing_batches")
      == "[2]"
  })
}

test "a plan doesn't change behind a close" {
  with_office(team => {
    team.load_matched_payment()
    expect queued(() => team.close(1), () => team.plan(1, bank: 2)) == (200, 409)
    expect team.approver.get("/cycles/1").int_at("bank.batches") == 1
  })
}

test "a cycle doesn't close behind a late line that reopens one of its payments" {
  with_office(team => {
    team.load_cycle([logged("p1", "failed")], [], [])
    _ = team.plan(2)
    late = [filed("p1", "settled")]
    expect queued(() => team.load("bank", late, cycle: 2), () => team.close(1)) == (201, 409)
    expect team.close(1).text_at("code") == "blocked"
  })
}

test "of a cycle and the one that its payment is due in, only the first to close does" {
  (first, second) = each((1, 3), (3, 1))
  with_office(team => {
    team.load_cycle([logged("p1", "succeeded")], [], [], window: 2)
    team.load_cycle([], [], [], cycle: 3)
    expect queued(() => team.close(first), () => team.close(second)) == (200, 409)
    expect team.blockers_of(second) == "p1 in_transit"
  })
}

test "a cycle closes behind its last batch" {
  with_office(team => {
    _ = (team.plan(1), team.load("log", []), team.load("network", []))
    expect queued(() => team.load("bank", []), () => team.close(1)) == (201, 200)
  })
}

test "a cycle closes behind the answer to its last blocker" {
  with_office(team => {
    team.load_cycle([logged("p1", "timed_out")], [], [])
    id = team.proposal_for("p1")
    expect queued(() => team.approve(id), () => team.close(1)) == (200, 200)
  })
}

test "a plan that adds a batch behind the last one withdraws what that proposed" {
  with_office(team => {
    _ = (team.plan(1), team.load("log", [logged("p1", "timed_out")]), team.load("network", []))
    expect queued(() => team.load("bank", []), () => team.plan(1, bank: 2)) == (201, 204)
    expect team.adjustments_of("p1") == "reverse withdrawn"
    expect team.approver.get("/cycles/1").text_at("blockers.0.issue") == "awaiting_batches"
  })
}

test "a batch isn't the last one behind a plan that adds another" {
  with_office(team => {
    _ = (team.plan(1), team.load("log", [logged("p1", "timed_out")]), team.load("network", []))
    expect queued(() => team.plan(1, bank: 2), () => team.load("bank", [])) == (204, 201)
    expect team.adjustments_of("p1") == ""
  })
}

test "a batch is refused behind the approval of a plan that drops it" {
  with_office(team => {
    _ = (team.plan(1, bank: 2), team.plan(1))
    expect queued(() => team.approve_plan(1), () => team.load("bank", [], number: 2)) == (204, 409)
  })
}

test "a plan isn't approved behind a batch that it drops" {
  with_office(team => {
    _ = (team.plan(1, bank: 2), team.plan(1))
    expect queued(() => team.load("bank", [], number: 2), () => team.approve_plan(1)) == (201, 409)
  })
}

test "a plan isn't approved behind one that replaces it" {
  with_office(team => {
    _ = (team.plan(1, bank: 3), team.plan(1))
    expect queued(() => team.plan(1, bank: 2), () => team.approve_plan(1)) == (202, 409)
    expect team.approver.get("/cycles/1").int_at("bank.batches") == 3
  })
}

test "a window isn't shortened behind a close" {
  with_office(team => {
    team.load_cycle([], [], [], window: 1)
    _ = team.plan(1)
    expect queued(() => team.close(1), () => team.approve_plan(1)) == (200, 409)
    expect team.approver.get("/cycles/1").int_at("window") == 1
  })
}

test "a reversal isn't approved behind a plan that adds a batch" {
  with_office(team => {
    team.load_cycle([logged("p1", "timed_out")], [], [])
    id = team.proposal_for("p1")
    expect queued(() => team.plan(1, bank: 2), () => team.approve(id)) == (204, 409)
    expect team.state_of("p1") == "undecided awaiting_batches"
  })
}

test "a reversal isn't approved behind a plan that opens its window" {
  with_office(team => {
    team.load_cycle([logged("p1", "timed_out")], [], [])
    id = team.proposal_for("p1")
    expect queued(() => team.plan(1, window: 1), () => team.approve(id)) == (204, 409)
    expect team.state_of("p1") == "undecided in_transit"
  })
}

test "a reversal isn't proposed behind a plan that adds a batch" {
  with_office(team => {
    team.load_cycle([logged("p1", "succeeded")], [], [])
    expect queued(() => team.plan(1, bank: 2), () => team.propose("p1", "reverse")) == (204, 409)
    expect team.adjustments_of("p1") == ""
  })
}

test "of two confirmations that don't both fit their payment, only the first is approved" {
  with_office(team => {
    team.load_matched_payment()
    team.load_cycle([refund_logged("r1", 600), refund_logged("r2", 600)], [], [], cycle: 2)
    ids = ["r1", "r2"].map(refund => team.propose("p1", "confirm", refund).int_at("id"))
    expect queued(() => team.approve(ids[1]), () => team.approve(ids[0])) == (200, 409)
    expect team.refunds_of("p1") == "r1 0 exceeds_payment, r2 600"
  })
}

test "a refund's missing piece is booked once, whether it comes behind a confirmation or ahead" {
  is_piece_first = each(true, false)
  with_office(team => {
    team.load_matched_payment()
    team.load_cycle([refund_logged("r1", 400)], [piece("r1", 400)], [piece("r1", 100)], cycle: 2)
    _ = team.plan(3)
    (id, late) = (team.propose("p1", "confirm", "r1").int_at("id"), [piece("r1", 300, "2")])
    if is_piece_first {
      expect queued(() => team.load("bank", late, 3), () => team.approve(id)) == (201, 409)
    } else {
      expect queued(() => team.approve(id), () => team.load("bank", late, 3)) == (200, 201)
    }

    expect team.refunds_of("p1") == "r1 400"
    expect team.approver.get("/payments/p1").int_at("refunded") == 400
  })
}

test "a close, a change of plan and an approval that race end as if they came one by one" {
  with_office(team => {
    team.load_cycle([logged("p1", "timed_out")], [], [])
    id = team.proposal_for("p1")
    statuses = simulate(
      only: [],
      () => tasks.all(
        () => team.approve(id).status(),
        () => team.close(1).status(),
        () => team.plan(1, bank: 2).status(),
      ),
    )

    is_closed = team.approver.get("/cycles?is_open=false").int_at("items.size") == 1
    expect (statuses, team.state_of("p1"), is_closed) is ((200, 200, 409), "reversed", true)
      | ((200, 409, 204), "reversed", false)
      | ((409, 409, 204), "undecided awaiting_batches", false)
  })
}

// Runs `meanwhile` while one write has the turn for 20 s, and more are waiting behind it than the
// server has connections. Returns the statuses of those that waited.
fn behind_slow_write(
  team: Office,
  write: concurrent fn(Int) -> Reply,
  meanwhile: concurrent fn(),
) -> List<Int> {
  (_, statuses, _) = simulate(
    replay: "slow(Db.commit, 1, 20s)",
    () => tasks.all(
      () => team.plan(9).status(),
      () => tasks.map_index(20, i => after(1s, () => write(i))),
      () => {
        wait(2s)
        meanwhile()
      },
    ),
  )

  statuses
}

fn expect_prompt(status: Int, request: fn() -> Reply) {
  began = Clock.monotonic()
  expect request().status() == status
  expect Clock.monotonic() - began < 1s
}

test "a cycle can be read while many batches wait their turn" {
  with_office(team => {
    _ = team.plan(1, bank: 20)
    statuses = behind_slow_write(
      team,
      i => team.load("bank", [], number: i + 1),
      () => expect_prompt(200, () => team.approver.get("/cycles/1")),
    )
    expect statuses.all(status => status == 201)
  })
}

test "whichever writes are waiting their turn, nothing that needs no turn waits for them" {
  set_time_limit(5m)
  kind = each("plan", "approve_plan", "batch", "propose", "approve", "reject", "close")
  with_office(team => {
    team.load_cycle([logged("p1", "timed_out"), logged("p2", "succeeded")], [], [])
    team.load_cycle([], [], [], cycle: 2)
    id = team.proposal_for("p1")
    _ = (add_account("cy", "engineer"), team.plan(4, bank: 2), team.plan(4))

    statuses = behind_slow_write(
      team,
      _ => match kind {
        "plan" => team.plan(3)
        "approve_plan" => team.approve_plan(4)
        "batch" => team.load("bank", [], cycle: 9)
        "propose" => team.propose("p2", "reverse")
        "approve" => team.approve(id)
        "reject" => team.reject(id)
        else => team.close(2)
      },
      () => {
        for path in office.reports { expect_prompt(200, () => team.approver.get(path)) }
        expect_prompt(201, () => admin().post("/accounts/4/token", ""))
      },
    )

    // Each of them gets its turn in the end, and all but the first find the work done.
    (first, rest) = match kind {
      "plan" => (204, 204)
      "approve_plan" => (204, 409)
      "batch" => (201, 200)
      "propose" => (201, 409)
      "approve" | "reject" => (200, 409)
      else => (200, 200)
    }

    expect statuses.sorted() == List.filled_by(20, i => if i == 0 { first } else { rest }).sorted()
  })
}

test "behind long writes, batches wait as long as it takes, and an approval can be sent again" {
  with_office(team => {
    team.load_cycle([logged("p1", "timed_out")], [], [])
    _ = team.plan(2, bank: 20)
    id = team.proposal_for("p1")
    slow_commits = "slow(Db.commit, 1, 25s), slow(Db.commit, 2, 25s)"
    (plans, batches, approvals) = simulate(
      replay: slow_commits,
      () => tasks.all(
        () => tasks.map_index(2, i => team.plan(8 + i).status()),
        () => tasks.map_index(20, i => after(1s, () => team.load("bank", [], 2, i + 1))),
        () => tasks.map_index(20, _ => after(1s, () => team.approve(id))),
      ),
    )

    expect plans == [204, 204] and batches == List.filled(20, 201)
    expect approvals == List.filled(20, 503) and team.approve(id).status() == 200
  })
}
