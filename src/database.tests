// The database keeps the main rules by itself, so a bug or another program can't break them.
import json
import keys { KeyChecks }
import server/db { Db, Pool }
import server/scenarios
import server/test_db
import ./main
import ./office { filed, logged, piece, refund_logged, with_office }

with scenarios
with Keys, KeyChecks = office.test_keys()

fn is_refused(statement: sql.Statement) -> Bool {
  with Pool = db.new_pool(), Db = test_db.of_scene() {
    _ = db.execute(statement) catch _ { return true }
    false
  }
}

test "the database refuses writes that would break a rule" {
  with_office(team => {
    // p1 is confirmed and partly refunded, p2 is reversed, and p3's reversal is only proposed.
    settled = [filed("p1", "settled"), piece("r1", 600)]
    log = [logged("p1", "succeeded"), refund_logged("r1", 600), logged("p2", "timed_out")]
    team.load_cycle(log, settled, settled)
    _ = team.approve(team.proposal_for("p2"))
    _ = team.close(1)
    team.load_cycle([logged("p3", "timed_out")], [], [], cycle: 2)
    _ = team.plan(3)

    expect not is_refused("update payment set refunded = 600 where reference = 'p1'")
    expect is_refused("update payment set outcome = 'confirmed' where reference = 'p2'")
    expect is_refused("update payment set outcome = 'reversed' where reference = 'p3'")
    expect is_refused("update payment set amount = 999 where reference = 'p1'")
    expect is_refused("update payment set amount = 999 where reference = 'p2'")
    expect is_refused("update payment set amount = 1001 where reference = 'p3'")
    expect is_refused("insert into refund values ('p1', 'r2', 1)")
    expect is_refused("""
      with added as (insert into refund values ('p1', 'r2', 401))
      update payment set refunded = 1001 where reference = 'p1'
      """)
    expect is_refused("""
      with added as (insert into refund values ('p2', 'r1', 1))
      update payment set refunded = 1 where reference = 'p2'
      """)

    expect is_refused("update adjustment set state = 'rejected' where payment = 'p2'")
    expect is_refused("update adjustment set state = 'approved' where payment = 'p3'")
    expect is_refused(
      "update adjustment set state = 'approved', answered_by = proposed_by where payment = 'p3'"
    )
    expect is_refused("""
      insert into adjustment (payment, action, lines_seen, state, proposed_by, answered_by)
      values ('p2', 'confirm', 1, 'approved', 2, 3)
      """)

    expect is_refused("update cycle set closed_at = null where number = 1")
    expect is_refused("update cycle set closed_at = now() where number = 2")
    expect is_refused("update cycle set closed_at = now() where number = 3")

    expect is_refused("delete from payment where reference = 'p2'")
    expect is_refused("delete from adjustment where payment = 'p2'")
    expect is_refused("delete from batch where cycle = 1 and source = 'bank'")
    expect is_refused("insert into cycle values (4, 1, 1, 1, 2, now(), 2)")

    expect not is_refused("insert into cycle values (4, 1, 1, 1, 2)")
    expect not is_refused(
      "update adjustment set state = 'rejected', answered_by = 3 where payment = 'p3'"
    )
    expect not is_refused("update cycle set bank_batches = 2 where number = 3")
  })
}

test "the database lets a payment and each of its refunds be confirmed once" {
  with_office(_ => {
    items: List<Text?> = [none, "r1", "r2"]
    for is_repeat in [false, true] {
      for refund in items {
        expect is_repeat == is_refused("""
          insert into adjustment
            (payment, refund, action, lines_seen, state, proposed_by, answered_by)
          values ('p1', {refund}, 'confirm', 1, 'approved', 2, 3)
          """)
      }
    }
  })
}

test "the database lets a count fall only to what a second person approves" {
  with_office(team => {
    _ = team.plan(1, 3, 3, 3)
    expect is_refused("update cycle set log_batches = 2")
    expect is_refused("update cycle set network_batches = 2")
    expect is_refused("update cycle set bank_batches = 2")
    expect is_refused("update cycle set bank_batches = 2, approved_by = 3")

    _ = team.plan(1, 3, 3, 2)
    expect is_refused("update cycle set bank_batches = 2")
    expect is_refused("update cycle set bank_batches = 2, approved_by = planned_by")
    expect is_refused("update cycle set bank_batches = 1, approved_by = 3")
    expect not is_refused("update cycle set bank_batches = 2, approved_by = 3")
  })
}

test "the database lets a window fall only to what a second person approves" {
  with_office(team => {
    _ = team.plan(1, window: 3)
    expect is_refused("update cycle set window_size = 2, approved_by = 3")

    _ = team.plan(1, window: 2)
    expect is_refused("update cycle set window_size = 2")
    expect is_refused("update cycle set window_size = 2, approved_by = planned_by")
    expect is_refused("update cycle set window_size = 1, approved_by = 3")
    expect not is_refused("update cycle set window_size = 2, approved_by = 3")
  })
}

test "the database closes a cycle over an open item only if that's carried to an open cycle" {
  with_office(team => {
    team.load_cycle([logged("p1", "succeeded")], [], [], window: 2)
    team.load_cycle([], [], [], cycle: 3)
    expect is_refused("update cycle set closed_at = now() where number = 1")

    expect not is_refused("insert into carried_item values ('p1', '')")
    expect is_refused("delete from carried_item")
    expect is_refused("update cycle set closed_at = now() where number = 3")

    team.load_cycle([], [], [], cycle: 4)
    expect team.close(4).status() == 200
    for (issue, due) in [("overdue", 3), ("in_transit", 4)] {
      expect not is_refused("update open_item set issue = {issue}, due_cycle = {due}")
      expect is_refused("update cycle set closed_at = now() where number = 1")
    }

    expect not is_refused("update open_item set due_cycle = 3")
    expect not is_refused("update cycle set closed_at = now() where number = 1")
  })
}

test "an engineer who is made an approver by hand still can't approve their own proposal" {
  with_office(team => {
    team.load_cycle([logged("p1", "timed_out")], [], [])
    id = team.proposal_for("p1")
    expect not is_refused("update account set role = 'approver' where id = 2")
    expect team.engineer.post("/adjustments/{id}/approve", "").text_at("code") == "own_proposal"
    expect team.state_of("p1") == "undecided awaiting_approval"
    expect team.approve(id).status() == 200
  })
}

test "nor can they book a refund by approving their own confirmation" {
  with_office(team => {
    team.load_matched_payment()
    team.load_cycle([refund_logged("r1", 400)], [], [], cycle: 2)
    id = team.propose("p1", "confirm", "r1").int_at("id")
    expect not is_refused("update account set role = 'approver' where id = 2")
    expect team.engineer.post("/adjustments/{id}/approve", "").text_at("code") == "own_proposal"
    expect team.refunds_of("p1") == "r1 0 awaiting_settlement"
  })
}

test "nor can they approve their own plan" {
  with_office(team => {
    _ = (team.plan(1, bank: 2), team.plan(1))
    expect not is_refused("update account set role = 'approver' where id = 2")
    swapped = office.Office { ..team, approver: team.engineer }
    expect swapped.approve_plan(1).text_at("code") == "own_proposal"
    expect team.approve_plan(1).status() == 204
  })
}

test "a proposal that was stored with no amount is for the log's, and can't pay back too much" {
  with_office(team => {
    log = [logged("p1", "failed"), logged("p2", "timed_out")]
    team.load_cycle(log, [filed("p1", "settled", 100)], [])
    expect not is_refused("update adjustment set proposed_amount = null")
    expect team.approve(team.proposal_for("p2")).int_at("amount") == 1000

    id = team.propose("p1", "reverse").int_at("id")
    expect not is_refused("update adjustment set proposed_amount = null where payment = 'p1'")
    expect team.approve(id).text_at("code") == "amount_differs"
    expect team.reject(id).int_at("amount") == 1000
    team.resolve("p1", "reverse")
    expect team.approver.get("/adjustments").int_at("items.1.amount") == 1000
    expect team.approver.get("/payments/p1").int_at("amount") == 100
  })
}

const before_windows = 30  // How many migrations there were then.

const rows_before_windows: Sql = """
  insert into cycle (number, log_batches, network_batches, bank_batches, planned_by, proposed_plan)
  values
    (1, 1, 1, 1, 1, null),
    (2, 1, 1, 2, 1, '\{"log_batches": 1, "network_batches": 1, "bank_batches": 1}');
  insert into log_line (cycle, batch, payment, refund, customer, amount, status, at) values
    (2, 1, 'p1', null, 'cy', 9, 'succeeded', now()),
    (1, 1, 'p1', null, 'cy', 9, 'succeeded', now()),
    (1, 1, 'p1', 'r1', 'cy', 5, 'succeeded', now());
  insert into open_item (payment, refund, issue, cycles) values
    ('p1', null, 'awaiting_batches', array[1, 2]),
    ('p1', 'r1', 'awaiting_batches', array[1]),
    ('stray', null, 'awaiting_batches', array[1])
  """

test "cycles and requests from before windows have one of 0, and blockers get their due cycles" {
  old_steps = Migrations.steps[..before_windows]
  test_db.run(main.main, old_steps, inserts: [rows_before_windows], () => {
    approver = office.add_account("bo", "approver")
    listed = json.parse(approver.get("/cycles/1/blockers").body).at("items").items().list()
    expect listed.map(item => item.at("due_cycle").opt_int()) == [2, 1, none]

    shown = approver.get("/cycles/2")
    expect shown.int_at("window") == 0 and shown.int_at("proposed_plan.window") == 0
    expect approver.post("/cycles/2/plan/approve", office.plan_body()).status() == 204
  })
}

const before_room_was_used_up = 40  // How many migrations there were then.

// Each payment was confirmed. The network then settled p1, and declined p2's confirmed refund. The
// log lacks p3's r1. p4 was charged twice before it was confirmed, and the bank has now caught up.
const rows_before_room_was_used_up: Sql = """
  insert into account (name, role) values ('ann', 'engineer');
  insert into cycle (number, log_batches, network_batches, bank_batches, planned_by) values (1, 1, 1, 1, 2);
  insert into batch (cycle, source, number, digest, new_lines, repeated_lines, paid, refunded, loaded_by)
    select 1, source, 1, '', 0, 0, 0, 0, 2 from unnest(array['log', 'network', 'bank']) as source;
  insert into log_line (cycle, batch, payment, refund, customer, amount, status, at)
    select 1, 1, payment, refund, payment, 9, 'succeeded', now() from (values
      ('p1', null), ('p2', null), ('p2', 'r1'), ('p3', null), ('p3', 'r2'), ('p4', null)
    ) as line (payment, refund);
  insert into file_line (cycle, batch, amount, source, id, payment, refund, status)
    select 1, 1, 9, * from (values
      ('network', 'a', 'p1', null, 'settled'), ('network', 'a', 'p2', 'r1', 'declined'),
      ('network', 'a', 'p3', 'r1', 'settled'), ('bank', 'a', 'p3', 'r1', 'settled'),
      ('network', 'a', 'p4', null, 'settled'), ('network', 'b', 'p4', null, 'settled'),
      ('bank', 'a', 'p4', null, 'settled'), ('bank', 'b', 'p4', null, 'settled')
    ) as line;
  with booked as (insert into refund values ('p2', 'r1', 9))
  insert into payment (reference, amount, outcome, refunded, charged) values
    ('p1', 9, 'confirmed', 0, 0), ('p2', 9, 'confirmed', 9, 0),
    ('p3', 9, 'confirmed', 0, 0), ('p4', 9, 'confirmed', 0, 18);
  insert into adjustment (action, state, proposed_by, answered_by, payment, refund, lines_seen)
    select 'confirm', 'approved', 2, 1, * from (values
      ('p1', null, 1), ('p2', null, 1), ('p2', 'r1', 1), ('p3', null, 1), ('p4', null, 4)
    ) as approval;
  insert into adjustment (payment, action, lines_seen, proposed_by) values ('p1', 'sign_off', 2, 2);
  insert into open_item (cycles, payment, refund, issue, customer, logged_at, awaited) values
    (array[1], 'p1', null, 'contradicts_outcome', 'p1', now(), 0),
    (array[1], 'p3', 'r1', 'not_in_log', null, null, 0),
    (array[1], 'p3', 'r2', 'awaiting_settlement', 'p3', now(), 9),
    (array[1], 'p4', null, 'contradicts_outcome', 'p4', now(), 9)
  """

test "blockers that an older build stored are brought up to today's rules at the first start" {
  old_steps = Migrations.steps[..before_room_was_used_up]
  test_db.run(main.main, old_steps, inserts: [rows_before_room_was_used_up], () => {
    team = office.Office { engineer: office.admin(), approver: office.admin() }
    expect team.blockers_of(1).split_text(", ").list() == [
      "p2 r1 records_disagree",
      "p3 r1 not_in_log",
      "p3 r2 exceeds_payment",
      "p4 contradicts_outcome",
    ]
    expect team.adjustments_of("p1") == "confirm approved, sign_off withdrawn"
    expect team.waiting() == ["p3 p3 9"]
  })
}
