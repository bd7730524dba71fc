#!/usr/bin/env python3
"""Loads a cycle of full batches into two copies of the built server that share a database.

BATCHES sets how many batches each source has in the first cycle. Each of the log's has 10,000
payments. An option picks other cases than the usual ones, as `main` lists.
"""
import json
import os
import subprocess
import sys
import time
import urllib.error
import urllib.parse
import urllib.request
from concurrent.futures import ThreadPoolExecutor

ADMIN = "an admin's token for this script"
BATCHES = int(os.environ.get("BATCHES", 2))
LINES = 10_000
LIMIT = 30_000  # README.md's limit on the lines of one payment with its refunds
MOST = 100_000_000_000
PORTS = [int(os.environ["PORT"]), int(os.environ["PORT"]) + 1]


def call(token, method, path, body=None, copy=0):
    data = None if body is None else json.dumps(body, ensure_ascii=False).encode()
    headers = {"authorization": f"Bearer {token}", "content-type": "application/json"}
    request = urllib.request.Request(f"http://127.0.0.1:{PORTS[copy]}{path}", data, headers, method=method)
    began = time.monotonic()
    try:
        reply = urllib.request.urlopen(request, timeout=1860)
    except urllib.error.HTTPError as refusal:
        reply = refusal
    text = reply.read()
    if (took := time.monotonic() - began) > 3:
        print(f"{method} {path} took {took:.1f} s", flush=True)
    return reply.status, json.loads(text) if text else None


def ok(*args, **named):
    status, body = call(*args, **named)
    assert status < 300, (args[1:3], status, body)
    return body


def wait_until_up(copy):
    for _ in range(600):
        try:
            if call(ADMIN, "GET", "/cycles", copy=copy)[0] == 200:
                return
        except OSError:
            pass
        time.sleep(0.1)
    raise SystemExit("the server didn't start")


def add_account(role):
    account = ok(ADMIN, "POST", "/accounts", {"name": role, "role": role})
    return ok(ADMIN, "POST", f"/accounts/{account['id']}/token")["token"]


def plan(engineer, cycle, log, network, bank, approver=None, **more):
    counts = {"log_batches": log, "network_batches": network, "bank_batches": bank, **more}
    ok(engineer, "PUT", f"/cycles/{cycle}", counts)
    if approver:
        ok(approver, "POST", f"/cycles/{cycle}/plan/approve", counts)


def line(source, payment, other, amount, status="succeeded", **more):
    if source == "log":
        return dict(payment=payment, customer=other, amount=amount, status=status, at="2027-01-01T00:00:00Z", **more)
    return dict(payment=payment, id=other, amount=amount, status="settled", **more)


def load_batch(engineer, cycle, source, number, lines):
    ok(engineer, "POST", "/batches", dict(source=source, cycle=cycle, number=number, lines=lines))


def blockers(token, cycle):
    return {row["issue"]: row["count"] for row in ok(token, "GET", f"/cycles/{cycle}")["blockers"]}


def many_payments(engineer, approver):
    """Even payments match. Odd ones timed out and are in neither file."""
    def load(source, number, copy):
        numbers = range((number - 1) * LINES, number * LINES, 1 if source == "log" else 2)
        lines = [line(source, f"p{n}", f"c{n}", MOST, "timed_out" if n % 2 else "succeeded") for n in numbers]
        return call(engineer, "POST", "/batches", dict(source=source, cycle=1, number=number, lines=lines), copy)[0]

    plan(engineer, 1, BATCHES, BATCHES, BATCHES)
    for number in range(1, BATCHES + 1):
        sends = [(source, number, copy) for source in ["log", "network", "bank"] for copy in [0, 1]]
        with ThreadPoolExecutor(len(sends)) as pool:
            statuses = sorted(pool.map(lambda send: load(*send), sends))
        assert statuses == [200] * 3 + [201] * 3, statuses

    half = BATCHES * LINES // 2
    assert ok(approver, "GET", "/cycles/1")["bank"]["totals"]["paid"] == half * MOST
    assert blockers(approver, 1) == {"awaiting_approval": half}
    for path in ["/cycles/1/blockers", "/customers/waiting", "/adjustments?state=proposed"]:
        assert len(ok(approver, "GET", path)["items"]) == 1000

    assert ok(approver, "POST", "/adjustments/1/approve")["action"] == "reverse"
    plan(engineer, 1, BATCHES, BATCHES, BATCHES + 1)
    assert blockers(approver, 1) == {"awaiting_batches": half - 1}
    assert ok(approver, "GET", "/adjustments?state=proposed")["items"] == []
    plan(engineer, 1, BATCHES, BATCHES, BATCHES, approver)
    assert blockers(approver, 1) == {"awaiting_approval": half - 1}


def many_in_transit(engineer, approver):
    """A whole cycle misses the cut-off. Half of it is settled in the next, and the rest never is."""
    def numbers(batch):
        return range((batch - 1) * LINES, batch * LINES)

    count = BATCHES * LINES
    plan(engineer, 20, BATCHES, 1, 1, window=1)
    for number in range(1, BATCHES + 1):
        lines = [line("log", f"t{n}", f"c{n}", MOST, "timed_out" if n % 4 == 1 else "succeeded") for n in numbers(number)]
        load_batch(engineer, 20, "log", number, lines)
    for source in ["network", "bank"]:
        load_batch(engineer, 20, source, 1, [])

    first = ok(approver, "GET", "/in-transit")
    second = ok(approver, "GET", f"/in-transit?after={first['next']}")
    assert len({item["payment"] for item in first["items"] + second["items"]}) == 2000
    carried = dict(items=count, paid=count * MOST, refunded=0)
    assert ok(approver, "GET", "/cycles/20")["carried"] == carried
    assert ok(engineer, "POST", "/cycles/20/close")["carried"] == carried

    plan(engineer, 21, 1, BATCHES, BATCHES)
    assert blockers(approver, 21) == {"in_transit": count}
    assert len(ok(approver, "GET", "/cycles/21/blockers")["items"]) == 1000
    load_batch(engineer, 21, "log", 1, [])
    for number in range(1, BATCHES + 1):
        for source in ["network", "bank"]:
            load_batch(engineer, 21, source, number, [line(source, f"t{n}", "1", MOST) for n in numbers(number)[::2]])

    assert blockers(approver, 21) == {"awaiting_approval": count // 4, "overdue": count // 4}
    assert ok(approver, "GET", "/in-transit")["items"] == []


def window_ends(engineer, approver):
    """A whole cycle times out and is carried. One empty batch then proposes to reverse all of it."""
    plan(engineer, 1, BATCHES, 1, 1, window=1)
    for number in range(1, BATCHES + 1):
        numbers = range((number - 1) * LINES, number * LINES)
        load_batch(engineer, 1, "log", number, [line("log", f"p{n:08}", f"c{n}", 1000, "timed_out") for n in numbers])
    for source in ["network", "bank"]:
        load_batch(engineer, 1, source, 1, [])
    assert ok(engineer, "POST", "/cycles/1/close")["carried"]["items"] == BATCHES * LINES

    plan(engineer, 2, 1, 1, 1)
    for source in ["log", "network"]:
        load_batch(engineer, 2, source, 1, [])
    status, reply = call(engineer, "POST", "/batches", dict(source="bank", cycle=2, number=1, lines=[]))
    assert status == 201, (status, reply)
    assert blockers(approver, 2) == {"awaiting_approval": BATCHES * LINES}
    assert len(ok(approver, "GET", "/adjustments?state=proposed")["items"]) == 1000


def psql(statement):
    command = ["psql", os.environ["DATABASE_URL"], "-XAtq", "-v", "ON_ERROR_STOP=1", "-c", statement]
    return subprocess.run(command, check=True, stdout=subprocess.PIPE, text=True).stdout.split()


def reads_in_step(engineer, approver):
    """However large the tables grow, no write reads all of one again for each group of payments.

    Time is too noisy to show that at a size that suits the gate, so this counts the rows that
    Postgres reads for each one that's added. That's 14 at most, whatever BATCHES is.
    """
    # Autovacuum can't see what one transaction has added, so the test mustn't hang on its timing.
    for table in psql("select relname from pg_stat_user_tables"):
        psql(f"alter table {table} set (autovacuum_enabled = false)")

    # Every table grows: half of the payments time out, and the rest match, as does a refund of each.
    plan(engineer, 40, BATCHES, BATCHES, BATCHES, window=1)
    for number in range(1, BATCHES + 1):
        names = [f"{number}-{n}" for n in range(LINES // 4)]
        for source in ["log", "network", "bank"]:
            lines = [line(source, f"m{name}", "c", 9, **more) for name in names for more in [{}, {"refund": "r"}]]
            if source == "log":
                lines += [line(source, f"{kind}{name}", "c", 9, "timed_out") for name in names for kind in "tu"]
            load_batch(engineer, 40, source, number, lines)

    plan(engineer, 41, 1, 1, 1)
    for source in ["log", "network", "bank"]:
        load_batch(engineer, 41, source, 1, [])
    assert blockers(approver, 40) == {"awaiting_approval": BATCHES * LINES // 2}
    plan(engineer, 41, 1, 1, 2)  # This withdraws them all.

    # A connection reports its counts a little after its transaction.
    deadline = time.monotonic() + 60
    while int(*psql("select n_tup_upd from pg_stat_user_tables where relname = 'adjustment'")) < BATCHES * LINES // 2:
        assert time.monotonic() < deadline, "Postgres hasn't counted the withdrawals"
        time.sleep(0.2)

    counts = psql("""select relname, n_tup_ins, seq_tup_read + coalesce(idx_tup_fetch, 0)
        from pg_stat_user_tables where n_live_tup > 10000 and relname not like 'st\\_%'""")
    reads = {table: int(read) // int(added) for table, added, read in (row.split("|") for row in counts)}
    assert len(reads) == 6 and max(reads.values()) <= 20, reads


def reads_in_step_when_analyzed(engineer, approver):
    """The same, when Postgres has statistics and plans from a time when the tables were tiny."""
    for cycle in range(1, 9):
        plan(engineer, cycle, 1, 1, 1)
        for source in ["log", "network", "bank"]:
            lines = [line(source, "early", "c", 9), line(source, "early", "c", 1, refund=f"r{cycle}")]
            if source == "log":
                lines.append(line(source, f"early{cycle}", "c", 9, "timed_out"))
            load_batch(engineer, cycle, source, 1, lines)

    psql("set client_min_messages = error; analyze")
    reads_in_step(engineer, approver)


def many_refunds(engineer, approver):
    """One payment with a batch full of refunds, the last of which is one too many."""
    plan(engineer, 2, 1, 1, 1)
    for source in ["log", "network", "bank"]:
        lines = [line(source, "big", "c", LINES - 2)]
        lines += [line(source, "big", "c", 1, refund=f"r{n}") for n in range(LINES - 1)]
        ok(engineer, "POST", "/batches", dict(source=source, cycle=2, number=1, lines=lines))

    assert ok(approver, "GET", "/payments/big")["refunded"] == LINES - 2
    assert blockers(approver, 2) == {"exceeds_payment": 1}


def longest(name):
    return name.rjust(100, "\U0001F4B3")


def longest_names(engineer, approver):
    plan(engineer, 3, 1000, 1000, 1000)
    names = [longest(f"{n:05}") for n in range(LINES + 1)]
    lines = [line("log", name, name, MOST, refund=name) for name in names]
    batch = dict(source="log", cycle=3, number=1000)
    assert call(engineer, "POST", "/batches", dict(batch, lines=lines))[0] == 400
    assert ok(engineer, "POST", "/batches", dict(batch, lines=lines[1:]))["new_lines"] == LINES
    assert len(ok(approver, "GET", "/cycles/3/blockers")["items"]) == 1000


def refunded_again_and_again(engineer, approver):
    """Each batch has one more refund for each of the same payments."""
    plan(engineer, 4, 5, 1, 1)
    for number in range(1, 6):
        lines = [line("log", longest(f"again{n}"), longest("c"), 1, refund=longest(f"r{number}")) for n in range(LINES)]
        totals = ok(engineer, "POST", "/batches", dict(source="log", cycle=4, number=number, lines=lines))
        assert totals == dict(new_lines=LINES, repeated_lines=0, paid=0, refunded=LINES), totals

    assert blockers(approver, 4) == {"awaiting_batches": 5 * LINES}


def crowded_reference(engineer, approver):
    """Refunds keep coming for a placeholder, until a batch is refused by its name."""
    plan(engineer, 7, 14, 1, 1)
    for number in range(1, 15):
        lines = [line("log", "UNKNOWN", f"{n:036}", 1, refund=f"{number * LINES + n:036}") for n in range(LINES)]
        status, reply = call(engineer, "POST", "/batches", dict(source="log", cycle=7, number=number, lines=lines))
        if status != 201:
            break

    assert status == 409 and "UNKNOWN" in reply["error"], (number, status, reply)
    assert blockers(approver, 7) == {"awaiting_batches": (number - 1) * LINES}


def fullest_payment(engineer, approver, repeats=1):
    """Every route, on a payment at the limit. A refund for each log line takes the most memory."""
    payment, other = longest("fullest"), longest("other")
    path = "/payments?reference="

    def refund(n, source="log"):
        return line(source, payment, longest("c"), MOST, refund=longest(f"r{n}"))

    def load(cycle, source, number, lines):
        return call(engineer, "POST", "/batches", dict(source=source, cycle=cycle, number=number, lines=lines))

    def load_all(cycle):
        plan(engineer, cycle, len(full), 1, 1)
        for number, lines in enumerate(full, 1):
            assert load(cycle, "log", number, lines)[0] == 201

    stored = [line("log", payment, longest("c"), MOST)] + [refund(n) for n in range(1, LIMIT)]
    full = [stored[at:at + LINES] for at in range(0, LIMIT, LINES)]
    load_all(8)

    plan(engineer, 9, 1, 1, 1)
    before = ok(approver, "GET", "/cycles")
    for source, lines in [
        ("log", [line("log", other, "c", 1), refund(LIMIT)]),
        ("log", [refund(LIMIT + n) for n in range(LINES)]),
        ("network", [refund(1, "network")]),
        ("bank", [line("bank", payment, "b", 1)]),
    ]:
        status, reply = load(9, source, 1, lines)
        assert status == 409 and reply["payment"] == payment and payment in reply["error"], (status, reply)
    assert ok(approver, "GET", "/cycles") == before
    assert call(approver, "GET", path + urllib.parse.quote(other))[0] == 404

    for source in ["network", "bank"]:
        assert load(8, source, 1, [])[0] == 201
    for answer in ["reject", "approve"]:
        proposal = ok(engineer, "POST", "/adjustments", dict(payment=payment, action="confirm", note="n"))
        ok(approver, "POST", f"/adjustments/{proposal['id']}/{answer}")
    assert blockers(approver, 8) == {"awaiting_settlement": LIMIT - 1}

    # Confirming one refund leaves no room for any other.
    first, last = [dict(payment=payment, refund=longest(f"r{n}"), action="confirm", note="n") for n in [1, LIMIT - 1]]
    proposals = [ok(engineer, "POST", "/adjustments", body) for body in [first, last]]
    assert ok(approver, "POST", f"/adjustments/{proposals[1]['id']}/approve")["amount"] == MOST
    assert call(approver, "POST", f"/adjustments/{proposals[0]['id']}/approve")[1]["code"] == "withdrawn"
    assert call(engineer, "POST", "/adjustments", first)[1]["code"] == "exceeds_payment"
    assert blockers(approver, 8) == {"exceeds_payment": LIMIT - 2}

    # A repeat isn't counted, but it's stored if it comes in another cycle.
    for cycle in range(100, 100 + repeats):
        load_all(cycle)
    shown = ok(approver, "GET", path + urllib.parse.quote(payment))
    assert len(shown["refunds"]) == LIMIT - 1 and shown["outcome"] == "confirmed"
    assert shown["refunded"] == shown["refunds"][-1]["booked"] == MOST
    assert shown["refunds"][-1]["records"]["cycles"] == [8, *range(100, 100 + repeats)]


def fullest_of_unlogged(engineer, approver):
    """A payment at the limit, whose room is used up by a batch of refunds that the log lacks."""
    payment, count = longest("unlogged"), LINES - 1
    plan(engineer, 10, 1, 1, 1)
    for source in ["network", "bank", "log"]:
        lines = [line(source, payment, longest("c"), count)]
        lines += [line(source, payment, longest("c"), 1, refund=longest(f"{source == 'log'}{n}")) for n in range(count)]
        load_batch(engineer, 10, source, 1, lines)
    assert blockers(approver, 10) == {"not_in_log": count, "exceeds_payment": count}

    body = dict(payment=payment, refund=longest("True0"), action="confirm", note="n")
    ok(approver, "POST", f"/adjustments/{ok(engineer, 'POST', '/adjustments', body)['id']}/approve")
    shown = ok(approver, "GET", "/payments?reference=" + urllib.parse.quote(payment))
    assert shown["refunded"] == 1 and len(shown["refunds"]) == 2 * count


def fullest_in_transit(engineer, approver):
    """A payment at the limit is carried with all of its refunds."""
    payment = longest("late")
    lines = [line("log", payment, longest("c"), MOST)]
    lines += [line("log", payment, longest("c"), MOST, refund=longest(f"r{n}")) for n in range(1, LIMIT)]
    plan(engineer, 30, LIMIT // LINES, 1, 1, window=10)
    for number, at in enumerate(range(0, LIMIT, LINES), 1):
        ok(engineer, "POST", "/batches", dict(source="log", cycle=30, number=number, lines=lines[at:at + LINES]))
    for source in ["network", "bank"]:
        ok(engineer, "POST", "/batches", dict(source=source, cycle=30, number=1, lines=[]))

    assert ok(engineer, "POST", "/cycles/30/close")["carried"] == dict(items=LIMIT, paid=MOST, refunded=(LIMIT - 1) * MOST)
    first = ok(approver, "GET", "/in-transit")
    assert len(ok(approver, "GET", f"/in-transit?after={first['next']}")["items"]) == 1000
    shown = ok(approver, "GET", "/payments?reference=" + urllib.parse.quote(payment))
    assert {(refund["issue"], refund["due_cycle"]) for refund in shown["refunds"]} == {("in_transit", 40)}


def repeated_in_many_cycles(engineer, approver):
    fullest_payment(engineer, approver, repeats=10)


def too_many_lines_to_hold(engineer, approver):
    """Each change that goes over many payments, when their stored lines don't all fit in memory."""
    count = 2500
    for cycle, source, each, is_own_refund, issue in [
        (5, "log", 32, True, "payment_not_confirmed"),  # many refunds
        (6, "bank", 64, False, "not_in_log"),           # one refund in many pieces
    ]:
        stored = count * each // LINES
        open_items = count * (each + 1) if is_own_refund else count

        def about(n, k):
            refund = longest(f"r{k}" if is_own_refund else "r")
            return line(source, longest(f"{cycle}-{n}"), longest(f"{k}"), 1, refund=refund)

        def load(sender, number, lines):
            return ok(engineer, "POST", "/batches", dict(source=sender, cycle=cycle, number=number, lines=lines))

        def expect_batches(extra, approver=None):
            counts = {"log": 1, "network": 1, "bank": 1, source: stored + 1 + extra}
            plan(engineer, cycle, **counts, approver=approver)

        expect_batches(0)
        lines = [about(n, k) for n in range(count) for k in range(each)]
        for at in range(stored):
            load(source, at + 1, lines[at * LINES:(at + 1) * LINES])

        # A late batch names every payment twice, with a line that it has and one that's new.
        late = [about(n, k) for k in [0, each] for n in range(count)]
        assert load(source, stored + 1, late) == dict(new_lines=count, repeated_lines=count, paid=0, refunded=count)
        assert ok(approver, "GET", f"/cycles/{cycle}")[source]["totals"]["refunded"] == count * (each + 1)

        for other in {"log", "network", "bank"} - {source}:
            load(other, 1, [])
        assert blockers(approver, cycle) == {issue: open_items}
        expect_batches(1)
        assert blockers(approver, cycle) == {"awaiting_batches": open_items}
        expect_batches(0, approver)
        assert blockers(approver, cycle) == {issue: open_items}


def main():
    servers = []
    try:
        for port in PORTS:
            settings = dict(os.environ, PORT=str(port), ADMIN_TOKEN=ADMIN)
            servers.append(subprocess.Popen([os.environ["PROGRAM"]], env=settings))
        for copy in [0, 1]:
            wait_until_up(copy)

        people = add_account("engineer"), add_account("approver")
        usual = [many_payments, many_refunds, longest_names, refunded_again_and_again]
        others = {
            "--limit": [crowded_reference, fullest_payment, fullest_of_unlogged],
            "--transit": [many_in_transit, fullest_in_transit],
            "--window-ends": [window_ends],
            "--reads": [reads_in_step],
            "--reads-analyzed": [reads_in_step_when_analyzed],
            "--crowded": [too_many_lines_to_hold, repeated_in_many_cycles],
        }
        for case in others[sys.argv[1]] if sys.argv[1:] else usual:
            began = time.monotonic()
            case(*people)
            print(f"{case.__name__}: {time.monotonic() - began:.1f} s", flush=True)
    finally:
        for server in servers:
            server.terminate()
            server.wait()


main()
