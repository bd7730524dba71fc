# Reviews

## 2027-01-09, at f61a545

**No bug found.** The cases below follow README.md, NOTES.md or a ticket, but could hurt a user.

I tried, on the running server:
- Odd names, times, amounts and fields, each good line sent twice, and paging over them one at a time.
- Strangers and wrong roles, repeated batches, keys and approvals, and killing the server mid-batch.
- 139 random histories, half of them with four callers at once. The stored blockers always agreed with
  each payment's own page, and the booked refunds added up.
- A million payments carried forward and then settled, 10,000 refunds of one payment, and a payment
  at the limit on lines.

### For the owner to decide, worst first
Each was seen. Unless it says otherwise, all three sources have the payment as paid, for 1,000, and each
cycle has all of its batches and no window.

1. **Should a declined line reopen a refund that people confirmed?** The log has r1 of 600 succeeded,
   neither file has it, and it's confirmed by hand. In the next cycle both files decline all 600. r1
   keeps 600 booked and has no issue, the cycle closes, and nobody is told that the customer may never
   have been paid. README.md says "if the lines then disagree it's `records_disagree`", and a payment
   in that position is `contradicts_outcome`. But the ticket says "as any fully booked refund would
   be", and a declined piece with a new `id` reopens none of those.
2. **Should a refund that's paid but not booked use up its payment's room?** The log has r1 of 1,000
   as timed out and again as succeeded, and both files settle it. Nothing is booked, and it can only be
   signed off. In the next cycle all three sources have r2 of 1,000, which is booked with no issue. The
   files have now refunded 2,000 of 1,000, while `refunded` says 1,000 and both cycles close. People can
   also confirm r2 of 1,000 when both files have settled 1,000 of an r1 that the log lacks. SPEC.md says
   that a payment's refunds never exceed it, and NOTES.md narrows that to booked refunds.
3. **Should a payment that `contradicts_outcome` still take refunds?** The log has it succeeded for
   1,000, neither file has it, and it's confirmed by hand. Both files then settle just 100. A refund of
   1,000 that neither file has can still be confirmed, and is booked. The payment does block its cycle.
4. **Should a customer wait again for a second charge that was dealt with?** The network settles the
   payment twice and the bank once. It's confirmed by hand, which takes the customer off the list. The
   bank's line for that same second charge comes in the next cycle, and the customer waits for 1,000
   again. Whoever works from the list could pay it back twice.
5. **Is a file's `id` unique only within one refund?** The log has r1 and r2, of 300 each. Each file
   sends a piece of 300 for r1, and the same `id` again for r2, as a sender who corrects the name would.
   Both are booked, for 600 in all, with no issue.
6. **Should a sign-off stop a refund from being booked?** README.md says to sign off "if no more of it
   should be booked". Both files settle r1 of 600 while its timed-out payment awaits approval, and r1 is
   signed off. Once the payment is confirmed, r1 has 600 booked, with no new line.
7. **Should a window that can't end be refused, or open to repair?** Cycle 20270131 has a window of 1
   and a timed-out payment that neither file has. It closes, and so does 20270201. The payment stays in
   transit and blocks no planned cycle, until someone loads an empty 20270132, as README.md warns. With
   cycle 999999999999999 there's no way out, since its due cycle can't be planned.
8. **Is the list of cycles fast enough?** With a million items in transit, each open cycle adds about a
   quarter of a second to `GET /cycles`, even an empty one. That's 5 s for 10 cycles and 25 s for 100,
   and once it was a 504. A smaller `limit` works.
9. **Should too many repeats get 409 with the payment's name?** At 30,000 lines with the longest names,
   the 32nd cycle that repeats them all gets 500 for lack of memory, and so does a retry. The payment
   can still be read, and the batch loads without those lines. README.md's 25 cycles fit the released
   build, but under `stet run` the 16th fails.

NOTES.md's two open questions behave as it says. So does its warning about admins: one admin's token
was enough to create an engineer and an approver, and so to propose and approve alone.

## 2027-01-09, at ea5718d

**Two bugs found.** Both were seen on the released build, with four cores and Postgres 15.

I looked where the review above didn't:
- Cycles at the limit of 1,000 full batches, which is ten million payments. One in which nearly all
  matched took 35 s for its last batch. One in which all timed out is bug 1.
- Upgrading databases that the first build and the last one before windows had filled. Those had 100
  random histories each, and this build 100 more. Every unresolved item blocked an open cycle or was in
  transit to one, and every history could end with all cycles closed and nobody waiting.
- A lost database connection and a caller who hangs up mid-batch, a copy that freezes while it has the
  write lock, 24,000 reads during writes, and 48 batches of 13 MB at once.
- Names that look like paths or SQL arrays, one list's `after` given to another, reused keys, repeated
  JSON fields, and a batch of 250,000 lines.

### Bugs, worst first
1. **The batch that ends the largest cycle's window can't be loaded, and each try holds the write lock
   for half an hour.**
   - Input: on a new database, plan cycle 1 with 1,000 log batches, one from each file, and a window
     of 1. Each log batch has 10,000 timed-out payments (`p00000000` and up, for 1,000, each with its own
     customer), and both files' batches are empty. Close it, which carries all ten million. Plan cycle 2
     with one batch from each source, and load all three empty.
   - Right answer: 201 for the last, with a reversal proposed for each payment. The input is within
     README.md's limits, and it says "When the window ends the table applies at once". Its 30 seconds
     for half a million would make that ten minutes, and cycle 1's last batch went over the same
     payments in under eight.
   - What it did: 503 after 30 minutes, and the batch was still missing. After a restart, sending it
     again gave the same. So cycle 2 couldn't close, and every payment stayed in transit. It slows as it
     goes: the second try got through 4 million in 15 minutes, and 6.7 million in 30. A million
     timed-out payments with no window took 87 s. I tried no size in between.
2. **A late line that agrees with a decision is said to contradict it.** This one is minor.
   - Input: cycle 1's log has p1 and p2 succeeded, for 1,000 each, and neither file has them. p1 is
     reversed by hand, p2 is confirmed by hand, and the cycle closes. In cycle 2 both files decline p1,
     and the network settles 1,000 of p2.
   - Right answer: neither is `contradicts_outcome`. README.md says that means "A line that came after
     the decision doesn't bear it out", and each of these lines does. A timed-out payment that's
     reversed and then declined by both files has no issue.
   - What it did: both are `contradicts_outcome`, and cycle 2 gets 409 until both are signed off. By
     their issue they can't be told from a customer who was charged after a reversal.

### For the owner to decide, worst first
Each was seen, and follows README.md, NOTES.md or a ticket. Each cycle has all of its batches.

1. **Should a customer wait for what a short reversal left out?** The log has a payment of 1,000 as
   failed. The network settles 1,000 and the bank 100, so it's reversed by hand for 100, and the cycle
   closes. The bank settles the other 900 in the next. Both files have now charged 1,000 for a failed
   payment, and 100 was reversed. It's `contradicts_outcome`, but its customer isn't on the waiting list.
2. **Should a refund that both files declined prevent a reversal for good?** The log has a payment of
   1,000 as failed, and both files settle it. Its refund of 100 succeeded in the log, but both files
   decline it. Reversing the payment gets 409 `has_refund`, even once the refund is signed off. Signing
   the payment off closes the cycle and ends the customer's wait, with nothing reversed or refunded.
3. **Should one file be accepted from both sources?** The log has a payment succeeded. An engineer loads
   the network's batch, and by a slip loads the same lines, with the same `id`s, as the bank's. The
   payment is confirmed for good, with no second person and no warning, and the cycle can close. The
   bank's true batch, which declines it, gets 409 `batch_differs`.
4. **Should a refund have to name its payment's customer?** All three sources have a payment of 1,000
   and its refund of 400 as paid, but the log gives the refund another customer. It's booked with no
   issue, and the cycle closes.
5. **Are these fast enough?** Each page of `GET /customers/waiting` takes 1 s with a million customers
   waiting, and 15 to 27 s with ten million, which is near the limit of 30 s. With ten million confirmed
   payments in its history, planning or completing a cycle of one payment takes 1 to 2 s. An empty batch
   that ended 11 such cycles' windows took 17 s.
6. **Should a name with a NUL in it be pointed out?** Its whole batch gets 400 "a value is invalid".
   Other bad values get their line and field, and README.md doesn't rule the character out.
