# Reviews

## 2027-01-09, at f61a545

**No bug found.** The cases below follow README.md, NOTES.md or a ticket, but could hurt a user.

I tried, on the running server:
- Odd names, times, amounts and fields, each good line sent twice, and paging over them one at a time.
- Strangers and wrong roles, repeated batches, keys and approvals, and killing the server mid-batch.
- 139 random histories, half of them with four callers at once. The stored blockers always agreed with
  each payment's own page, and the booked refunds added up.
- A million payments carried forward and then settled, 10,000 refunds of one payment, and a payment
  at the limit on lines.

### For the owner to decide, worst first
Each was seen. Unless it says otherwise, all three sources have the payment as paid, for 1,000, and each
cycle has all of its batches and no window.

1. **Should a declined line reopen a refund that people confirmed?** The log has r1 of 600 succeeded,
   neither file has it, and it's confirmed by hand. In the next cycle both files decline all 600. r1
   keeps 600 booked and has no issue, the cycle closes, and nobody is told that the customer may never
   have been paid. README.md says "if the lines then disagree it's `records_disagree`", and a payment
   in that position is `contradicts_outcome`. But the ticket says "as any fully booked refund would
   be", and a declined piece with a new `id` reopens none of those.
2. **Should a refund that's paid but not booked use up its payment's room?** The log has r1 of 1,000
   as timed out and again as succeeded, and both files settle it. Nothing is booked, and it can only be
   signed off. In the next cycle all three sources have r2 of 1,000, which is booked with no issue. The
   files have now refunded 2,000 of 1,000, while `refunded` says 1,000 and both cycles close. People can
   also confirm r2 of 1,000 when both files have settled 1,000 of an r1 that the log lacks. SPEC.md says
   that a payment's refunds never exceed it, and NOTES.md narrows that to booked refunds.
3. **Should a payment that `contradicts_outcome` still take refunds?** The log has it succeeded for
   1,000, neither file has it, and it's confirmed by hand. Both files then settle just 100. A refund of
   1,000 that neither file has can still be confirmed, and is booked. The payment does block its cycle.
4. **Should a customer wait again for a second charge that was dealt with?** The network settles the
   payment twice and the bank once. It's confirmed by hand, which takes the customer off the list. The
   bank's line for that same second charge comes in the next cycle, and the customer waits for 1,000
   again. Whoever works from the list could pay it back twice.
5. **Is a file's `id` unique only within one refund?** The log has r1 and r2, of 300 each. Each file
   sends a piece of 300 for r1, and the same `id` again for r2, as a sender who corrects the name would.
   Both are booked, for 600 in all, with no issue.
6. **Should a sign-off stop a refund from being booked?** README.md says to sign off "if no more of it
   should be booked". Both files settle r1 of 600 while its timed-out payment awaits approval, and r1 is
   signed off. Once the payment is confirmed, r1 has 600 booked, with no new line.
7. **Should a window that can't end be refused, or open to repair?** Cycle 20270131 has a window of 1
   and a timed-out payment that neither file has. It closes, and so does 20270201. The payment stays in
   transit and blocks no planned cycle, until someone loads an empty 20270132, as README.md warns. With
   cycle 999999999999999 there's no way out, since its due cycle can't be planned.
8. **Is the list of cycles fast enough?** With a million items in transit, each open cycle adds about a
   quarter of a second to `GET /cycles`, even an empty one. That's 5 s for 10 cycles and 25 s for 100,
   and once it was a 504. A smaller `limit` works.
9. **Should too many repeats get 409 with the payment's name?** At 30,000 lines with the longest names,
   the 32nd cycle that repeats them all gets 500 for lack of memory, and so does a retry. The payment
   can still be read, and the batch loads without those lines. README.md's 25 cycles fit the released
   build, but under `stet run` the 16th fails.

NOTES.md's two open questions behave as it says. So does its warning about admins: one admin's token
was enough to create an engineer and an approver, and so to propose and approve alone.
