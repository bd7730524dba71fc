# Notes

## Open questions
- **Should a refund keep its room when a new line ends its sign-off?** Here it doesn't, unless it isn't
  in the log or has two versions of a line. It blocks that line's cycle again, but another refund may
  be booked meanwhile. The same goes for an unlogged refund once its log line comes.

## Rules that must always hold
1. A payment is never both confirmed and reversed. Once it's one of those, it stays so.
2. A payment is never decided for more than the log says, or than a file that charged it had settled
   by then. Its booked refunds never exceed that amount, and it's never both refunded and reversed.
3. A missing line counts as evidence only after every batch for that cycle has arrived.
4. Loading the same batch again changes no total, and neither does a repeated line.
5. No adjustment takes effect until a second person approves it, on the lines as they then stand.
6. A cycle doesn't close while one of its batches is missing or one of its payments or refunds is
   unresolved, apart from those in transit that it carries to another cycle that hasn't closed.
7. No count in a plan falls, and no window is shortened, without a second person's approval.
8. No payment is reversed while one of its refunds may have reached the customer. That includes a
   failed refund whose window is open.
9. No payment is reversed while it's in transit.
10. Nothing that's carried is lost: its due cycle can't close until it's resolved.
11. Nothing is booked by hand until a second person approves it.
12. No piece of a refund is booked twice.
13. No refund is booked by itself into room that another has used up.
14. A refund that people confirmed doesn't stay resolved when a file then declines it instead of paying.
15. No customer waits again for a second charge that people have dealt with.

## Other rules
- Batches are JSON, in one currency. Engineers state the batch counts, and are trusted to load the true
  files. The service moves no money, removes no batch, and keeps history for ever.
- A payment that was stored with more lines than the limit takes repeats, but no new line.
- Two lines are the same only if their source and all of their fields are. A repeat's amount counts
  in the cycle that loaded the line first.
- A batch that comes again with other lines, or with its lines in another order, is refused.
- A batch that's refused for a crowded payment has to be sent again, without those lines.
- A plan that leaves out a loaded batch gets 409 at once. It changes nothing, and ends no request.
- Approving a plan for a cycle that was never planned gets 404.
- A closed cycle never reopens. A late line goes in an open cycle, and blocks that one.
- A payment waits for all three sources' batches, in every cycle that mentions it, even by a repeat.
  Each refund goes by its own lines' cycles, and blocks only those and any that it's carried to.
- An item's window is that of the cycle that loaded its first log line, even if a cycle with a lower
  number repeats the line later. An item that the log doesn't have has no window.
- A refund is in transit on its payment's account only while its own window is open too, and the
  payment's issue is `in_transit`. So it isn't while that payment awaits a batch, or is signed off.
- A window that opens again changes nothing for a payment that's decided, not even its verdict.
- Each cycle that mentions an item in transit counts it in `carried`, even if another has carried it.
- A carried item follows its due cycle if that changes. If it's resolved and then reopened, it blocks
  that cycle again, as long as the cycle is open.
- A payment that the log says succeeded, and that both files settled, is confirmed with no adjustment.
  One that failed and moved no money stays `undecided`, and blocks nothing.
- If the log has two different lines for a payment, the first to be loaded gives the log's amount and
  the customer, and a person has to decide it.
- A file's settled total counts each different line, even two that share an `id`.
- A proposal that was stored without an amount is for the log's. If less was charged, it can't be
  approved, and has to be rejected and made again.
- What the table proposes goes under the name of the engineer whose batch or plan led to it,
  even if an approver applied that plan.
- A proposal is withdrawn when a new line comes for its payment or refund, or when it's no longer
  allowed. The table doesn't repeat a rejected one until a new line comes.
- A sign-off books nothing, and lasts until a new line comes. It's for a refund, or for a payment that
  is decided or isn't in the log. Any other payment has to be confirmed or reversed, unless the log
  has a line for one of its refunds that didn't fail, or a file has settled some of one. A sign-off
  that an older build approved on other grounds still stands, but one that's waiting can't be approved.
- People pay back a second charge outside the service. Each approved decision or sign-off of a payment
  deals with its charge as it then stands, even if the log doesn't have the payment yet. A sign-off that
  an older build approved deals with none, and nor does a decision that was stored without its charge.
- A refund that turns up after a reversal is never booked. Unless it failed and moved no money, it
  blocks its cycle until it's signed off.
- A refund is booked with no approval, as far as both files have settled it, up to its amount in the
  log. If that doesn't fit the room that the other refunds leave, no more of it is booked. Nor is any
  more booked that way once a source has two versions of one of its lines. One whose amount in the log
  doesn't fit is `exceeds_payment`, even while the pieces that have come so far do fit and are booked.
- A refund that the log doesn't have uses up room at once, even if its cycle still lacks a batch.
- People can confirm an unresolved refund that has one line in the log, of any status, and isn't fully
  booked. That books it up to the log's amount, and no later line books more. It has to have all of its
  batches, not be in transit, and fit a confirmed payment. Two versions of a file's line don't stop it.
- A refund that's signed off can't be confirmed until a new line reopens it. One that doesn't fit beside
  what's booked, or whose payment isn't confirmed, can only be signed off.
- A confirmation that's waiting keeps no room for its refund. It's withdrawn if another is booked there.
- A confirmed refund whose lines disagree is `records_disagree` again after any new line. That
  includes one that the log says failed, even if both files have then settled it exactly. A decline
  counts even if it came before the confirmation, or has been signed off since.
- Refunds that can be booked at once are taken in the order in which their first log lines were loaded.
- A customer waits only on what's unresolved, and from the time in its first log line:
  - for an undecided payment's amount, if it timed out, or failed but was charged
  - and for any charge beyond the log's amount. The charge is the larger of the two files' totals.
  - Once it's reversed, they wait instead for any charge at all.
  - They wait for either charge only as far as it has grown since it was last dealt with.
  - For a refund, they wait for the amount of its first log line that didn't fail, less what both files
    have settled. If a source has two versions of one of its lines, it's less what's booked.
  - They never wait again for a refund that people have confirmed, whatever lines or sign-offs follow.
- A blocker's row and its wait are worked out when a change touches its payment. This build's first
  start does that for each decided payment that has an approval or an unresolved refund. Any other row
  that an older build stored keeps that build's answer until then. What was booked stays booked, and a
  refund that's now unresolved blocks nothing if its cycles have closed.
- An account has one role for good. An admin can't load or approve, but can issue anyone's token, so
  the rule about a second person trusts the admins.
