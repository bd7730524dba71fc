# Notes

## Open questions
- **What is the company's decision table?** SPEC.md names it but doesn't give it. The one in
  src/decisions.stet is a cautious guess, which the owner should check row by row.
- **What do the real files look like?** Batches are JSON here, in one currency, and all three sources
  name a payment or a refund by the company's own reference.
- **How does the service learn that every batch has arrived?** Here an engineer states how many
  batches each source has in a cycle, and may correct that until the cycle closes.
- **Who moves the money?** The service records approved adjustments, and calls no other system.

## Rules that must always hold
1. A payment is never both confirmed and reversed. Once it's one of those, it stays so.
2. A payment's refunds never exceed it, and nobody gets both a refund and a reversal.
3. A missing line counts as evidence only after every batch for that cycle has arrived.
4. Loading the same batch again changes no total, and neither does a repeated line.
5. No adjustment takes effect until a second person approves it, on the lines as they then stand.
6. A cycle doesn't close while one of its batches is missing or one of its payments or refunds is
   unresolved.
