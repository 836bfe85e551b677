# Notes

## Open questions about the spec
None.

## Rules that must always hold
A *plan* fills whole trays, and has two cuts on the first count, one size of second batch and one
pass mark on the total.
1. A recommended plan keeps every limit that I gave, and doesn't miss one by even a rounding error.
   Those are how often a good lot may fail, how often a poor lot may pass, and how often either kind
   may need a second batch.
2. A recommended plan fits on my bench, in whole trays. Both batches fit together, unless I say that
   I clear the bench, and then each fits by itself.
3. No other plan that my options allow uses fewer seeds on average for a good lot.
4. With each risk divided by its limit, no other final pass mark for my plan makes the larger ratio
   smaller. The same goes for the single-stage test that it's compared with.
5. I'm told that nothing fits when, and only when, nothing does.
6. Every way forward is true: if I follow it I get a card, and with one tray less than the smallest
   bench I don't. If none was tried, I'm told so.
7. Whatever I count, the card gives me exactly one instruction, and it's the plan's. With `--percent`
   I get the same plan, risks and averages, and my count's percentage gives that same instruction.
8. Rounding on the card never misleads me. No risk looks smaller than it is, and the share of lots
   that need a second batch never looks larger than the limit that it keeps.
9. No card is printed from probabilities that don't sum to one within rounding.

## Other rules
- A risk, or a share of lots that need a second batch, that's exactly at its limit meets it.
- A percentage is read by its value, so 20.00000 is 20, though it has five decimal places.
- A risk limit has to be above 0% and below 100%. A rate may be 0% or 100%, but the poor lot's has to
  be below the good lot's.
- A bench of more than 2^48 seeds is refused, so that counts of seeds can't overflow.
- A test always sows at least one tray, even if the limits are so loose that a guess would meet
  them.
- If the search comes to a batch of more than about 7 billion seeds, where rounding may pass 0.1%,
  it stops with exit code 3.
- If the probabilities can't be trusted while the ways forward are looked for, a line says so in
  their place. Nothing fits all the same, so the exit code is 1.
