# Notes

## Open questions about the spec
None.

## Rules that must always hold
A *plan* fills whole trays, and has two cuts on the first count, one size of second batch and one
pass mark on the total.
1. A recommended plan never fails a good lot, or passes a poor one, more often than I said I'd
   accept, not even by a rounding error.
2. If I give a second-batch limit, a recommended plan keeps it for good lots and for poor lots, not
   missing by even a rounding error.
3. A recommended plan fits on my bench, in whole trays. Both batches fit together, unless I say that
   I clear the bench, and then each fits by itself.
4. No other plan that my options allow uses fewer seeds on average for a good lot.
5. I'm told that nothing fits when, and only when, nothing does.
6. Every way forward is true: if I follow it I get a card, and with one tray less than the smallest
   bench I don't. If none was tried, I'm told so.
7. Whatever I count, the card gives me exactly one instruction, and it's the plan's. That holds when
   I look it up as a percentage, too.
8. No card is printed from probabilities that don't sum to one within rounding.
9. With `--percent` I get the same plan, with the same risks and averages, as without it.
10. Taking each risk as a share of its limit, no other final pass mark for my plan makes the larger
    share smaller. So it is for the single-stage test that it's compared with.
11. A share on my card never looks larger than the second-batch limit that it keeps.

## Other rules
- A risk, or a share of lots that need a second batch, that's exactly at its limit meets it.
- A second-batch limit is read by its value, as the other percentages are. So 20.00000 is 20.
- A risk limit has to be above 0% and below 100%. A rate may be 0% or 100%.
- The card rounds risks up, so that none looks smaller than it is.
- With `--percent`, a step keeps its counts just when two of its rows would share a percentage. A
  line above its rows says so, in place of "Take it as a percentage". Each step is judged by itself.
- A test always sows at least one tray, even if the limits are so loose that a guess would meet
  them.
- If the search comes to a batch of more than about 7 billion seeds, where rounding may pass 0.1%,
  it stops with exit code 3.
- If the probabilities can't be trusted while the ways forward are looked for, a line says so in
  their place. Nothing fits all the same, so the exit code is 1.
- A bench of more than 2^48 seeds is refused, so that counts of seeds can't overflow.
