# Notes

## Open questions about the spec
The figures are from 126 usual requests: good rates of 80% to 98%, limits of 5% or 10%, and benches
of 100 to 400 seeds in trays of 25, 50 or 100. The program has a card for 94 of them.
- **May the pass mark on the total depend on the first count?** The program assumes not. Here and in
  the rules below, a *plan* has two cuts on the first count, one size of second batch and one pass
  mark on the total. If other cards count as "qualifying plans", the program doesn't meet the spec,
  since they can use fewer seeds, and can fit where no plan does. README.md has an example of each.
  At least 38 of the 94 cards can be beaten that way, typically by 2% of their seeds and in one case
  by 12%. Taking them in would need another search, and a card with a pass mark for each first
  count.
- **Do both batches have to fit on the bench together?** The program assumes so, which is safe if
  the first trays stay there. A lab that clears the bench between batches could run larger plans,
  and those aren't searched. Such a lab could test at least 18 of the 32 requests that are told that
  nothing fits. For one, README.md's example is refused on a bench of 4, though its batches take 2
  trays and then 3.
- **May a tray be partly filled?** The program assumes not, since trays are what the analyst wants
  to save. But the spec's rule counts seeds, and partly filled trays would beat at least 81 of the
  94 cards, typically by 9%. With trays of 100, README.md's example takes 103.3 seeds on average,
  where batches of 53 and 77 would take 73.9. A tray size of 1 allows any number of seeds.

## Rules that must always hold
1. A recommended plan never fails a good lot, or passes a poor one, more often than I said I'd
   accept, not even by a rounding error.
2. A recommended plan fits on my bench, in whole trays.
3. No other plan that meets my limits and fits uses fewer seeds on average for a good lot.
4. I'm told that nothing fits when, and only when, nothing does.
5. Whatever I count, the card gives me exactly one instruction, and it's the plan's.
6. No card is printed from probabilities that don't sum to one within rounding.

## Other rules
- A risk that's exactly at its limit meets it.
- A risk limit has to be above 0% and below 100%. A rate may be 0% or 100%.
- The card rounds risks up, so that none looks smaller than it is.
- A test always sows at least one tray, even if the limits are so loose that a guess would meet
  them.
- If the search comes to a batch of more than about 7 billion seeds, where rounding may pass 0.1%,
  it stops with exit code 3.
- A bench of more than 2^48 seeds is refused, so that counts of seeds can't overflow.
