# Reviews

## 2027-01-06, after `--percent`
I found no wrong card, no wrong "nothing fits" and no panic. There's one bug, of speed. Below, six
bare numbers stand for `--good`, `--poor`, `--grower-risk`, `--buyer-risk`, `--tray` and `--bench`.

### What I tried
- 2,000 random requests, with and without each option, against a checker of my own in exact
  fractions. It read each card back, looked up every count and its percentage, and worked out the
  risks and averages. It followed each way forward. For the 1,000 on benches of up to 12 seeds, it
  also searched every plan. All agreed.
- 15,000 more for panics and waits, on benches of up to 5,000 seeds, with rates from 0% to 100% and
  limits from 0.0001% to 90%. Then benches right at the edge of fitting, for tests of 8,000 to 10,000
  seeds, and the largest bench that's allowed.
- Odd, repeated and missing options, a full or closed output, a link to the program, and a missing
  main.foreign.

### Bugs
**1. With very small trays, a bench that's only just large enough takes minutes.** It's minor: the
answer does come, and with trays of 10 the same request takes 5 s at its edge.
- Input: `--good 80 --poor 78 --grower-risk 0.1 --buyer-risk 10 --tray 1 --bench 7886`.
- Right answer: a card in about half a minute, which is what README.md gives for a test of ten
  thousand seeds, in trays of one, "if the bench is only just large enough".
- What it did: it printed nothing for 188 s, run by itself. With `--bench 7890` it takes 12 s.
- Likewise, `50 48 1 5 1 9852` took 144 s. `80 78 0.1 10 1 7884` took 163 s to say that nothing
  fits, and `80 78 0.1 10 2 3943` took 104 s, both beside other runs.
- The ways forward also take longer than README.md's ten seconds for trays of one:
  `50 45 0.0001 75 1 400` took 35 s, and `58 53 0.01 40 1 400` took 19 s.

### For the owner to decide
README.md or NOTES.md names each of these gaps. I tried them, and they could hurt a user.
1. **Only cards with one final pass mark are searched,** while SPEC.md says that no qualifying plan
   may use fewer seeds. For `90 80 5 10 25 8`, a card of another shape takes 77.0 seeds in place of
   78.1. For `95 85 5 10 25 3`, nothing is said to fit, though such a card does. The message does say
   "with one final pass mark".
2. **`--percent` often leaves a step in counts,** where the ticket asks for percentages in every row.
   `99 94 5 5 25 8 --percent` has step 1 in percent and step 2 in counts. The card says so, and is
   right, but the analyst has to change units halfway. It's the open question in NOTES.md.
3. **On a bench of more than 2,000 seeds, no way forward is tried, and the message doesn't say so.**
   `90 88 5 5 100 20` says "A test fits this bench with --clear-bench." With `--bench 21` that line
   is gone, though the option gives a card there too. With `--bench 26`, all that she gets is "No
   bench of up to 2,000 seeds would do", when hers holds 2,600 and one more tray would do. She could
   give up on a test that's within reach.
4. **A kept second-batch limit can look broken.** `90 80 5 10 25 8 --second-batch-limit 53.58` shows
   that limit above "53.6% of lots". The true share is 53.553%.

## 2027-01-06, a second look
I reviewed the same code, and looked where the review above didn't. Again I found no wrong card, and
no request that panics. There's one more minor bug of speed. The bug and the four gaps above are
still open.

### What I tried
- 4,000 random requests for tests of up to a few thousand seeds, in trays of 1 to 400, with rates of
  up to four decimal places, with and without `--clear-bench` and `--second-batch-limit`. For each of
  the 2,982 that gave a card, I changed the request and compared the answers. Cutting the bench or
  the limits down to just what the plan needs kept the plan. A risk limit 0.0001 below that gave
  another plan, no cheaper, or none. More room, or no second-batch limit, never cost seeds.
- I read back all 24,719 of those cards, and worked out their risks and averages in floating point.
  All agreed, no card sows a second batch whose count can't matter, and no run took over 4 s.
- Ties, which the project tests only up to 16 seeds. For plans of up to 48 seeds, 3,000 answers
  matched a search of every plan in exact fractions, with README.md's order for ties. 1,179 had a
  tie, and 104 of those had more than 16 seeds.
- Trays of 100,000 seeds, and rates at or near 100% or near 0%, with tests of up to 46,100 seeds.
- Faults in the C helper. With its files cut short, the program says so and exits with 2. If I kill
  the helper during a search, it stops with exit code 101 and prints no card. Moving main.foreign
  during a run, pausing the program, an empty environment, and 40 runs at once all gave the usual
  card.

### Bugs
**1. With trays of one seed, a large test can take far longer than README.md says, even with plenty
of room on the bench.** The bug above needs a bench that's only just large enough, and this one
doesn't. It's minor: the card does come, and the worst cases have rates near 50% and a grower's risk
of 50%. With trays of 25, the same request takes 1.3 s. Each time is of a run by itself.
- Input: `--good 50 --poor 48.8 --grower-risk 50 --buyer-risk 1 --tray 1 --bench 100000`.
- Right answer: a card in "about 5 s and 350 MB", which is what README.md gives for a test of ten
  thousand seeds in trays of one. Here, `90 89 5 5 1 100000` takes 5 s and 351 MB for 11,671 seeds.
- What it did: it took 32 s and 559 MB, for a card of 10,989 seeds in both batches.
- Likewise, `50 49 50 1 1 100000` took 77 s and 943 MB for 15,764 seeds, and `55 53.9 50 1 1 22227`
  took 29 s and 1.6 GB for 12,928. With usual limits, `50 48.35 5 5 1 100000` took 10 s.

### For the owner to decide
1. **A tie goes to the highest pass mark, which can fail many good lots for little gain.** SPEC.md
   leaves ties to the builder, and README.md gives the rule, but not its effect: the grower's risk
   is pushed as near to its limit as it will go. That matters where one tray is more than the test
   needs. `90 80 5 10 400 1` passes at 350, with risks of 4.36% for the grower and 0.005% for the
   buyer. Passing at 343 takes the same seeds, with risks of 0.27% and 0.18%, and so fails a
   sixteenth as many good lots. `90 70 5 10 100 4` passes at 85, with 3.99% and 0.04%, where 82
   gives 0.46% and 0.45%. The ticket's cases expect today's mark of 350.
