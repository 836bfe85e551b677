# Reviews

## 2027-01-06, after `--percent`
I found no wrong card, no wrong "nothing fits" and no panic. There's one bug, of speed. Below, six
bare numbers stand for `--good`, `--poor`, `--grower-risk`, `--buyer-risk`, `--tray` and `--bench`.

### What I tried
- 2,000 random requests, with and without each option, against a checker of my own in exact
  fractions. It read each card back, looked up every count and its percentage, and worked out the
  risks and averages. It followed each way forward. For the 1,000 on benches of up to 12 seeds, it
  also searched every plan. All agreed.
- 15,000 more for panics and waits, on benches of up to 5,000 seeds, with rates from 0% to 100% and
  limits from 0.0001% to 90%. Then benches right at the edge of fitting, for tests of 8,000 to 10,000
  seeds, and the largest bench that's allowed.
- Odd, repeated and missing options, a full or closed output, a link to the program, and a missing
  main.foreign.

### Bugs
**1. With very small trays, a bench that's only just large enough takes minutes.** It's minor: the
answer does come, and with trays of 10 the same request takes 5 s at its edge.
- Input: `--good 80 --poor 78 --grower-risk 0.1 --buyer-risk 10 --tray 1 --bench 7886`.
- Right answer: a card in about half a minute, which is what README.md gives for a test of ten
  thousand seeds, in trays of one, "if the bench is only just large enough".
- What it did: it printed nothing for 188 s, run by itself. With `--bench 7890` it takes 12 s.
- Likewise, `50 48 1 5 1 9852` took 144 s. `80 78 0.1 10 1 7884` took 163 s to say that nothing
  fits, and `80 78 0.1 10 2 3943` took 104 s, both beside other runs.
- The ways forward also take longer than README.md's ten seconds for trays of one:
  `50 45 0.0001 75 1 400` took 35 s, and `58 53 0.01 40 1 400` took 19 s.

### For the owner to decide
README.md or NOTES.md names each of these gaps. I tried them, and they could hurt a user.
1. **Only cards with one final pass mark are searched,** while SPEC.md says that no qualifying plan
   may use fewer seeds. For `90 80 5 10 25 8`, a card of another shape takes 77.0 seeds in place of
   78.1. For `95 85 5 10 25 3`, nothing is said to fit, though such a card does. The message does say
   "with one final pass mark".
2. **`--percent` often leaves a step in counts,** where the ticket asks for percentages in every row.
   `99 94 5 5 25 8 --percent` has step 1 in percent and step 2 in counts. The card says so, and is
   right, but the analyst has to change units halfway. It's the open question in NOTES.md.
3. **On a bench of more than 2,000 seeds, no way forward is tried, and the message doesn't say so.**
   `90 88 5 5 100 20` says "A test fits this bench with --clear-bench." With `--bench 21` that line
   is gone, though the option gives a card there too. With `--bench 26`, all that she gets is "No
   bench of up to 2,000 seeds would do", when hers holds 2,600 and one more tray would do. She could
   give up on a test that's within reach.
4. **A kept second-batch limit can look broken.** `90 80 5 10 25 8 --second-batch-limit 53.58` shows
   that limit above "53.6% of lots". The true share is 53.553%.
