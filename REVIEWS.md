# Reviews

## 2027-01-08, at 915b830
**I found no bug.** From a separate program that adds the package, I tried:
- The ticket's six cases, and README.md's three programs, which release and print the same on one core and on four.
- Precisions from 5e-324 to 1, a `max_repeats` from 2 to 2^56, and 290,000 examples. Each answer that I compared was exactly an ordinary estimate's.
- Models with exact answers: buffers, coin tosses down to 1e-301 and a Gaussian walk. Over 200 to 3,000 seeds each, the buffers and single tosses were right on average.
- Flat, tied and infinite scores, a start that has stopped, a run that never stops, a 160 KB state, a score that calls the package itself, and unsorted, repeated and infinite levels.

### For the owner to decide
README.md or NOTES.md names each of these gaps, or the ticket asks for it, but each could hurt a user. The worst is first. The options are the defaults unless given, and the buffer is README.md's first.

1. **An answer can meet its precision and be 30 times too low.** Let the buffer also overflow at once with a chance of 1e-8 a step, which makes its odds 3.1e-8. With seed 3 and a precision of 0.05, it gives 9.516e-10 ± 3.3e-11 from 20 repeats, and `meets_precision` is true. With that jump as the only event, levels 1 to 40 and seed 2, `size_for(1e-9)` chooses 30, though no level meets that target. A likely event can mislead too: one toss with a chance of 0.99998, seed 1 and a precision of 2e-6 needs 5,000 repeats, but gives 1 ± 0 from 20, and meets it.
2. **The call can fail with `NoEstimate` with nearly all its repeats unused** (NOTES.md's open question). One toss with a chance of 1e-4, seed 245 and a precision of 0.5 fails with "none of 28 repeats reached the event", and advises more runs or a better score. The 10,000 repeats that were allowed give 1.033e-4 ± 3.2e-6. That happened for 18 of 2,000 seeds, and for 14 of 1,000 with a chance of 1e-5 and a precision of 1. The ticket says that an event that no repeat reaches gets the most, so this is a bug unless a trial counts as such a repeat.
3. **The precision is often missed with repeats to spare.** The buffer missed 0.03 for 42 of 200 seeds, by up to 1.5 times, and never used more than 64 repeats. It can be far worse: a buffer of 17 with a jump of 1e-6 a step, seed 6 and a precision of 0.1 gives 2.333e-5 ± 1.5e-5 from 20 repeats. `meets_precision` is false, but asking again with a higher `max_repeats` doesn't help.
4. **An event that's never reached can take hours to report.** It gets 10,000 trials and then 10,000 repeats. README.md's second buffer has no event, and took 23 s on four cores to fail with `TooSmall` at a `max_repeats` of 8 (and `repeats: 4`). At that rate the default would take 8 hours, which I didn't wait for.
5. **A trial can fail a call whose answer is fine.** With seed 1 and `max_steps: 350`, `estimate` gives the buffer's usual answer from 20 repeats, but a precision of 0.5, which that answer meets, fails with `TooManySteps`.

### What's called proved
- README.md said it's proved that a precision's number of repeats "is chosen without playing any repeat that an answer could list", and "is the most if no trial reached the event". Those are claimed of helpers, and no claim says that the call uses their number. In a scratch copy I had it ignore the trials, look at the answer, and use the most repeats if the precision was missed. All 170 claims were still proved. The tests do catch looking at the answer, and the committed code doesn't do it, so only README.md needs correcting.
- `stet prove` calls the claim at odds.stet:83 "empty". It isn't: when I negated it, the prover gave a counterexample.

## 2027-01-08, at 4be535e
**I found no bug.** I looked where the review above didn't, mostly at curves and sizing. From separate programs that add the package, I tried:
- Curves of 400 random chains with exact answers, with 2 to 10 runs and scores that tie, are infinite or are one float apart. The points were right on average, fitted their standard errors, and never rose.
- 11,200 mixes of those chains with up to 600 repeats and 100,000 examples. Other levels and a `max_steps` that didn't fail changed no point or example, asking for more examples only added to them, and no two were the same.
- An insurer, two queues in a row, tosses with a deadline, and a climb by jumps of any size. The last three were right on average with a precision too.
- A million runs, five million repeats, a million levels, a state that's a Text, and one that links to 200,000 earlier steps. The summaries' text was rounded rightly for 200,000 random numbers.
- Calls from inside a parallel loop, by `stet run`, and from four Python threads at once. Each that I compared gave the usual answer.

### For the owner to decide
README.md or NOTES.md names each of these gaps, but each could hurt a user. The worst is first. The seed is 1 and the options are the defaults, unless given.

1. **With rare large costs, sizing chooses a reserve that's thousands of times riskier than the target.** For each of 12 months, an insurer takes in 2 and pays out `(1.0 - rng.float()).pow(-1.0 / 3.0)`. It's scored by its loss so far, and misses on step 13. With levels 1 to 3,000, `size_for(1e-9)` chooses 122, at 2.789e-10 ± 2.4e-10. A plain simulation passed 122 in 290 of 50 million runs, or 5.8e-6, and the right reserve is about 2,300. Of seeds 1 to 100, 96 chose a level, all from 94 to 729. With 100,000 runs, three seeds still chose 466 to 594. The point's text does say that 16 of its 20 repeats died out, but `size_for` accepts it. This is gap 1 above on an ordinary model, where a better score is no way out, since a curve's score has to be the thing that's sized.
2. **README.md's way to set a deadline leaves the last step out of a curve.** Toss a coin with a chance of 0.1, score the heads, and return `:missed` once 12 steps have run out. That last state is never scored, so the curve is for 11 tosses. `size_for(2e-6)` chooses 8, at 1.032e-6 ± 1.4e-7, though the chance of 8 heads within 12 tosses is 3.41e-6. An estimate whose status first tests for 8 heads does count the last toss, and gives 3.201e-6 ± 2.7e-7. It follows from the rules, but nothing says that a curve's model has to miss one step later.
3. **The standard error can be too low even with the best score.** From 0, each step climbs `-(1.0 - rng.float()).ln()` if `rng.chance(0.5)`, and else misses. It's scored by its height. With the event at 1,300 it gives 1.037e-283 ± 2.6e-284, which is nearly 6 standard errors below the exact 2.556e-283. With the event at 100, a precision of 0.04 was missed for 8 of 30 seeds, with 188 to 636 repeats, where README.md reports 1 call in 50 for a good score and a few hundred repeats.
4. **A buffer that fills as fast as it drains can get no curve.** A list of jobs that starts with one, gains one if `rng.chance(0.5)` and else loses one, and only stops when it's empty, fails with `TooManySteps` for the levels 10 and 100, whose odds are just 0.1 and 0.01. Its runs go on long after they've passed both.
5. **Raising `repeats` past 10,000 panics with a precision,** unless `max_repeats` is given too. The message is "The call doesn't meet the function's `require` clause", which names neither.
