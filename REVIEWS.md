# Reviews

## 2027-01-08, at 915b830
**I found no bug.** From a separate program that adds the package, I tried:
- The ticket's six cases, and README.md's three programs, which release and print the same on one core and on four.
- Precisions from 5e-324 to 1, a `max_repeats` from 2 to 2^56, and 290,000 examples. Each answer that I compared was exactly an ordinary estimate's.
- Models with exact answers: buffers, coin tosses down to 1e-301 and a Gaussian walk. Over 200 to 3,000 seeds each, the buffers and single tosses were right on average.
- Flat, tied and infinite scores, a start that has stopped, a run that never stops, a 160 KB state, a score that calls the package itself, and unsorted, repeated and infinite levels.

### For the owner to decide
README.md or NOTES.md names each of these gaps, or the ticket asks for it, but each could hurt a user. The worst is first. The options are the defaults unless given, and the buffer is README.md's first.

1. **An answer can meet its precision and be 30 times too low.** Let the buffer also overflow at once with a chance of 1e-8 a step, which makes its odds 3.1e-8. With seed 3 and a precision of 0.05, it gives 9.516e-10 ± 3.3e-11 from 20 repeats, and `meets_precision` is true. With that jump as the only event, levels 1 to 40 and seed 2, `size_for(1e-9)` chooses 30, though no level meets that target. A likely event can mislead too: one toss with a chance of 0.99998, seed 1 and a precision of 2e-6 needs 5,000 repeats, but gives 1 ± 0 from 20, and meets it.
2. **The call can fail with `NoEstimate` with nearly all its repeats unused** (NOTES.md's open question). One toss with a chance of 1e-4, seed 245 and a precision of 0.5 fails with "none of 28 repeats reached the event", and advises more runs or a better score. The 10,000 repeats that were allowed give 1.033e-4 ± 3.2e-6. That happened for 18 of 2,000 seeds, and for 14 of 1,000 with a chance of 1e-5 and a precision of 1. The ticket says that an event that no repeat reaches gets the most, so this is a bug unless a trial counts as such a repeat.
3. **The precision is often missed with repeats to spare.** The buffer missed 0.03 for 42 of 200 seeds, by up to 1.5 times, and never used more than 64 repeats. It can be far worse: a buffer of 17 with a jump of 1e-6 a step, seed 6 and a precision of 0.1 gives 2.333e-5 ± 1.5e-5 from 20 repeats. `meets_precision` is false, but asking again with a higher `max_repeats` doesn't help.
4. **An event that's never reached can take hours to report.** It gets 10,000 trials and then 10,000 repeats. README.md's second buffer has no event, and took 23 s on four cores to fail with `TooSmall` at a `max_repeats` of 8 (and `repeats: 4`). At that rate the default would take 8 hours, which I didn't wait for.
5. **A trial can fail a call whose answer is fine.** With seed 1 and `max_steps: 350`, `estimate` gives the buffer's usual answer from 20 repeats, but a precision of 0.5, which that answer meets, fails with `TooManySteps`.

### What's called proved
- README.md said it's proved that a precision's number of repeats "is chosen without playing any repeat that an answer could list", and "is the most if no trial reached the event". Those are claimed of helpers, and no claim says that the call uses their number. In a scratch copy I had it ignore the trials, look at the answer, and use the most repeats if the precision was missed. All 170 claims were still proved. The tests do catch looking at the answer, and the committed code doesn't do it, so only README.md needs correcting.
- `stet prove` calls the claim at odds.stet:83 "empty". It isn't: when I negated it, the prover gave a counterexample.
