# Notes

## Rules that must always hold
1. The estimate, with or without a precision, and each point of a curve, is right on average, however few runs I use and however poor my score is.
2. All runs tied for the worst score are dropped together, no better run goes with them, and the estimate uses the true number dropped.
3. Every example path replays exactly from its recorded random numbers. An estimate's reaches the event, and a curve's passes its level at its last state and no earlier.
4. An example costs memory for its numbers, and no search holds a state for every step of a path.
5. A repeat whose runs all die out is reported, and counts as 0 in the mean and the spread, since leaving it out would make the estimate too high. If every repeat dies out, I'm told so, and I'm never given a probability of 0.
6. The spread comes from independent repeats, and the same seed gives me the same answer.
7. No path goes beyond `max_steps`, and the limit never changes an answer: I get what any higher limit would give, or `TooManySteps`.
8. I'm never given a probability that's too low, beyond rounding, because repeats fell below 2.2e-308.
9. A curve's probabilities never rise with the level.
10. A level's point is the same whichever other levels I ask for, so long as the call succeeds. A level that only the event passes gets exactly the estimate's summary.
11. Sizing gives me the lowest point whose probability plus two standard errors is at most my target. If that point's standard error is more than a quarter of its probability, it fails instead, and never moves on to a higher point. It never chooses a point without a probability, and I'm never told that such a level is safe or impossible.
12. With a precision, the summary and the examples are exactly those of an ordinary estimate with the same seed and options, and as many repeats as the summary lists. That number is never below the options' `repeats` or above the most that I allow. It never depends on how those repeats end, since that would break rule 1.
13. I'm told that the precision was met exactly when the standard error is at most the precision times the probability. Missing it isn't a failure.
14. A deadline written as README.md advises counts its last step, and no later one.

## Other rules
- The event beats every score, even an infinite one, and a miss adds nothing to its run's score.
- Scores are tied only if they're exactly equal, and 0 equals -0.
- A run that's still going after its last allowed step fails with `TooManySteps`, even if that state would score NaN.
- The starting state is tested like any other. If it's at the event, the probability is 1, and if it has missed, every repeat dies out with no score.
- Two examples may pass through the same states, though their random numbers differ.
- Only the low 64 bits of a seed count.
- A level of -0 is given as 0, so that its point doesn't depend on whether 0 was asked for too.
- A repeat whose estimate falls below 2.2e-308 in the round that would take all its runs past a level is too small for that level.
- A curve's examples are those that asking for their level alone would give. It names that level even if no examples were asked for.
