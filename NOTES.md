# Notes

## Open questions
None.

## Rules that must always hold
1. The estimate, with or without a precision, and each point of a curve, is right on average, however few runs I use and however poor my score is.
2. All runs tied for the worst score are dropped together, and no better run goes with them.
3. The estimate uses the true number of runs dropped.
4. Every example path replays exactly from its recorded random numbers. An estimate's reaches the event, and a curve's passes its level at its last state and no earlier. It costs memory for those numbers, and no search holds a state for every step of a path.
5. If all runs die out, I'm told so, and I'm never given a probability of 0.
6. The spread comes from independent repeats, and the same seed gives me the same answer.
7. No path goes beyond `max_steps`, and the limit never changes an answer: I get what any higher limit would give, or `TooManySteps`.
8. I'm never given a probability that's too low, beyond rounding, because repeats fell below 2.2e-308.
9. A repeat that dies out is reported, and counts as 0 in the mean and the spread. Leaving it out would make the estimate too high.
10. A curve's probabilities never rise with the level.
11. A level's point is the same whichever other levels I ask for, so long as the call succeeds. A level that only the event passes gets exactly the estimate's summary.
12. Sizing gives me the lowest point whose probability plus two standard errors is at most my target. If that point's standard error is more than a quarter of its probability, it fails instead, and never moves on to a higher point. It never chooses a point without a probability, and I'm never told that such a level is safe or impossible.
13. With a precision, the summary and the examples are exactly those of an ordinary estimate with the same seed and options, and as many repeats as the summary lists.
14. That number is never below the options' `repeats` or above the most that I allow. It never depends on how those repeats end, since that would break rule 1.
15. I'm told that the precision was met exactly when the standard error is at most the precision times the probability. Missing it isn't a failure.
16. A deadline written as README.md advises counts its last step, and no later one.

## Other rules
- A run's score is the highest on its whole path, and not that of its last state.
- A state that has stopped is never scored. The event beats every score, even an infinite one, and a miss adds nothing to its run's score.
- A run that's still going after its last allowed step fails with `TooManySteps`, even if that state would score NaN.
- The starting state is tested like any other. If it's at the event, the probability is 1, and if it has missed, every repeat dies out with no score.
- Scores are tied only if they're exactly equal, and 0 equals -0.
- No two examples have the same random numbers, so there can be fewer than were asked for. Two may still pass through the same states.
- Asking for more repeats leaves the earlier ones as they were, and the number of examples doesn't affect the estimate.
- Only the low 64 bits of a seed count.
- A level of -0 is given as 0, so that its point doesn't depend on whether 0 was asked for too.
- A repeat whose estimate falls below 2.2e-308 in the round that would take all its runs past a level is too small for that level.
- A curve's examples are those that asking for their level alone would give. It names that level even if no examples were asked for.
- Only the opening trials can cut a precision's trials short. If they all died out, a later trial that's too small doesn't.
- If the fewest and the most repeats are equal, no trial repeats are played.
