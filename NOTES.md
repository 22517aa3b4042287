# Notes

## Rules that must always hold
1. The estimate is right on average, however few runs I use and however poor my score is.
2. All runs tied for the worst score are dropped together, and no better run goes with them.
3. The estimate uses the true number of runs dropped.
4. Every example path reaches the event, and replays exactly from its recorded random numbers. It costs memory for those numbers, and `estimate` never holds a state for every step of a path.
5. If all runs die out, I'm told so, and I'm never given a probability of 0.
6. The spread comes from independent repeats, and the same seed gives me the same answer.
7. No path goes beyond `max_steps`, and the limit never changes an answer: I get what any higher limit would give, or `TooManySteps`.
8. I'm never given a probability that's too low, beyond rounding, because repeats fell below 2.2e-308.
9. A repeat that dies out is reported, and counts as 0 in the mean and the spread. Leaving it out would make the estimate too high.

## Other rules
- A run's score is the highest on its whole path, and not that of its last state.
- A state that has stopped is never scored. The event beats every score, even an infinite one, and a miss adds nothing to its run's score.
- A run that's still going after its last allowed step fails with `TooManySteps`, even if that state would score NaN.
- The starting state is tested like any other. If it's at the event, the probability is 1, and if it has missed, every repeat dies out with no score.
- Scores are tied only if they're exactly equal, and 0 equals -0.
- No two examples have the same random numbers, so there can be fewer than were asked for. Two may still pass through the same states.
- Asking for more repeats leaves the earlier ones as they were, and the number of examples doesn't affect the estimate.
- Only the low 64 bits of a seed count.
