// Estimates very small probabilities, by cloning the random runs that get closest to an event and
// discarding the rest.

pub module

import parallel
import random
import ./models
import ./runs
import ./splitting { Population }
import ./summaries

pub type Probability = summaries.Probability

pub type Model<State: Owned + Copy> = models.Model<State>
pub type Status = models.Status
pub type Repeat = splitting.Repeat
pub type Summary = summaries.Summary

pub type NoEstimate = summaries.NoEstimate
pub type ScoreIsNan = runs.ScoreIsNan
pub type StoppedEarly = models.StoppedEarly

pub data Options {
  // The runs in each repeat. With more, each repeat is closer and less likely to die out.
  runs: Size where it >= 2 = 1_000,
  // It takes two repeats to have a spread.
  repeats: Size where it >= 2 = 20,
}

// Estimates the probability that a run of the model stops at the event. The repeats share the
// machine's cores, and the answer depends only on the arguments.
pub fn estimate<State: Owned + Copy>(
  model: Model<State>,
  seed: i128,
  options: Options = Options {},
) -> Summary fails NoEstimate | ScoreIsNan {
  claim if succeeds { result.repeats.size == options.repeats }

  repeats = parallel.filled_by(options.repeats, index => {
    var population = Population.new(model, options.runs, random.stream(seed, index))
    population.play(model)
  })

  summaries.summarize(repeats)
}
