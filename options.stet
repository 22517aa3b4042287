// How large a search is, and how much it returns.

pub data Options {
  // The runs in each repeat. With more, each repeat is closer and less likely to die out.
  runs: Size where it >= 2 = 1_000,
  // It takes two repeats to have a spread.
  repeats: Size where it >= 2 = 20,
  // The most example paths to return.
  examples: Size = 3,
  // The most steps on a run's whole path, including those that it shares with its ancestors.
  max_steps: Size where it >= 1 = 10_000_000,
}
