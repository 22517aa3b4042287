// A lemma for the proof that a repeat which is played again ends as it did.

part of repeats

// A repeat has one ending for a goal, so `were_played` leaves no room for other levels to matter.
proof fn endings_agree<State: Owned + Copy>(
  a: Repeat,
  b: Repeat,
  model: Model<State>,
  options: Options,
  goal: Goal,
  rng: random.Rng,
) {
  require ends_as(a, model, options, goal, rng)
  require ends_as(b, model, options, goal, rng)

  claim identical(a, b)

  if Population.new(model, options.runs, options.max_steps, rng) returns start {
    ending_is_unique(start, model, goal, a, b)
  }
}
