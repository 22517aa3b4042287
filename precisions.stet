// How many repeats a precision needs.
//
// The number comes from trials, which are repeats that the answer leaves out. Adding to the answer
// until it looked precise would be quicker, but wrong on average: whether it stopped would depend
// on whether its repeats had come out high or low.
import ./courses { can_outlast, can_score_nan }
import ./models { Model }
import ./options { Options }
import ./repeats { Selection, play_repeats }
import ./runs { ScoreIsNan, TooManySteps }
import ./splitting { Repeat }
import ./summaries

// The standard error that's wanted, as a share of the probability.
pub type Precision = F64 where 0.0 < it <= 1.0

// With only as many repeats as the trials suggest, half of all answers would miss the precision.
const margin = 1.3

// A loose precision could do with so few repeats that often none would reach the event.
const chance_of_no_estimate = 0.001

// Fewer trials say too little about the spread.
const fewest_trials = 8

// With few runs or a likely event, a handful of trials can all end alike by chance.
const fewest_identical_trials = 32

// The trials' streams of the seed start here. No list is longer, so no answer's repeats get to
// them.
const first_trial = 1 << 48

// Plays trials, and returns how many repeats the answer should have. A trial's failure is passed
// on, since `max_steps` could change the answer if it were ignored.
pub fn choose_repeats<State: Owned + Copy>(
  model: Model<State>,
  seed: i128,
  precision: Precision,
  options: Options,
  most: Size,
) -> Size {
  claim if succeeds and options.repeats <= most { options.repeats <= result <= most }
  claim if fails ScoreIsNan {} { can_score_nan(model) }
  claim if fails TooManySteps { limit } { limit == options.max_steps and can_outlast(model, limit) }

  // It never looks at a repeat that an answer could list.
  claim before play_repeats(_, _, _, selection, _) {
    every at in 0..selection.size() { selection.index(at) >= Size.max_items() }
  }

  var trials = List<Repeat>()
  loop {
    match decide(trials, precision, options.repeats, most) {
      :stop(repeats) => return repeats
      :play(more) => {
        next = Selection.listed(List.filled_by(more, at => Size(first_trial + trials.size + at)))
        outcomes = play_repeats(model, seed, Options { ..options, examples: 0 }, next, [:event])
        trials += outcomes.map(outcome => outcome.ending)
      }
    }
  }
}

type Decision =
  // Play this many more trials, and decide again.
  | play(Size)
  // Play no more, and give the answer this many repeats.
  | stop(Size)

// Decides whether to go on with the trials, by how those so far have ended.
fn decide(trials: [Repeat], precision: Precision, fewest: Size, most: Size) -> Decision {
  require 2 <= fewest <= most, trials.size <= most

  claim if result is :play(more) { more > 0 and fewest <= trials.size + more <= most }
  claim if result is :stop(repeats) { fewest <= repeats <= most }
  claim if result is :stop(repeats) and fewest < most { repeats <= trials.size }
  claim if result is :stop(repeats) and not trials.any(trial => trial is :reached(_)) {
    spec is_too_small = trials.first_items(opening_size(trials, fewest, most)).has(:too_small)
    repeats == if is_too_small { fewest } else { most }
  }

  // There's nothing for trials to choose.
  if fewest == most { return :stop(most) }

  done = trials.size
  opening = opening_size(trials, fewest, most)
  if done < opening { return :play(opening - done) }
  if should_give_up(trials[..opening]) { return :stop(fewest) }

  // Fewer trials than the answer has repeats would often miss the rare, high ones that make most of
  // the spread.
  needed = repeats_needed(trials, precision, fewest, most)
  if needed <= done { return :stop(needed) }

  // One unusual trial can ask for far too many, so they double at most. They also go a little past
  // what's needed, so as not to creep up on it a few at a time.
  :play(min(min(done, needed - done + done / 4), most - done))
}

// Returns the number of opening trials, which are the least that are played if any are. It can rise
// once the first of them have ended.
fn opening_size(trials: [Repeat], fewest: Size, most: Size) -> Size {
  first = max(fewest, min(fewest_trials, most))
  are_alike = trials.size >= first and trials[..first].all(trial => trial == trials[0])
  if are_alike { max(first, min(fewest_identical_trials, most)) } else { first }
}

// Whether the opening trials suggest that the model has no event. A repeat that's too small plays
// the most rounds, so going on to the most repeats could take hours to say so.
fn should_give_up(opening: [Repeat]) -> Bool {
  opening.has(:too_small) and not opening.any(trial => trial is :reached(_))
}

// Returns how many repeats the precision needs, going by how the trials ended.
fn repeats_needed(trials: [Repeat], precision: Precision, fewest: Size, most: Size) -> Size {
  require trials.size >= 2, fewest <= most

  claim fewest <= result <= most
  claim if not trials.any(trial => trial is :reached(_)) { result == most }

  reached = trials.count(trial => trial is :reached(_))
  if reached == 0 { return most }

  // A trial that was too small just counts as 0, since only the answer's repeats can fail that way.
  average = summaries.average(trials)
  for_precision = margin * (average.spread / average.mean / precision).powi(2)

  lost = F64(trials.size - reached) / F64(trials.size)
  for_an_estimate = if lost > 0.0 { chance_of_no_estimate.ln() / lost.ln() } else { 0.0 }
  max(for_precision, for_an_estimate).ceil().to_int_clamped(fewest, most)
}
