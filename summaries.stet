// Turns independent repeats into one probability and its spread.
import math
import ./splitting { Repeat }

pub type Probability = F64 where 0.0 < it <= 1.0

pub data Summary {
  // The mean of the repeats. One that didn't reach the event counts as 0, since leaving it out
  // would make the mean too high.
  probability: Probability,
  // How much one repeat's estimate differs from the next: their sample standard deviation.
  spread: F64,
  // How far off the probability is likely to be: the spread over the root of the repeats' number.
  standard_error: F64,
  repeats: List<Repeat>,
}

// Every repeat died out. That says nothing about whether the event is possible.
pub data NoEstimate { repeats: List<Repeat> }

// Some repeats were too small, and the mean is so low that counting them as 0 could change it.
pub data TooSmall { repeats: List<Repeat> }

// From here up, the 2.2e-308 that such repeats can take off the mean is less than rounding.
const smallest_safe_mean = 1e-290

// Returns how many of the repeats ended with all of their runs dying out.
pub fn Summary.died_out(self) -> Size { @repeats.count(repeat => repeat is :died_out(_)) }

pub fn summarize(take repeats: List<Repeat>) -> Summary fails NoEstimate | TooSmall {
  require repeats.size >= 2
  require every repeat in repeats {
    if repeat is :reached(estimate) { estimate > 0.0 }
  }

  spec any_reached = any repeat in old repeats { repeat is :reached(_) }
  spec any_too_small = (old repeats).has(:too_small)

  claim (fails NoEstimate { .. }) == (not any_reached and not any_too_small)
  claim if fails TooSmall { .. } { any_too_small }
  claim if succeeds { any_reached }
  claim if succeeds and any_too_small { result.probability >= 1e-290 }
  claim if succeeds { identical(result.repeats, old repeats) }
  claim if fails NoEstimate { repeats: reported } { identical(reported, old repeats) }
  claim if fails TooSmall { repeats: reported } { identical(reported, old repeats) }

  has_too_small = repeats.has(:too_small)
  if not repeats.any(repeat => repeat is :reached(_)) {
    if has_too_small { fail TooSmall { repeats } }
    fail NoEstimate { repeats }
  }

  Average { mean, spread, standard_error } = average(repeats)
  if has_too_small and mean < smallest_safe_mean { fail TooSmall { repeats } }
  Summary { probability: Probability(mean), spread, standard_error, repeats }
}

pub data Average { mean: F64, spread: F64, standard_error: F64 }

// Averages the repeats' estimates. One that died out or was too small counts as 0.
pub fn average(repeats: [Repeat]) -> Average {
  require repeats.size >= 2, repeats.any(repeat => repeat is :reached(_))

  // The square of an estimate below 1e-162 is 0 in an F64, so they're scaled up first.
  var scaled = repeats.map(repeat => if repeat is :reached(estimate) { estimate } else { 0.0 })
  largest = scaled.max_by(estimate => estimate) else panic("there are repeats")
  for edit estimate in scaled { estimate /= largest }

  count = F64(repeats.size)
  mean = math.exact_sum(scaled) / count
  deviation = (math.sum_of(scaled, x => (x - mean) * (x - mean)) / (count - 1.0)).sqrt()
  Average {
    mean: mean * largest,
    spread: deviation * largest,
    standard_error: deviation / count.sqrt() * largest,
  }
}

Summary is Shown {
  fn text(self) -> Text {
    "{rounded(@probability, 4)} with a standard error of {rounded(@standard_error, 2)}, "
      + "from {@repeats.size} repeats{losses(@repeats)}"
  }
}

NoEstimate is Shown {
  fn text(self) -> Text {
    "none of {@repeats.size} repeats reached the event{losses(@repeats)}. That doesn't show that "
      + "it's impossible: try more runs, or a score that follows the way to the event more closely"
  }
}

TooSmall is Shown {
  fn text(self) -> Text {
    "no probability can be given from {@repeats.size} repeats{losses(@repeats)}. The event may be "
      + "too rare to express, or the score may keep rising without leading to it. That doesn't "
      + "show that it's impossible"
  }
}

pub fn losses(repeats: [Repeat]) -> Text {
  died_out = repeats.count(repeat => repeat is :died_out(_))
  too_small = repeats.count(repeat => repeat is :too_small)

  var text = ""
  if died_out > 0 { text += "; all runs died out in {died_out}" }
  if too_small > 0 { text += "; the estimate fell below 2.2e-308 in {too_small}" }
  text
}

// Rounds a number that isn't negative to a few significant digits.
fn rounded(number: F64, significant: Int) -> F64 {
  (digits, exponent) = number.decimal_digits() else return number
  extra = max("{digits}".size - significant, 0)
  unit = 10.pow(extra)
  F64.from_decimal((digits + unit / 2) / unit, exponent + extra)
}
