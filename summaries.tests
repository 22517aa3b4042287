fn is_close(a: F64, b: F64) -> Bool { (a - b).abs() <= 1e-12 * b }

test "the mean and the spread are right at any scale" {
  unit = each(0.125, 1e-9, 1e-200, 1e-307)
  summary = summarize([:reached(unit), :reached(3.0 * unit), :reached(8.0 * unit)])
  expect is_close(summary.probability, 4.0 * unit)
  expect is_close(summary.spread, 13.0.sqrt() * unit)
  expect is_close(summary.standard_error, (13.0 / 3.0).sqrt() * unit)
}

test "every one of many repeats counts in the mean, the spread and the standard error" {
  // The numbers from 1 to n have a mean of (n + 1) / 2, and a sample variance of n (n + 1) / 12.
  size = each(2, 100_001)
  n = F64(size)
  summary = summarize(List.filled_by(size, at => Repeat.reached(F64(at + 1) * 1e-9)))
  expect is_close(summary.probability, (n + 1.0) / 2.0 * 1e-9)
  expect is_close(summary.spread, (n * (n + 1.0) / 12.0).sqrt() * 1e-9)
  expect is_close(summary.standard_error, ((n + 1.0) / 12.0).sqrt() * 1e-9)
}

test "repeats that agree have no spread" {
  summary = summarize([:reached(0.1), :reached(0.1), :reached(0.1)])
  expect summary.probability == 0.1 and summary.spread == 0.0
  expect "{summary}" == "0.1 with a standard error of 0, from 3 repeats"
}

test "a repeat that died out counts as 0, and is reported" {
  summary = summarize([:died_out(3.0), :reached(4e-9), :too_small, :died_out(none)])
  expect is_close(summary.probability, 1e-9) and is_close(summary.spread, 2e-9)
  expect summary.died_out() == 2
  expect "{summary}"
    == "1e-9 with a standard error of 1e-9, from 4 repeats; all runs died out in 2; "
      + "the estimate fell below 2.2e-308 in 1"
}

test "the text mentions every repeat that was lost, even one among many" {
  died_out = each(0..3)
  too_small = each(0..3)
  lost = List.filled(died_out, Repeat.died_out(1.0)) + List.filled(too_small, Repeat.too_small)
  summary = summarize(List.filled(each(2, 1_000), Repeat.reached(0.5)) + lost)

  var notes = List<Text>()
  if died_out > 0 { notes.push("; all runs died out in {died_out}") }
  if too_small > 0 {
    notes.push("; the estimate fell below 2.2e-308 in {too_small}")
  }

  expect "{summary}".ends_with(" repeats{notes.join("")}") and summary.died_out() == died_out
}

test "the smallest estimate among many that died out still isn't 0" {
  repeats = List.filled(9_999, Repeat.died_out(1.0)) + [:reached(F64.smallest_normal())]
  expect summarize(repeats).probability > 0.0
}

type Halvings = Int where 940 <= it <= 1_030

test "a probability is never too low because repeats were too small" (
  first: Halvings,
  others: List<Halvings>,
) {
  // Each repeat's true estimate is 1 halved so many times. The last is just too small.
  halvings = [first] + others + [1_023]
  repeats = halvings.map(times => {
    if times <= 1_022 { Repeat.reached(0.5.powi(times)) } else { :too_small }
  })

  // These are 2 to the 900th times as large, so that none is lost.
  true_mean = math.sum_of(halvings, times => 0.5.powi(times - 900)) / F64(halvings.size)
  summary = summarize(repeats) catch TooSmall(_) {
    expect true_mean * 0.5.powi(900) < 1e-290
    return
  }

  expect (summary.probability * 2.0.powi(900) - true_mean).abs() <= 1e-14 * true_mean

  // Putting back the most that could have been lost changes no digit.
  expect summary.probability + 2.2250738585072014e-308 == summary.probability
}

test "with a repeat that's too small, a mean is given from exactly 1e-290 up" {
  just_below = F64.from_bits((2e-290).bits() - 1)
  expect summarize([:reached(2e-290), :too_small]).probability == 1e-290
  expect summarize([:reached(just_below), :too_small]) fails TooSmall { .. }

  // It's the mean of all the repeats that counts, and only if one was too small.
  expect summarize([:reached(2e-290), :too_small, :died_out(1.0)]) fails TooSmall { .. }
  expect summarize([:reached(2e-300), :died_out(1.0)]).probability == 1e-300
}

test "a mean of 0 is too small if any repeat was, and more runs aren't suggested" {
  repeats: List<Repeat> = [:died_out(3.0), :too_small, :died_out(4.0)]
  expect summarize(repeats) fails TooSmall(e) and e.repeats == repeats
  expect "{TooSmall { repeats }}"
    == "no probability can be given from 3 repeats; all runs died out in 2; the estimate fell "
      + "below 2.2e-308 in 1. The event may be too rare to express, or the score may keep rising "
      + "without leading to it. That doesn't show that it's impossible"

  expect not "{TooSmall { repeats: [:too_small, :too_small] }}".contains("died")
}

test "if no repeat reaches the event, there's no probability" {
  repeats: List<Repeat> = [:died_out(3.0), :died_out(4.0)]
  expect summarize(repeats) fails NoEstimate { .. }
  expect "{NoEstimate { repeats }}"
    == "none of 2 repeats reached the event; all runs died out in 2. That doesn't show that it's "
      + "impossible: try more runs, or a score that follows the way to the event more closely"
}

test "numbers are shown to a few significant digits" {
  expect rounded(1.23456e-9, 4) == 1.235e-9 and rounded(9.96e-20, 2) == 1e-19
  expect rounded(0.5, 4) == 0.5 and rounded(0.0, 2) == 0.0
}
