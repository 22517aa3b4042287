import ./ranges { Small }

fn ranked(bests: [Progress]) -> Ranking {
  var ranking = Ranking.new()
  for run, best in bests { ranking.add(Entry { run, best }) }
  ranking
}

fn runs_of(entries: [Entry]) -> List<Int> { entries.map(entry => Int(entry.run)).sorted() }

test "a miss is behind every score, and every score is behind the event" {
  in_order: List<Progress> = [
    :missed,
    :scored(-F64.infinity()),
    :scored(-1.5),
    :scored(0.0),
    :scored(F64.infinity()),
    :reached,
  ]

  for i, a in in_order {
    for j, b in in_order { expect a.is_behind(b) == (i < j) }
  }
}

test "runs that are tied for the worst score go together, and each counts" {
  var ranking = ranked([:scored(2.0), :scored(1.0), :reached, :scored(1.0)])
  expect runs_of(ranking.drop_worst()) == [1, 3]
  expect runs_of(ranking.entries()) == [0, 2] and ranking.weight == 0.5
}

test "zero and negative zero are a tie, but neighboring floats aren't" {
  var ranking = ranked([:scored(0.0), :scored(-0.0), :scored(5e-324), :scored(1.0)])
  expect runs_of(ranking.drop_worst()) == [0, 1]
}

test "when every run is tied, none is left" {
  var ranking = ranked([:scored(3.0), :scored(3.0), :scored(3.0)])
  expect ranking.drop_worst().size == 3 and ranking.entries().is_empty()
}

// There are few scores, so that ties are common.
type Action = add(Small) | drop

test "a ranking agrees with a plain list" (actions: List<Action>) {
  var ranking = Ranking.new(), plain = List<(Int, Int)>(), weight = 1.0
  for run, action in actions {
    match action {
      :add(score) => {
        ranking.add(Entry { run, best: :scored(F64(score)) })
        plain.push((run, score))
      }
      :drop => if plain.map(pair => pair.1).min() is some(lowest) {
        tied = plain.filter(pair => pair.1 == lowest).map(pair => pair.0)
        expect runs_of(ranking.drop_worst()) == tied
        weight *= 1.0 - F64(tied.size) / F64(plain.size)
        plain.retain(pair => pair.1 != lowest)
      }
    }

    expect runs_of(ranking.entries()) == plain.map(pair => pair.0)
    expect (ranking.weight - weight).abs() <= 1e-12 * weight
  }
}
