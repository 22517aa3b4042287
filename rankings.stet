// Ranks runs by how far they got, drops the worst, and accounts for what was dropped. It knows
// nothing of the user's types, so its proofs cover every model.

pub type Score = F64 where not it.is_nan()

// How far a state or a run has got, from worst to best. The event beats every score, so a score
// can't stand in for it, and a run that has reached it is never dropped for one that hasn't.
pub type Progress = missed | scored(Score) | reached

pub table Progress.is_behind(self, other: Progress) -> Bool {
  :reached   | _          => false
  _          | :missed    => false
  :scored(a) | :scored(b) => a < b
  _          | _          => true
}

// The claims below lean on that order, so this says that it's the one that a user expects.
pub proof fn higher_scores_are_better(a: Score, b: Score) {
  claim Progress.scored(a).is_behind(:scored(b)) == (a < b)
  claim Progress.scored(a).is_behind(:reached) and not Progress.reached.is_behind(:scored(a))
  claim Progress.missed.is_behind(:scored(a)) and not Progress.scored(a).is_behind(:missed)
}

// A run's position in its population, and the best progress on its whole path.
pub data Entry { run: Size, best: Progress }

pub type Ranking {
  heap: Heap<Entry> = Heap(),
  // The product of the shares of the runs that survived each round.
  pub readonly weight: F64 where 0.0 <= it <= 1.0 = 1.0,
}
  claim is_heap(@heap.items(), is_worse)

pub fn Ranking.new() -> Ranking {
  claim result.entries().is_empty() and result.weight == 1.0

  Ranking {}
}

// The runs that haven't been dropped, in no particular order.
pub fn Ranking.entries(self) -> [Entry] {
  claim identical(result, @heap.items())

  @heap.unordered()
}

pub fn Ranking.add(edit self, entry: Entry) {
  claim is_permutation(@entries(), (old self).entries() + [entry])
  claim identical(@weight, old @weight)

  @heap.push(entry, is_worse)
}

// Returns the progress of the run that got least far.
pub fn Ranking.worst(self) -> Progress {
  require not @entries().is_empty()

  claim any entry in @entries() { identical(entry.best, result) }
  claim every entry in @entries() { not entry.best.is_behind(result) }

  @entries()[0].best
}

// Drops every run that's tied for the worst progress, and returns them.
pub fn Ranking.drop_worst(edit self) -> List<Entry> {
  require not @entries().is_empty()

  spec before = (old self).entries()
  spec worst = (old self).worst()

  claim is_permutation(@entries() + result, before)
  claim every entry in result { entry.best == worst }
  claim every entry in @entries() { worst.is_behind(entry.best) }
  claim result.size == before.count(entry => entry.best == worst)
  claim identical(@weight, old @weight * (F64(before.size - result.size) / F64(before.size)))
  claim @weight <= old @weight

  threshold = @worst()
  total = @heap.size
  var dropped = List<Entry>()
  while @heap.peek() is some(next) and next.best == threshold {
    invariant is_heap(@heap.items(), is_worse)
    invariant is_permutation(@heap.items() + dropped, before)
    invariant every entry in @heap.items() { not entry.best.is_behind(threshold) }

    dropped.push(next)
    @heap.pop(is_worse)
  }

  proof heap_root_is_minimum(@heap.items(), is_worse)
  prove every entry in @heap.items() { threshold.is_behind(entry.best) }
  prove @heap.items().count(entry => entry.best == threshold) == 0
  prove dropped.count(entry => entry.best == threshold) == dropped.size
  proof shares_never_add(@weight, total - dropped.size, total)
  @weight *= F64(total - dropped.size) / F64(total)
  dropped
}

proof fn shares_never_add(weight: F64, part: Size, whole: Size) {
  require 0.0 <= weight <= 1.0, part <= whole, whole > 0

  claim weight * (F64(part) / F64(whole)) <= weight

  prove 0.0 <= F64(part) / F64(whole) <= 1.0
}

fn is_worse(a: Entry, b: Entry) -> Bool { a.best.is_behind(b.best) }
