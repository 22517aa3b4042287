// The ranges that several modules' tests draw from.

pub type FewRuns = Int where 2 <= it <= 12
pub type ManyRepeats = Int where 2 <= it <= 400
pub type SomeExamples = Int where 0 <= it <= 300
pub type Small = Int where 0 <= it <= 3
