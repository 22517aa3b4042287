// Estimates very small probabilities, by cloning the random runs that get closest to an event and
// discarding the rest.

pub module

import ./models

pub type Model<State: Owned + Copy> = models.Model<State>
pub type Status = models.Status
pub type StoppedEarly = models.StoppedEarly
