// Shows how a ranking changes as weight shifts from one score to another.

pub module

import ./src/weight

pub type Weight = weight.Weight
pub type InvalidWeight = weight.InvalidWeight
