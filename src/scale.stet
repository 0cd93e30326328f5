// Puts one score on a scale from worst to best.
import ./entry { distance }

// A stated scale has the ends that it's given, and rules out any score that's worse than its worst.
// A fitted scale takes its ends from the items that remain.
pub type Scale = stated(worst: Int, best: Int) | fitted(Direction)

pub type Direction = higher_is_better | lower_is_better

// Best may be the lower, as for a price.
pub data Ends { worst: Int, best: Int }

Ends is Shown {
  fn text(self) -> Text { "{@worst} to {@best}" }
}

// How far a score is from worst to best, as a fraction from 0 to 1 in lowest terms.
pub data Mark { numerator: Int, denominator: Int }

Mark is Shown {
  fn text(self) -> Text {
    if @denominator == 1 { "{@numerator}" } else { "{@numerator}/{@denominator}" }
  }
}

pub fn rules_out(scale: Scale, score: Int) -> Bool {
  :stated(worst, best) = scale else return false
  if worst < best { score < worst } else { score > worst }
}

// The scores are those of the items that aren't ruled out.
pub fn find_ends(scale: Scale, scores: [Int]) -> Ends? {
  match scale {
    :stated(worst, best) => Ends { worst, best }
    :fitted(:higher_is_better) => Ends { worst: try scores.min(), best: try scores.max() }
    :fitted(:lower_is_better) => Ends { worst: try scores.max(), best: try scores.min() }
  }
}

// The distance between the ends, or 1 if they're equal or absent.
pub fn length(ends: Ends?) -> u64 {
  if ends is some(Ends { worst, best }) and worst != best { distance(worst, best) } else { 1 }
}

// A score's mark, times the scale's length. The score is no worse than the worst end.
pub fn progress(ends: Ends, score: Int) -> u64 {
  if ends.worst == ends.best { 1 } else { min(distance(ends.worst, score), length(ends)) }
}

pub fn in_lowest_terms(numerator: Int, denominator: Int) -> Mark {
  require numerator >= 0, denominator > 0

  divisor = numerator.gcd(denominator)
  Mark { numerator: numerator / divisor, denominator: denominator / divisor }
}
