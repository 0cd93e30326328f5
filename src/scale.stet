// Puts one score on a scale from worst to best.
import ./divisors { divides, gcd }
import ./entry { distance }

part lemmas/scale

// A stated scale has the ends that it's given, and rules out any score that's worse than its worst.
// A fitted scale takes its ends from the items that remain.
pub type Scale = stated(worst: Int, best: Int) | fitted(Direction)

pub type Direction = higher_is_better | lower_is_better

// Best may be the lower, as for a price.
pub data Ends { worst: Int, best: Int }

Ends is Shown {
  fn text(self) -> Text { "{@worst} to {@best}" }
}

// How far a score is from worst to best, as a fraction from 0 to 1 in lowest terms.
pub data Mark { numerator: Int, denominator: Int }

Mark is Shown {
  fn text(self) -> Text {
    if @denominator == 1 { "{@numerator}" } else { "{@numerator}/{@denominator}" }
  }
}

pub type Score = first | second

pub data EqualEnds { score: Score, number: Int }

EqualEnds is Shown {
  fn text(self) -> Text {
    "the {@score.name} score's scale has {@number} as both its worst and its best"
  }
}

pub fn check_ends(scale: Scale, score: Score) fails EqualEnds {
  if scale is :stated(worst, best) and worst == best { fail EqualEnds { score, number: worst } }
}

pub fn rules_out(scale: Scale, score: Int) -> Bool {
  claim has_equal_ends(scale) or result == misses(scale, score)

  :stated(worst, best) = scale else return false
  if worst < best { score < worst } else { score > worst }
}

// The scores are those of the items that aren't ruled out.
pub fn find_ends(scale: Scale, scores: [Int]) -> Ends? {
  claim are_ends(result, scale, scores)

  match scale {
    :stated(worst, best) => Ends { worst, best }
    :fitted(:higher_is_better) => Ends { worst: try scores.min(), best: try scores.max() }
    :fitted(:lower_is_better) => Ends { worst: try scores.max(), best: try scores.min() }
  }
}

// The distance between the ends, or 1 if they're equal.
pub fn length(ends: Ends) -> u64 {
  claim result == span(ends)

  if ends.worst == ends.best { 1 } else { distance(ends.worst, ends.best) }
}

// A score's mark, times the scale's length. The score is no worse than the worst end.
fn progress(ends: Ends, score: Int) -> u64 {
  claim result <= span(ends)
  claim if reaches_worst(ends, score) {
    result == gain(ends, score) and is_mark(result, span(ends), ends, score)
  }

  if ends.worst == ends.best { 1 } else { min(distance(ends.worst, score), length(ends)) }
}

// The longest step that goes from worst to best and lands on every score between them. The number
// of such steps is the marks' least common denominator, whatever unit the scores are in.
pub fn longest_step(ends: Ends, scores: [Int]) -> u64 {
  proved require every score in scores { reaches_worst(ends, score) }
  claim result > 0 and is_longest_step(result, ends, scores)

  var step = length(ends)
  for score in scores { step = gcd(progress(ends, score), step) }
  step
}

// A score's mark, times a multiple of the number of steps in its scale.
pub fn mark_numerator(ends: Ends, step: u64, score: Int, denominator: Int) -> Int {
  proved require reaches_worst(ends, score) and denominator > 0
  proved require step > 0 and divides(step, span(ends)) and divides(step, gain(ends, score))
  proved require divides(span(ends) / step, denominator)
  claim 0 <= result <= denominator and is_mark(result, denominator, ends, score)

  proof steps_keep_mark(ends, score, gain(ends, score), step, denominator)
  Int(progress(ends, score) / step) * (denominator / Int(length(ends) / step))
}

pub fn in_lowest_terms(numerator: Int, denominator: Int) -> Mark {
  require numerator >= 0, denominator > 0
  claim is_fraction(result, numerator, denominator)

  divisor = numerator.gcd(denominator)
  Mark { numerator: numerator / divisor, denominator: denominator / divisor }
}

pub spec fn has_equal_ends(scale: Scale) -> Bool { scale is :stated(worst, best) and worst == best }

// It names the first scale that has equal ends.
pub spec fn EqualEnds.is_right_for(self, first: Scale, second: Scale) -> Bool {
  match @score {
    :first => first == :stated(@number, @number)
    :second => second == :stated(@number, @number) and not has_equal_ends(first)
  }
}

// The score is worse than a stated worst.
pub spec fn misses(scale: Scale, score: Int) -> Bool {
  scale is :stated(worst, best) and (score < worst < best or best < worst < score)
}

pub spec fn reaches_worst(ends: Ends, score: Int) -> Bool {
  not misses(:stated(ends.worst, ends.best), score)
}

// A stated scale's ends are as given. A fitted one's are two of the scores, with the rest between.
pub spec fn are_ends(ends: Ends?, scale: Scale, scores: [Int]) -> Bool {
  Ends { worst, best } = ends else return scale is :fitted(_) and scores.size == 0
  :fitted(direction) = scale else return scale == :stated(worst, best)
  scores.has(worst) and scores.has(best) and every score in scores {
    if direction is :higher_is_better { worst <= score <= best } else { best <= score <= worst }
  }
}

// A scale's length, in arithmetic that has no limit.
pub spec fn span(ends: Ends?) -> Int {
  Ends { worst, best } = ends else return 1
  max(max(best - worst, worst - best), 1)
}

// A mark, times the length of its scale.
pub spec fn gain(ends: Ends?, score: Int) -> Int {
  Ends { worst, best } = ends else return 1
  if worst < best {
    min(score, best) - worst
  } else if best < worst {
    worst - max(score, best)
  } else {
    1
  }
}

// Every score's mark can be written over n. That is, n is a multiple of all their denominators, in
// lowest terms.
pub spec fn is_denominator(n: Int, ends: Ends?, scores: [Int]) -> Bool {
  n > 0 and every score in scores { divides(span(ends), gain(ends, score) * n) }
}

// The steps land on best and on every score, and their number divides any common denominator.
pub spec fn is_longest_step(step: Int, ends: Ends?, scores: [Int]) -> Bool {
  divides(step, span(ends))
    and (every score in scores { divides(step, gain(ends, score)) })
    and every n: Int {
      if is_denominator(n, ends, scores) { divides(span(ends), step * n) }
    }
}

// The fraction is exactly (score - worst) / (best - worst), or 1 if the score is beyond best or the
// ends are equal.
pub spec fn is_mark(numerator: Int, denominator: Int, ends: Ends?, score: Int) -> Bool {
  Ends { worst, best } = ends else return false
  denominator > 0
    and if worst == best or worst < best < score or score < best < worst {
      numerator == denominator
    } else {
      numerator * (best - worst) == (score - worst) * denominator
    }
}

pub spec fn is_fraction(mark: Mark, numerator: Int, denominator: Int) -> Bool {
  opaque
  mark.denominator > 0 and mark.numerator * denominator == numerator * mark.denominator
}
