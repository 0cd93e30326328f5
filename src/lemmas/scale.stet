part of scale

// The marks can be written over just the multiples of the number of steps.
pub proof fn steps_give_denominators(step: Int, ends: Ends?, scores: [Int]) {
  require is_longest_step(step, ends, scores)
  claim span(ends) / step > 0
  claim every n: Int {
    is_denominator(n, ends, scores) == (span(ends) / step <= n and divides(span(ends) / step, n))
  } by {
    steps_give_denominator(step, ends, scores, n)
  }
}

proof fn steps_give_denominator(step: Int, ends: Ends?, scores: [Int], n: Int) {
  require is_longest_step(step, ends, scores), n <= Int.max_value()

  spec count = span(ends) / step
  claim is_denominator(n, ends, scores) == (count <= n and divides(count, n))

  prove count > 0 and span(ends) == step * count
}

// Counting in steps, and then over a multiple of their number, leaves a mark as it is.
proof fn steps_keep_mark(ends: Ends, score: Int, gained: Int, step: Int, denominator: Int) {
  require is_mark(gained, span(ends), ends, score), denominator > 0
  require divides(step, gained), divides(step, span(ends)), divides(span(ends) / step, denominator)
  claim is_mark(gained / step * (denominator / (span(ends) / step)), denominator, ends, score)

  // The fraction is reduced by one factor.
  count = span(ends) / step
  mark_is_in_proportion(ends, score, gained / step, count, step)

  // It's then expanded by another.
  mark_is_in_proportion(ends, score, gained / step, count, denominator / count)
}

proof fn mark_is_in_proportion(
  ends: Ends,
  score: Int,
  numerator: Int,
  denominator: Int,
  factor: Int,
) {
  require factor > 0
  claim is_mark(numerator * factor, denominator * factor, ends, score)
    == is_mark(numerator, denominator, ends, score)
}
