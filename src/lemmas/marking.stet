part of marking

pub proof fn markings_agree(a: Marking, b: Marking) {
  require a.remaining == b.remaining, a.scales == b.scales
  claim a.ends == b.ends and a.denominator == b.denominator and a.blended == b.blended

  prove a.ends == b.ends
  prove a.denominator == b.denominator
}

proof fn fewer_marks_keep_denominator(n: Int, ends: (Ends?, Ends?), all: [Entry], fewer: [Entry]) {
  require is_least_common_denominator(n, ends, all), every entry in fewer { all.has(entry) }
  claim is_common_denominator(n, ends, fewer)
}
