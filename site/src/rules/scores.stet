// How strongly something goes with failure. It's the gap between the failure rates with it and
// without it, discounted if either side is small.
import ./counts { Counts }

// Gaps and scores are in hundredths of a percentage point, so that they're whole numbers.
pub const point = 100
pub const whole = 100 * point

// A group of this many tested packages keeps half of its gap.
pub const half_trust_size = 30

// A rate is only as sure as the number of packages behind it, and the gap needs both rates.
pub fn evidence(counts: Counts) -> Int {
  claim result == min(
    counts.having.failing + counts.having.passing,
    counts.lacking.failing + counts.lacking.passing,
  )

  min(counts.having.tested(), counts.lacking.tested())
}

pub fn gap(counts: Counts) -> Int {
  spec having_size = counts.having.tested()
  spec lacking_size = counts.lacking.tested()
  claim if having_size == 0 or lacking_size == 0 {
    result == 0
  } else {
    result
      == 10000 * (counts.having.failing * lacking_size - counts.lacking.failing * having_size)
        / (having_size * lacking_size)
  }

  if evidence(counts) == 0 { return 0 }
  (having, lacking) = (counts.having, counts.lacking)
  excess = having.failing * lacking.tested() - lacking.failing * having.tested()
  whole * excess / (having.tested() * lacking.tested())
}

pub fn discounted(amount: Int, size: Int) -> Int {
  require size >= 0

  amount * size / (size + half_trust_size)
}

// It has a larger share of the failing packages than of the passing ones.
pub spec fn is_overrepresented(counts: Counts) -> Bool {
  all_failing = counts.having.failing + counts.lacking.failing
  all_passing = counts.having.passing + counts.lacking.passing
  counts.having.failing * all_passing > counts.having.passing * all_failing
}

// README.md's formula as one exact fraction, with its own numbers. Rounding moves a score toward
// zero, by less than two hundredths of a point.
spec fn follows_the_formula(hundredths: Int, counts: Counts) -> Bool {
  having = counts.having.failing + counts.having.passing
  lacking = counts.lacking.failing + counts.lacking.passing
  n = min(having, lacking)
  if n == 0 { return hundredths == 0 }
  excess = counts.having.failing * lacking - counts.lacking.failing * having
  is_close(hundredths, 10000 * excess * n, having * lacking * (n + 30))
}

spec fn is_close(rounded: Int, numerator: Int, denominator: Int) -> Bool {
  if numerator >= 0 {
    0 <= rounded * denominator <= numerator < (rounded + 2) * denominator
  } else {
    (rounded - 2) * denominator < numerator <= rounded * denominator <= 0
  }
}

// The gap is rounded, and then so is the score. Each loses less than one.
proof fn two_roundings(amount: Int, divisor: Int, n: Int) {
  require divisor > 0, n > 0
  claim is_close(amount / divisor * n / (n + 30), amount * n, divisor * (n + 30))

  spec first = amount.abs() / divisor
  spec second = first * n / (n + 30)

  prove first * divisor <= amount.abs() < (first + 1) * divisor   // The first rounding.
  prove second * (n + 30) <= first * n < (second + 1) * (n + 30)  // The second.
  prove second * (n + 30) * divisor <= first * n * divisor <= amount.abs() * n

  // The discount only shrinks the first loss, so the two together are less than two.
  prove (first + 1) * n < (second + 2) * (n + 30)

  // Division rounds toward zero, so a negative amount mirrors a positive one.
  prove amount / divisor == if amount >= 0 { first } else { -first }
  prove amount / divisor * n / (n + 30) == if amount >= 0 { second } else { -second }
}

pub fn score(counts: Counts) -> Int {
  claim follows_the_formula(result, counts)
  claim if result > 0 { is_overrepresented(counts) }

  // However badly they do, three packages can't score ten points.
  claim if counts.having.tested() <= 3 or counts.lacking.tested() <= 3 { result < 10 * point }

  spec having = counts.having.tested()
  spec lacking = counts.lacking.tested()
  spec excess = counts.having.failing * lacking - counts.lacking.failing * having
  proof if evidence(counts) > 0 {
    two_roundings(10000 * excess, having * lacking, evidence(counts))
  }

  discounted(gap(counts), evidence(counts))
}

pub proof fn more_evidence_never_scores_less(amount: u16, smaller: u32, larger: u32) {
  require smaller <= larger
  claim discounted(amount, smaller) <= discounted(amount, larger) <= amount
}

// The same is true of whole scores, and not just of the discount.
pub proof fn larger_groups_never_score_less(smaller: Counts, larger: Counts) {
  require gap(smaller) == gap(larger) >= 0
  require evidence(smaller) <= evidence(larger)
  claim score(smaller) <= score(larger)

  // Without this, the proof takes a very long search.
  discount_eases(gap(smaller), evidence(smaller), evidence(larger))
}

proof fn discount_eases(amount: Int, smaller: Int, larger: Int) {
  require amount >= 0, 0 <= smaller <= larger
  claim amount * smaller / (smaller + 30) <= amount * larger / (larger + 30)
}
