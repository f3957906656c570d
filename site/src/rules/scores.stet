// How strongly something goes with failure. It's the gap between the failure rates with it and
// without it, discounted if either side is small.
import ./counts { Counts }

// Gaps and scores are in hundredths of a percentage point, so that they're whole numbers.
pub const point = 100
pub const whole = 100 * point

// A group of this many tested packages keeps half of its gap.
pub const half_trust_size = 30

// A rate is only as sure as the number of packages behind it, and the gap needs both rates.
pub fn evidence(counts: Counts) -> Int { min(counts.having.tested(), counts.lacking.tested()) }

pub fn gap(counts: Counts) -> Int {
  if evidence(counts) == 0 { return 0 }
  (having, lacking) = (counts.having, counts.lacking)
  excess = having.failing * lacking.tested() - lacking.failing * having.tested()
  whole * excess / (having.tested() * lacking.tested())
}

pub fn discounted(amount: Int, size: Int) -> Int {
  require size >= 0

  amount * size / (size + half_trust_size)
}

// It has a larger share of the failing packages than of the passing ones.
pub spec fn is_overrepresented(counts: Counts) -> Bool {
  all_failing = counts.having.failing + counts.lacking.failing
  all_passing = counts.having.passing + counts.lacking.passing
  counts.having.failing * all_passing > counts.having.passing * all_failing
}

pub fn score(counts: Counts) -> Int {
  claim if result > 0 { is_overrepresented(counts) }

  // However badly they do, three packages can't score ten points.
  claim if counts.having.tested() <= 3 or counts.lacking.tested() <= 3 { result < 10 * point }

  discounted(gap(counts), evidence(counts))
}

pub proof fn more_evidence_never_scores_less(amount: u16, smaller: u32, larger: u32) {
  require smaller <= larger
  claim discounted(amount, smaller) <= discounted(amount, larger) <= amount
}
