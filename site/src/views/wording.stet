// How numbers are written on the page.
import ../rules/ranking { least_firm_score, least_promoted_score }
import ../rules/scores { half_trust_size, point }

// Rounds to a whole percentage, but only says 0% for none and 100% for all.
pub fn percent(part: Int, total: Int) -> Text {
  if total == 0 { return "–" }
  rounded = (200 * part + total) / (2 * total)
  if rounded == 0 and part > 0 { return "<1%" }
  if rounded == 100 and part < total { return ">99%" }
  "{rounded}%"
}

fn signed(points: Int) -> Text {
  if points < 0 { "−{-points}" } else { "{points}" }
}

// Writes a gap to the nearest point.
pub fn gap_points(gap: Int) -> Text {
  rounded = (gap.abs() + point / 2) / point
  signed(if gap < 0 { -rounded } else { rounded })
}

// Rounds toward zero, so that a score never seems to reach a limit that it falls short of.
pub fn score_points(score: Int) -> Text {
  claim if score > -100 {
    result.to_int() is some(shown) and 100 * shown <= max(score, 0) < 100 * (shown + 1)
  }

  claim result.starts_with("−") == (score <= -100)

  signed(score / point)
}

spec fn reads_at_least(text: Str, limit: Int) -> Bool {
  text.to_int() is some(shown) and shown >= limit
}

// The figure that a volunteer reads never contradicts the highlight or the label beside it.
pub proof fn score_agrees_with_its_labels(score: Int) {
  claim reads_at_least(score_points(score), 10) == (score >= least_promoted_score)
  claim reads_at_least(score_points(score), 20) == (score >= least_firm_score)
}

// How much of its gap a group of this size keeps.
pub fn kept_share(size: Int) -> Text { percent(size, size + half_trust_size) }

// The width of a bar, as a percentage.
pub fn share(part: Int, total: Int) -> F64 {
  if total == 0 { 0.0 } else { 100.0 * F64(part) / F64(total) }
}

expect [percent(0, 0), percent(0, 9), percent(2, 3), percent(9, 9)] == ["–", "0%", "67%", "100%"]
expect [percent(1, 1000), percent(999, 1000)] == ["<1%", ">99%"]
expect [1249, 1250, -1250, -49].map(gap_points) == ["12", "13", "−13", "0"]
expect [999, 1000, -1999, -100, -99].map(score_points) == ["9", "10", "−19", "−1", "0"]
