// Chooses the facets and pairs that stand out among a list's failures, and puts them in order.
import ./counts { count }
import ./facets { Facet, Kind }
import ./leads {
  Lead, all_pairs, all_singles, filter_has_no_repeats, has_no_repeats, includes, is_pair,
  is_true_of, measure,
}
import ./packages { Package }
import ./scores { is_overrepresented, point, score }

pub const least_promoted_score = 10 * point

// Chance alone can give a small list a lead that scores less than this.
pub const least_firm_score = 20 * point

spec fn is_strongest_first(leads: [Lead]) -> Bool {
  every i in 1..leads.size { leads[i - 1].score >= leads[i].score }
}

spec fn score_of(packages: [Package], facets: [Facet]) -> Int { score(count(packages, facets)) }

// The ten points are written out, so that a change to `least_promoted_score` can't change a claim.
spec fn scores_enough(hundredths: Int) -> Bool { hundredths >= 1000 }

spec fn is_strong_pair(packages: [Package], first: Facet, second: Facet) -> Bool {
  together = score_of(packages, [first, second])
  Int(first) < Int(second)
    and scores_enough(together)
    and together > score_of(packages, [first])
    and together > score_of(packages, [second])
}

spec fn is_strong(packages: [Package], facets: [Facet]) -> Bool {
  match facets {
    [facet] => scores_enough(score_of(packages, [facet]))
    [first, second] => is_strong_pair(packages, first, second)
    else => false
  }
}

// Narrowing by a facet does nothing useful if every package has it, or if none does.
fn divides(packages: [Package], facet: Facet) -> Bool {
  claim result == (0 < packages.count(it => it.facets.has(facet)) < packages.size)

  packages.any(it => it.facets.has(facet)) and packages.any(it => not it.facets.has(facet))
}

// Returns the facets of one kind that the list can be narrowed by.
pub fn ranked_facets(packages: [Package], kind: Kind) -> List<Lead> {
  claim every lead in result { is_true_of(lead, packages) }
  claim is_strongest_first(result)
  claim has_no_repeats(result)
  claim every lead in result { lead.facets.size == 1 }
  claim every facet: Facet {
    includes(result, [facet])
      == (facet.kind == kind and 0 < packages.count(it => it.facets.has(facet)) < packages.size)
  }

  offered = Facet.all.filter(facet => facet.kind == kind and divides(packages, facet))
  proof filter_has_no_repeats(Facet.all, facet => facet.kind == kind and divides(packages, facet))
  leads = offered.map(facet => measure(packages, facet))
  prove every at, lead in leads { lead.facets == [offered[at]] }
  prove has_no_repeats(leads)
  prove every facet: Facet { includes(leads, [facet]) == offered.has(facet) }
  spec unsorted = leads
  ranked = leads.sorted_by(lead => -lead.score)
  proof permutation_distinct(ranked, unsorted, lead => lead.facets)  // This saves a long search.
  prove every facet: Facet { includes(ranked, [facet]) == offered.has(facet) }
  ranked
}

pub fn promoted(packages: [Package]) -> List<Lead> {
  claim every lead in result { is_true_of(lead, packages) }
  claim is_strongest_first(result)

  // Nobody is sent after something that doesn't go with failure, or that rests on a tiny group.
  claim every lead in result { is_overrepresented(lead.counts) }
  claim every lead in result {
    lead.counts.having.tested() > 3 and lead.counts.lacking.tested() > 3
  }

  // No lead is weak, is a pair that doesn't outscore both of its halves, or comes twice.
  claim every lead in result { is_strong(packages, lead.facets) }
  claim has_no_repeats(result)

  // No facet that scores enough is missed, and nor is such a pair if it beats both of its halves.
  claim every facet: Facet {
    if scores_enough(score_of(packages, [facet])) { includes(result, [facet]) }
  }

  claim every first: Facet {
    every second: Facet {
      if is_strong_pair(packages, first, second) { includes(result, [first, second]) }
    }
  }

  (singles, pairs) = (all_singles(packages), all_pairs(packages))
  proof have_their_scores(pairs, packages)
  prove every facet: Facet { singles[Int(facet)].score == score_of(packages, [facet]) }
  chosen = strongest(singles, pairs)
  prove every facet: Facet {
    if scores_enough(score_of(packages, [facet])) { includes(chosen, [facet]) }
  } by {
    prove chosen.has(singles[Int(facet)])
  }

  prove every first: Facet {
    every second: Facet {
      if is_strong_pair(packages, first, second) { includes(chosen, [first, second]) }
    }
  } by {
    pair_is_chosen(packages, singles, pairs, chosen, first, second)
  }

  chosen
}

proof fn pair_is_chosen(
  packages: [Package],
  singles: [Lead],
  pairs: [Lead],
  chosen: [Lead],
  first: Facet,
  second: Facet,
) {
  require singles.size == Facet.all.size
  require every facet: Facet { singles[Int(facet)].score == score_of(packages, [facet]) }
  require every lead in pairs { lead.score == score_of(packages, lead.facets) }
  require if Int(first) < Int(second) { includes(pairs, [first, second]) }
  require keeps_strong_pairs(chosen, singles, pairs)
  claim if is_strong_pair(packages, first, second) { includes(chosen, [first, second]) }
}

proof fn have_their_scores(leads: [Lead], packages: [Package]) {
  require every lead in leads { is_true_of(lead, packages) }
  claim every lead in leads { lead.score == score_of(packages, lead.facets) }
}

// Without this, one strong facet would fill the page by pairing up with every bystander.
fn beats_both_halves(pair: Lead, singles: [Lead]) -> Bool {
  [first, second] = pair.facets else return false
  pair.score > singles[Int(first)].score and pair.score > singles[Int(second)].score
}

spec fn keeps_strong_pairs(chosen: [Lead], singles: [Lead], pairs: [Lead]) -> Bool {
  every pair in pairs {
    if pair.score >= least_promoted_score and beats_both_halves(pair, singles) { chosen.has(pair) }
  }
}

fn strongest(singles: [Lead], pairs: [Lead]) -> List<Lead> {
  require singles.size == Facet.all.size
  claim is_strongest_first(result)
  claim every lead in result {
    lead.score >= least_promoted_score and (singles.has(lead) or pairs.has(lead))
  }

  claim every lead in singles {
    if lead.score >= least_promoted_score { result.has(lead) }
  }

  claim keeps_strong_pairs(result, singles, pairs)
  claim every lead in result { singles.has(lead) or beats_both_halves(lead, singles) }
  claim if has_no_repeats(singles + pairs) { has_no_repeats(result) }

  (singles + pairs.filter(pair => beats_both_halves(pair, singles)))
    .filter(lead => lead.score >= least_promoted_score)
    .sorted_by(lead => -lead.score)
}
