// Chooses the facets and pairs that stand out among a list's failures, and puts them in order.
import ./counts { count }
import ./facets { Facet, Kind }
import ./leads { Lead, all_pairs, all_singles, includes, is_true_of, measure }
import ./packages { Package }
import ./scores { is_overrepresented, point, score }

pub const least_promoted_score = 10 * point

// Chance alone can give a small list a lead that scores less than this.
pub const least_firm_score = 20 * point

spec fn is_strongest_first(leads: [Lead]) -> Bool {
  every i in 1..leads.size { leads[i - 1].score >= leads[i].score }
}

spec fn score_of(packages: [Package], facets: [Facet]) -> Int { score(count(packages, facets)) }

spec fn is_strong_pair(packages: [Package], first: Facet, second: Facet) -> Bool {
  together = score_of(packages, [first, second])
  Int(first) < Int(second)
    and together >= least_promoted_score
    and together > score_of(packages, [first])
    and together > score_of(packages, [second])
}

// Narrowing by a facet does nothing useful if every package has it, or if none does.
fn divides(packages: [Package], facet: Facet) -> Bool {
  packages.any(it => it.facets.has(facet)) and packages.any(it => not it.facets.has(facet))
}

// Returns the facets of one kind that the list can be narrowed by.
pub fn ranked_facets(packages: [Package], kind: Kind) -> List<Lead> {
  claim every lead in result { is_true_of(lead, packages) }
  claim is_strongest_first(result)

  Facet.all
    .filter(facet => facet.kind == kind and divides(packages, facet))
    .map(facet => measure(packages, facet))
    .sorted_by(lead => -lead.score)
}

pub fn promoted(packages: [Package]) -> List<Lead> {
  claim every lead in result { is_true_of(lead, packages) }
  claim is_strongest_first(result)

  // Nobody is sent after something that doesn't go with failure, or that rests on a tiny group.
  claim every lead in result { is_overrepresented(lead.counts) }
  claim every lead in result {
    lead.counts.having.tested() > 3 and lead.counts.lacking.tested() > 3
  }

  // No facet that scores enough is missed, and nor is such a pair if it beats both of its halves.
  claim every facet: Facet {
    if score_of(packages, [facet]) >= least_promoted_score { includes(result, [facet]) }
  }

  claim every first: Facet {
    every second: Facet {
      if is_strong_pair(packages, first, second) { includes(result, [first, second]) }
    }
  }

  (singles, pairs) = (all_singles(packages), all_pairs(packages))
  proof have_their_scores(singles, packages)
  proof have_their_scores(pairs, packages)
  prove every facet: Facet { singles[Int(facet)].score == score_of(packages, [facet]) }
  chosen = strongest(singles, pairs)
  prove every first: Facet {
    every second: Facet {
      if is_strong_pair(packages, first, second) { includes(chosen, [first, second]) }
    }
  } by {
    pair_is_chosen(packages, singles, pairs, chosen, first, second)
  }

  chosen
}

proof fn pair_is_chosen(
  packages: [Package],
  singles: [Lead],
  pairs: [Lead],
  chosen: [Lead],
  first: Facet,
  second: Facet,
) {
  require singles.size == Facet.all.size
  require every facet: Facet { singles[Int(facet)].score == score_of(packages, [facet]) }
  require every lead in pairs { lead.score == score_of(packages, lead.facets) }
  require if Int(first) < Int(second) { includes(pairs, [first, second]) }
  require keeps_strong_pairs(chosen, singles, pairs)
  claim if is_strong_pair(packages, first, second) { includes(chosen, [first, second]) }
}

proof fn have_their_scores(leads: [Lead], packages: [Package]) {
  require every lead in leads { is_true_of(lead, packages) }
  claim every lead in leads { lead.score == score_of(packages, lead.facets) }
}

// Without this, one strong facet would fill the page by pairing up with every bystander.
fn beats_both_halves(pair: Lead, singles: [Lead]) -> Bool {
  [first, second] = pair.facets else return false
  pair.score > singles[Int(first)].score and pair.score > singles[Int(second)].score
}

spec fn keeps_strong_pairs(chosen: [Lead], singles: [Lead], pairs: [Lead]) -> Bool {
  every pair in pairs {
    if pair.score >= least_promoted_score and beats_both_halves(pair, singles) { chosen.has(pair) }
  }
}

fn strongest(singles: [Lead], pairs: [Lead]) -> List<Lead> {
  require singles.size == Facet.all.size
  claim is_strongest_first(result)
  claim every lead in result {
    lead.score >= least_promoted_score and (singles.has(lead) or pairs.has(lead))
  }

  claim every lead in singles {
    if lead.score >= least_promoted_score { result.has(lead) }
  }

  claim keeps_strong_pairs(result, singles, pairs)

  (singles + pairs.filter(pair => beats_both_halves(pair, singles)))
    .filter(lead => lead.score >= least_promoted_score)
    .sorted_by(lead => -lead.score)
}
