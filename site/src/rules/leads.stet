// Finds the facets, and the pairs of facets, that stand out among a list's failures.
import ./counts { Counts, are_exact, count, count_pairs }
import ./facets { Facet, Kind }
import ./groups { Group }
import ./packages { Package }
import ./scores { is_overrepresented, point, score }

pub const least_promoted_score = 10 * point

// A facet or a pair, with what the list says about it.
pub data Lead { key facets: List<Facet>, counts: Counts, score: Int }

pub fn Lead.group(self) -> Group { Group.having(@facets) }

fn Lead.new(facets: [Facet], counts: Counts) -> Lead {
  Lead { facets, counts, score: score(counts) }
}

fn measure(packages: [Package], facet: Facet) -> Lead { Lead([facet], count(packages, [facet])) }

spec fn is_strongest_first(leads: [Lead]) -> Bool {
  every i in 1..leads.size { leads[i - 1].score >= leads[i].score }
}

spec fn is_true_of(lead: Lead, packages: [Package]) -> Bool {
  are_exact(lead.counts, packages, lead.facets) and lead.score == score(lead.counts)
}

// Narrowing by a facet does nothing useful if every package has it, or if none does.
fn divides(packages: [Package], facet: Facet) -> Bool {
  packages.any(it => it.facets.has(facet)) and packages.any(it => not it.facets.has(facet))
}

// Returns the facets of one kind that the list can be narrowed by.
pub fn ranked_facets(packages: [Package], kind: Kind) -> List<Lead> {
  claim every lead in result { is_true_of(lead, packages) }
  claim is_strongest_first(result)

  Facet.all
    .filter(facet => facet.kind == kind and divides(packages, facet))
    .map(facet => measure(packages, facet))
    .sorted_by(lead => -lead.score)
}

// Returns each facet, and each pair that scores more than both of its halves. Without that
// condition, one strong facet would fill the page by pairing up with every bystander.
fn candidates(packages: [Package]) -> List<Lead> {
  claim every lead in result { is_true_of(lead, packages) }

  singles = Facet.all.map(facet => measure(packages, facet))
  var found = copy singles
  for at, first in Facet.all {
    seconds = Facet.all[at + 1..]
    for offset, counts in count_pairs(packages, first, seconds) {
      pair = Lead([first, seconds[offset]], counts)
      if pair.score > max(singles[at].score, singles[at + 1 + offset].score) { found.push(pair) }
    }
  }

  found
}

pub fn promoted(packages: [Package]) -> List<Lead> {
  claim every lead in result { is_true_of(lead, packages) }
  claim is_strongest_first(result)

  // Nobody is sent after something that doesn't go with failure, or that rests on a tiny group.
  claim every lead in result { is_overrepresented(lead.counts) }
  claim every lead in result {
    lead.counts.having.tested() > 3 and lead.counts.lacking.tested() > 3
  }

  candidates(packages)
    .filter(lead => lead.score >= least_promoted_score)
    .sorted_by(lead => -lead.score)
}
