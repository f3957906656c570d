// Measures each facet, and each pair of facets, against a list of packages.
import ./counts { Counts, are_exact, count, count_pairs }
import ./facets { Facet }
import ./groups { Group }
import ./packages { Package }
import ./scores { score }

// A facet or a pair, with what the list says about it.
pub data Lead { key facets: List<Facet>, counts: Counts, score: Int }

pub fn Lead.group(self) -> Group { Group.having(@facets) }

fn Lead.new(facets: [Facet], counts: Counts) -> Lead {
  Lead { facets, counts, score: score(counts) }
}

pub spec fn is_true_of(lead: Lead, packages: [Package]) -> Bool {
  are_exact(lead.counts, packages, lead.facets) and lead.score == score(lead.counts)
}

pub spec fn includes(leads: [Lead], facets: [Facet]) -> Bool {
  any lead in leads { lead.facets == facets }
}

pub fn measure(packages: [Package], facet: Facet) -> Lead {
  Lead([facet], count(packages, [facet]))
}

pub fn all_singles(packages: [Package]) -> List<Lead> {
  claim result.size == Facet.all.size
  claim every lead in result { is_true_of(lead, packages) }
  claim every facet: Facet { result[Int(facet)].facets == [facet] }

  Facet.all.map(facet => measure(packages, facet))
}

// Pairs `first` with each facet that's declared after it, so that no pair comes up twice.
fn pairs_from(packages: [Package], first: Facet) -> List<Lead> {
  claim every lead in result { is_true_of(lead, packages) }
  claim every second: Facet {
    if Int(first) < Int(second) { includes(result, [first, second]) }
  }

  seconds = Facet.all.filter(second => Int(first) < Int(second))
  found = count_pairs(packages, first, seconds)
  List.filled_by(seconds.size, at => Lead([first, seconds[at]], found[at]))
}

proof fn joining_keeps_leads(leads: [Lead], more: [Lead]) {
  claim every facets: List<Facet> {
    includes(leads + more, facets) == (includes(leads, facets) or includes(more, facets))
  }
}

pub fn all_pairs(packages: [Package]) -> List<Lead> {
  claim every lead in result { is_true_of(lead, packages) }
  claim every first: Facet {
    every second: Facet {
      if Int(first) < Int(second) { includes(result, [first, second]) }
    }
  }

  var pairs = List<Lead>()
  for done, facet in Facet.all {
    invariant every first: Facet {
      every second: Facet {
        if Int(first) < min(done, Int(second)) { includes(pairs, [first, second]) }
      }
    }

    more = pairs_from(packages, facet)
    proof joining_keeps_leads(pairs, more)
    pairs.append(more)
  }

  pairs
}
