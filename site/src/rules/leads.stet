// Measures each facet, and each pair of facets, against a list of packages.
import ./counts { Counts, are_exact, count, count_pairs, has_each }
import ./facets { Facet }
import ./groups { Group, is_in }
import ./packages { Package }
import ./scores { score }

// A facet or a pair, with what the list says about it.
pub data Lead { key facets: List<Facet>, counts: Counts, score: Int }

// A card narrows to this and sets it aside, so it has to be what the card's counts are of.
pub fn Lead.group(self) -> Group {
  claim every package: Package { is_in(package, result) == has_each(package, @facets) }

  Group.having(@facets)
}

fn Lead.new(facets: [Facet], counts: Counts) -> Lead {
  Lead { facets, counts, score: score(counts) }
}

pub spec fn is_true_of(lead: Lead, packages: [Package]) -> Bool {
  are_exact(lead.counts, packages, lead.facets) and lead.score == score(lead.counts)
}

pub spec fn includes(leads: [Lead], facets: [Facet]) -> Bool {
  any lead in leads { lead.facets == facets }
}

pub spec fn has_no_repeats(leads: [Lead]) -> Bool { leads.all_distinct(lead => lead.facets) }

// A pair's halves are always in the order of their declaration, so it has just one spelling.
pub spec fn is_pair(facets: [Facet]) -> Bool {
  facets.size == 2 and Int(facets[0]) < Int(facets[1])
}

pub proof fn filter_has_no_repeats(facets: [Facet], keeps: fn(Facet) -> Bool) {
  require facets.all_distinct(facet => facet)
  claim facets.filter(keeps).all_distinct(facet => facet)

  if facets.size > 0 { filter_has_no_repeats(facets[..facets.size - 1], keeps) }
}

pub fn measure(packages: [Package], facet: Facet) -> Lead {
  Lead([facet], count(packages, [facet]))
}

pub fn all_singles(packages: [Package]) -> List<Lead> {
  claim result.size == Facet.all.size
  claim every lead in result { is_true_of(lead, packages) }
  claim every facet: Facet { result[Int(facet)].facets == [facet] }
  claim every lead in result { lead.facets.size == 1 }
  claim has_no_repeats(result)

  Facet.all.map(facet => measure(packages, facet))
}

// Pairs `first` with each facet that's declared after it, so that no pair comes up twice.
fn pairs_from(packages: [Package], first: Facet) -> List<Lead> {
  claim every lead in result { is_true_of(lead, packages) }
  claim every second: Facet {
    if Int(first) < Int(second) { includes(result, [first, second]) }
  }

  claim every lead in result { is_pair(lead.facets) and lead.facets[0] == first }
  claim has_no_repeats(result)

  seconds = Facet.all.filter(second => Int(first) < Int(second))
  proof filter_has_no_repeats(Facet.all, second => Int(first) < Int(second))
  found = count_pairs(packages, first, seconds)
  pairs = List.filled_by(seconds.size, at => Lead([first, seconds[at]], found[at]))

  // Without these steps, the proof that no pair is missing takes a very long search.
  prove every at, second in seconds { pairs[at].facets == [first, second] }
  prove every second: Facet {
    if Int(first) < Int(second) { seconds.has(second) }
  }

  pairs
}

pub fn all_pairs(packages: [Package]) -> List<Lead> {
  claim every lead in result { is_true_of(lead, packages) }
  claim every first: Facet {
    every second: Facet {
      if Int(first) < Int(second) { includes(result, [first, second]) }
    }
  }

  claim every lead in result { is_pair(lead.facets) }
  claim has_no_repeats(result)

  var pairs = List<Lead>()
  for done, facet in Facet.all {
    invariant every lead in pairs { is_pair(lead.facets) and Int(lead.facets[0]) < done }
    invariant every first: Facet {
      every second: Facet {
        if Int(first) < min(done, Int(second)) { includes(pairs, [first, second]) }
      }
    }

    more = pairs_from(packages, facet)
    pairs.append(more)
  }

  pairs
}
