// Decides how each package's square is shaded on the map of the archive.
import ./groups { Group, is_in }
import ./listing { Scope, is_listed }
import ./packages { Package }

// A square is `lit` or `dimmed` while a lead is pointed at, and `elsewhere` if it's filtered out.
pub type Shade = set_aside(color: Size) | listed | lit | dimmed | elsewhere

pub data Lens { scope: Scope, spotlight: Group? = none }

spec fn is_lit(package: Package, lens: Lens) -> Bool {
  is_listed(package, lens.scope) and lens.spotlight is some(lead) and is_in(package, lead)
}

fn Lens.shade(self, package: Package) -> Shade {
  claim (result is :listed | :lit | :dimmed) == is_listed(package, @scope)
  claim (result is :lit) == is_lit(package, self)

  causes = @scope.notebook.causes
  cause = causes.find_where(it => it.covers(package))
  if not @scope.filter.keeps(package) or (cause is not none and not @scope.includes_set_aside) {
    return if cause is some(at) { :set_aside(causes[at].color) } else { :elsewhere }
  }

  lead = @spotlight else return :listed
  if lead.has(package) { :lit } else { :dimmed }
}

// The listed squares share a place, so that none of them moves when a lead lights it.
table place(shade: Shade) -> (Int, Int) {
  :set_aside(color)          => (0, color)
  :listed or :lit or :dimmed => (1, 0)
  :elsewhere                 => (2, 0)
}

pub fn squares(packages: [Package], lens: Lens) -> List<Shade> {
  claim result.size == packages.size

  // The map decides for itself what's listed, so these keep it in step with the list and the leads.
  claim result.count(it => it is :listed | :lit | :dimmed)
    == packages.count(it => is_listed(it, lens.scope))
  claim result.count(it => it is :lit) == packages.count(it => is_lit(it, lens))

  packages.map(package => lens.shade(package)).sorted_by(place)
}
