// Decides how each package's square is shaded on the map of the archive.
import ./causes { Notebook }
import ./groups { Group }
import ./packages { Package }

// A square is `lit` or `dimmed` while a lead is pointed at, and `elsewhere` if it's filtered out.
pub type Shade = set_aside(color: Size) | listed | lit | dimmed | elsewhere

pub data Lens {
  filter: Group,
  notebook: Notebook,
  includes_set_aside: Bool = false,
  spotlight: Group? = none,
}

fn Lens.shade(self, package: Package) -> Shade {
  cause = @notebook.causes.find_where(it => it.covers(package))
  is_listed = @filter.has(package) and (@includes_set_aside or cause is none)
  if not is_listed {
    return if cause is some(at) { :set_aside(@notebook.causes[at].color) } else { :elsewhere }
  }

  lead = @spotlight else return :listed
  if lead.has(package) { :lit } else { :dimmed }
}

// The listed squares share a place, so that none of them moves when a lead lights it.
table place(shade: Shade) -> (Int, Int) {
  :set_aside(color)          => (0, color)
  :listed or :lit or :dimmed => (1, 0)
  :elsewhere                 => (2, 0)
}

pub fn squares(packages: [Package], lens: Lens) -> List<Shade> {
  claim result.size == packages.size

  packages.map(package => lens.shade(package)).sorted_by(place)
}
