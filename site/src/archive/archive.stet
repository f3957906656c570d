// Makes up the packages. The seed is fixed, so that links and saved causes keep their meaning.
import random { Rng }
import ../rules/facets { Facet }
import ../rules/packages { Package }
import ./faults { faults }
import ./recipes { Recipe, common_facets, recipes }

const seed = 1
const package_count = 4000
const untested_chance = 0.09
const symptom_chance = 0.65

const name_starts = """
  amber ash aspen bay birch black blue bram briar cedar clay cliff cloud coal copper coral crow dawn
  dew dusk elder elm ember fen fern flint fog fox frost glen gold gorse hazel heath holly iron ivy
  jade kelp lark lime loam maple marsh mint mist moon moss night oak otter pine plum quill rain reed
  river rook rowan sage salt sand silver slate snow star stone thorn tide wren
  """
const name_ends = """
  beam bell bench bolt book box bridge brush cache cart cast chart clock comb core craft deck dial
  dock draw feed file flow fold forge frame gate gauge glass graph grid hook kit lamp latch leaf lens
  line link lock loom map mark mesh mill net note pack path pipe plot port press scan scope script
  shell sift sort spool stack sync tail trace tune view watch wave wheel wire
  """

pub fn made_up_packages() -> List<Package> {
  var rng = random.new(seed)
  shares = recipes.map(recipe => recipe.share)
  var packages = List<Package>()
  for name in rng.sample(all_names(), package_count) {
    recipe = recipes[rng.weighted(shares) else panic("no recipe has a share")]
    var package = untested_package(edit rng, recipe, name)
    if not rng.chance(untested_chance) { build_twice(edit rng, edit package) }
    package.facets = Facet.all.filter(facet => package.facets.has(facet))
    packages.push(package)
  }

  packages
}

fn all_names() -> List<Text> {
  ends = name_ends.words().list()
  name_starts.words().list().flat_map(start => ends.map(end => "{start}{end}"))
}

fn untested_package(edit rng: Rng, recipe: Recipe, name: Str) -> Package {
  var facets: List<Facet> = [recipe.tool]
  for (facet, chance) in recipe.facets + common_facets {
    if rng.chance(chance) { facets.push(facet) }
  }

  Package { name: "{recipe.prefix}{name}", facets, outcome: :untested, lines: some_lines(edit rng) }
}

// As in a real archive, most packages are of middling size, and a few are tiny or huge.
fn some_lines(edit rng: Rng) -> Size {
  least = 100 << (rng.below(5) + rng.below(5) + rng.below(5))
  rng.between(least, 2 * least)
}

fn build_twice(edit rng: Rng, edit package: Package) {
  for fault in faults {
    is_exposed = fault.needs.all(facet => package.facets.has(facet))
    if not is_exposed or not rng.chance(fault.chance) { continue }
    package.differences.push(fault.difference_in(package.name))
    if fault.symptom is some(symptom) and rng.chance(symptom_chance) {
      package.facets.push(symptom)
    }
  }

  package.outcome = if package.differences.is_empty() { :passing } else { :failing }
}
