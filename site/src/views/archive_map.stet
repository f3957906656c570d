// A square for every package. Pointing at a lead shows how thickly it lies among the failures.
import ../browsing
import ../rules/groups { Group }
import ../rules/mosaic { Lens, Shade, squares }
import ../rules/packages { Outcome }
import ./tags { color_count }

const columns = 69
const pitch = 4

var spotlight: Group? = none

pub fn light_up(group: Group?) { @spotlight = group }

// A card that's removed from under the pointer never hears it leave.
task forget_spotlight {
  restart on browsing.top_leads, browsing.screen

  @spotlight = none
}

live lens = Lens { scope: browsing.scope, spotlight: @spotlight }

// Thousands of elements would be slow, so all the squares of one shade make one path.
fn paths(shades: [Shade]) -> Map<Shade, Text> {
  var found = Map<Shade, Text>()
  for at, shade in shades {
    found.get_or_insert(shade, "").add("M{at % columns * pitch} {at / columns * pitch}h3v3h-3z")
  }

  found
}

pub view ArchiveMap() {
  <figure>
    for outcome in Outcome.all { <Block outcome={outcome}/> }
    <figcaption>
      if @spotlight is some(group) {
        "Lit: {group.label()}"
      } else {
        "One square per package."
        if browsing.screen == :explore and not browsing.top_leads.is_empty() { " Point at a lead." }
      }
    </figcaption>
  </figure>
}

view Block(outcome: Outcome) {
  live packages = browsing.all_packages.filter(package => package.outcome == outcome)
  height = @packages.size.ceil_div(columns) * pitch

  <div class="block-{outcome.name}">
    <p>"{@packages.size.with_commas()} {outcome.name}"</p>
    <svg viewBox="0 0 {columns * pitch} {height}" aria-hidden="true">
      for shade, path in paths(squares(@packages, @lens)) {
        match shade {
          :set_aside(color) => <path class="set-aside cause-{color % color_count}" d={path}/>
          :listed => <path class="listed" d={path}/>
          :lit => <path class="lit" d={path}/>
          :dimmed => <path class="dimmed" d={path}/>
          :elsewhere => <path class="elsewhere" d={path}/>
        }
      }
    </svg>
  </div>
}
