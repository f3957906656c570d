// The faults that are planted in the made-up packages. The ranking never sees them, and has to find
// them from the facets and the results alone.
import ../rules/facets { Facet }
import ../rules/files { File }
import ../rules/packages { Difference }

// A fault may strike a package that has all that it `needs`, and then usually leaves its `symptom`.
// In its `difference`, PACKAGE stands for the package's name.
pub data Fault { needs: List<Facet>, chance: F64, symptom: Facet? = none, difference: Difference }

pub const faults: List<Fault> = [
  Fault {
    needs: [:sphinx],
    chance: 0.86,
    symptom: :date_stamp,
    difference: differ(
      :html_index,
      "<footer>\n  Last updated on VALUE.\n</footer>",
      "Mar 03, 2026",
      "Apr 05, 2027",
    ),
  },
  Fault {
    needs: [:cmake, :build_path],
    chance: 0.86,
    difference: differ(
      :shared_library,
      "SONAME   PACKAGE.so.1\nRUNPATH  /build/VALUE/lib\nNEEDED   libc.so.6",
      "first",
      "second",
    ),
  },
  Fault {
    needs: [:make, :ar],
    chance: 0.84,
    symptom: :unsorted,
    difference: differ(:static_library, "main.o\nVALUE", "parse.o\nutil.o", "util.o\nparse.o"),
  },
  Fault {
    needs: [:maven, :file_times],
    chance: 0.9,
    difference: differ(:jar, "Modified  Name\nVALUE  META-INF/MANIFEST.MF", "09:14:02", "15:37:48"),
  },
  Fault {
    needs: [:gettext, :help2man],
    chance: 0.82,
    symptom: :local_text,
    difference: differ(
      :man_page,
      ".B --help\nVALUE",
      "show this help and exit",
      "afficher cette aide et quitter",
    ),
  },
  Fault {
    needs: [:pdftex],
    chance: 0.72,
    symptom: :random_id,
    difference: differ(
      :pdf_manual,
      "trailer\n/ID [<VALUE>]\nstartxref",
      "7F3A91C04BE2",
      "D20C5E88A716",
    ),
  },
  Fault {
    needs: [:bindgen],
    chance: 0.8,
    symptom: :unsorted,
    difference: differ(
      :bindings,
      "// Generated by bindgen\n#[derive(VALUE)]",
      "Clone, Debug",
      "Debug, Clone",
    ),
  },
  Fault {
    needs: [:go, :host_name],
    chance: 0.8,
    difference: differ(
      :program,
      "main.version=1.4.0\nmain.builtOn=VALUE",
      "builder-one",
      "builder-two",
    ),
  },
  // Jam always fails, but so few packages use it that it ranks below all of those.
  Fault {
    needs: [:jam],
    chance: 1.0,
    difference: differ(:program, "Compiled by VALUE", "alice", "bob"),
  },
  // These go with no facet, so some failures can't be explained by any group.
  Fault {
    needs: [],
    chance: 0.015,
    difference: differ(:defaults, "Mode: VALUE", "-rw-r--r--", "-rw-rw-r--"),
  },
  Fault {
    needs: [],
    chance: 0.015,
    difference: differ(:build_info, "optimize = yes\njobs = VALUE", "4", "16"),
  },
]

// The file has `text`, with `first` in place of VALUE in one build and `second` in the other.
fn differ(file: File, text: Str, first: Str, second: Str) -> Difference {
  Difference { file, first: text.replace("VALUE", first), second: text.replace("VALUE", second) }
}

pub fn Fault.difference_in(self, name: Str) -> Difference {
  Difference {
    file: @difference.file,
    first: @difference.first.replace("PACKAGE", name),
    second: @difference.second.replace("PACKAGE", name),
  }
}
