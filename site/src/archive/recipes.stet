// What the made-up packages are like, before any of them is tested.
import ../rules/facets { Facet }

// A kind of package. `share` is how common it is, and each facet comes with its chance.
pub data Recipe { tool: Facet, share: F64, prefix: Text = "", facets: List<(Facet, F64)> }

pub const recipes: List<Recipe> = [
  Recipe {
    tool: :autotools,
    share: 19.0,
    facets: [
      (:libtool, 0.5), (:pkg_config, 0.5), (:gettext, 0.45), (:help2man, 0.3), (:bison, 0.15),
      (:ar, 0.3),
    ],
  },
  Recipe {
    tool: :cmake,
    share: 17.0,
    prefix: "lib",
    facets: [
      (:pkg_config, 0.45), (:qt_moc, 0.25), (:doxygen, 0.3), (:ar, 0.25), (:swig, 0.08),
      (:build_path, 0.15),
    ],
  },
  Recipe {
    tool: :setuptools,
    share: 17.0,
    prefix: "python-",
    facets: [(:sphinx, 0.3), (:cython, 0.2), (:swig, 0.06)],
  },
  Recipe { tool: :make, share: 11.0, facets: [(:ar, 0.3), (:bison, 0.15), (:help2man, 0.25)] },
  Recipe {
    tool: :cargo,
    share: 9.0,
    prefix: "rust-",
    facets: [(:bindgen, 0.2), (:pkg_config, 0.2), (:protoc, 0.1)],
  },
  Recipe {
    tool: :meson,
    share: 7.0,
    facets: [(:pkg_config, 0.8), (:gettext, 0.5), (:doxygen, 0.15)],
  },
  Recipe { tool: :go, share: 7.0, prefix: "golang-", facets: [(:protoc, 0.25), (:host_name, 0.2)] },
  Recipe { tool: :npm, share: 7.0, prefix: "node-", facets: [(:webpack, 0.4)] },
  Recipe {
    tool: :maven,
    share: 6.0,
    prefix: "java-",
    facets: [(:javadoc, 0.5), (:protoc, 0.08), (:file_times, 0.4)],
  },
  Recipe { tool: :jam, share: 0.08, facets: [] },
]

// Any package may have these, whatever builds it.
pub const common_facets: List<(Facet, F64)> = [
  (:gzip, 0.22),
  (:pandoc, 0.06),
  (:pdftex, 0.035),
  (:sphinx, 0.03),
  (:build_path, 0.16),
  (:date_stamp, 0.2),
  (:file_times, 0.14),
  (:host_name, 0.08),
  (:local_text, 0.1),
  (:random_id, 0.08),
  (:unsorted, 0.14),
]
