// The things that a package can have, and that the list can be narrowed by.
import json { Json }

pub table Kind | heading: Str {
  tool         | "Build tools"
  helper       | "Helpers"
  symptom      | "Symptoms"
}

// A symptom is a warning sign from a scan of one build, so a passing package can show it too. If it
// came from comparing two builds, every symptom would go perfectly with failure and tell us
// nothing.
pub table Facet | kind: Kind | label: Str {
  autotools     | :tool      | "Autotools"
  cargo         | :tool      | "Cargo"
  cmake         | :tool      | "CMake"
  go            | :tool      | "Go"
  jam           | :tool      | "Jam"
  make          | :tool      | "Make"
  maven         | :tool      | "Maven"
  meson         | :tool      | "Meson"
  npm           | :tool      | "npm"
  setuptools    | :tool      | "setuptools"
  ar            | :helper    | "ar"
  bindgen       | :helper    | "bindgen"
  bison         | :helper    | "Bison"
  cython        | :helper    | "Cython"
  doxygen       | :helper    | "Doxygen"
  gettext       | :helper    | "gettext"
  gzip          | :helper    | "gzip"
  help2man      | :helper    | "help2man"
  javadoc       | :helper    | "Javadoc"
  libtool       | :helper    | "Libtool"
  pandoc        | :helper    | "Pandoc"
  pdftex        | :helper    | "pdfTeX"
  pkg_config    | :helper    | "pkg-config"
  protoc        | :helper    | "protoc"
  qt_moc        | :helper    | "Qt moc"
  sphinx        | :helper    | "Sphinx"
  swig          | :helper    | "SWIG"
  webpack       | :helper    | "webpack"
  build_path    | :symptom   | "build path"
  date_stamp    | :symptom   | "date stamp"
  file_times    | :symptom   | "file times"
  host_name     | :symptom   | "host name"
  local_text    | :symptom   | "localized text"
  random_id     | :symptom   | "random ID"
  unsorted      | :symptom   | "unsorted list"
}

pub Facet is Json
