// The files that can come out differently in two builds.
import json { Json }

// In a `path`, * stands for the package's name, so that packages can differ in the same file.
pub table File   | path: Str {
  program        | "bin/*"
  html_index     | "doc/*/index.html"
  pdf_manual     | "doc/*/manual.pdf"
  jar            | "java/*.jar"
  static_library | "lib/*.a"
  shared_library | "lib/*.so"
  man_page       | "man/*.1"
  build_info     | "share/*/build-info"
  defaults       | "share/*/defaults"
  bindings       | "src/*/bindings.rs"
}

pub File is Json

pub fn File.path_in(self, package_name: Str) -> Text { @path.replace("*", package_name) }

expect File.pdf_manual.path_in("dawnglass") == "doc/dawnglass/manual.pdf"
