// Counts a list's failures by the files that they differ in.
import ./files { File }
import ./packages { Package, fails_in }

// `failing` is how many failures differ in the file, and `alone` how many differ in no other.
pub data FileCount { file: File, failing: Size, alone: Size }

spec fn fails_only_in(package: Package, file: File) -> Bool {
  fails_in(package, file) and every other: File { other == file or not fails_in(package, other) }
}

pub spec fn is_count_of(row: FileCount, packages: [Package]) -> Bool {
  row.failing == packages.count(it => fails_in(it, row.file))
    and row.alone == packages.count(it => fails_only_in(it, row.file))
}

spec fn comes_before(first: FileCount, second: FileCount) -> Bool {
  first.failing > second.failing
    or (first.failing == second.failing and first.file.path <= second.file.path)
}

fn count_file(packages: [Package], file: File) -> FileCount {
  claim result.file == file and is_count_of(result, packages)

  differing = packages.filter(package => package.fails_in(file))
  alone = differing.count(package => package.differences.all(it => it.file == file))
  FileCount { file, failing: differing.size, alone }
}

pub fn what_differs(packages: [Package]) -> List<FileCount> {
  claim every row in result { is_count_of(row, packages) }
  claim every file: File {
    (any row in result { row.file == file }) == any package in packages { fails_in(package, file) }
  }

  claim result.all_distinct(row => row.file)
  claim every at in 1..result.size { comes_before(result[at - 1], result[at]) }

  File.all
    .map(file => count_file(packages, file))
    .filter(row => row.failing > 0)
    .sorted_by(row => (-row.failing, row.file.path))
}
