// Specs and lemmas on which samples pass a test, and how many. A file's number is its position
// among the samples.
import ./elements { Document, Element }

// The numbers of the samples whose elements pass a test, each once and in order.
pub spec fn files_where(samples: [Document], passes: fn([Element]) -> Bool) -> [Int] {
  range_list(0, samples.size).filter(file => passes(samples[file].elements))
}

// Claims range over every Int. `files.has` only takes a Size, so it would panic on the others.
pub spec fn has_file(files: [Size], file: Int) -> Bool {
  any other in files { other == file }
}

pub spec fn only_if(is_wanted: Bool, file: Int) -> [Int] {
  if is_wanted { [file] } else { [] }
}

pub proof fn last_is_added(samples: [Document], file: Int, passes: fn([Element]) -> Bool) {
  require file >= 0, samples.size == file + 1
  claim files_where(samples, passes)
    == files_where(samples[..file], passes) + only_if(passes(samples[file].elements), file)

  filter_same(
    range_list(0, file),
    at => passes(samples[at].elements),
    at => passes(samples[..file][at].elements),
  )
}

// A set of the files that pass a test is as large as their count.
pub proof fn set_counted(files: Set<Size>, samples: [Document], passes: fn([Element]) -> Bool) {
  require every file in files.keys() { file < samples.size and passes(samples[file].elements) }
  require every file, sample in samples {
    if passes(sample.elements) {
      any other in files.keys() { other == file }
    }
  }

  claim files.size == samples.count(sample => passes(sample.elements))

  spec wanted = files_where(samples, passes)
  prove every file: Int {
    wanted.has(file) == (0 <= file < samples.size and passes(samples[file].elements))
  }

  same_size(files, wanted)
}

// A set of some of the files that pass a test is no larger than their count.
pub proof fn subset_counted(files: Set<Size>, samples: [Document], passes: fn([Element]) -> Bool) {
  require every file in files.keys() { file < samples.size and passes(samples[file].elements) }
  claim files.size <= samples.count(sample => passes(sample.elements))

  spec wanted = files_where(samples, passes)
  prove every file: Int {
    wanted.has(file) == (0 <= file < samples.size and passes(samples[file].elements))
  }

  pigeonhole(files.keys().map(file => Int(file)), file => file, wanted)
}

proof fn same_size(files: Set<Size>, wanted: [Int]) {
  require wanted.all_distinct(file => file)
  require every file in files.keys() { wanted.has(file) }
  require every file in wanted {
    any other in files.keys() { other == file }
  }

  claim files.size == wanted.size

  spec numbers = files.keys().map(file => Int(file))
  pigeonhole(numbers, file => file, wanted)
  pigeonhole(wanted, file => file, numbers)
}
