// Which files have each of a field's codes, and which have any of several.
import ./elements { Document, Element, Field, Place }
import ./file_lists { files_where, last_is_added, only_if, set_counted }

pub spec fn gives_code(fields: [Field], name: Text, code: Text) -> Bool {
  any field in fields {
    field.name == name and field.value == code and field.kind != :empty
  }
}

pub spec fn has_code(elements: [Element], place: Place, name: Text, code: Text) -> Bool {
  any element in elements {
    element.place == place and gives_code(element.fields, name, code)
  }
}

pub spec fn is_code(samples: [Document], place: Place, name: Text, code: Text) -> Bool {
  any sample in samples { has_code(sample.elements, place, name, code) }
}

pub spec fn files_with_code(samples: [Document], place: Place, name: Text, code: Text) -> [Int] {
  opaque
  files_where(samples, elements => has_code(elements, place, name, code))
}

pub proof fn with_code_means(samples: [Document], place: Place, name: Text, code: Text) {
  claim every file: Int {
    files_with_code(samples, place, name, code).has(file)
      == (0 <= file < samples.size and has_code(samples[file].elements, place, name, code))
  }
}

pub proof fn one_more_with_code(
  samples: [Document],
  added: Document,
  place: Place,
  name: Text,
  code: Text,
) {
  claim files_with_code(samples + [added], place, name, code)
    == files_with_code(samples, place, name, code)
      + only_if(has_code(added.elements, place, name, code), samples.size)

  last_is_added(samples + [added], samples.size, elements => has_code(elements, place, name, code))
}

// For each of a field's codes, the files that have it, in ascending order.
pub type FilesByCode = Map<Text, List<Size>>

pub spec fn files_of(by_code: FilesByCode, code: Text) -> [Int] {
  if by_code.get(code) is some(files) { files } else { [] }
}

// It has just the codes and files that a search of the samples would find.
pub spec fn is_complete(
  by_code: FilesByCode,
  samples: [Document],
  place: Place,
  name: Text,
) -> Bool {
  (every _, files in by_code { not files.is_empty() }) and every code: Text {
    files_of(by_code, code) == files_with_code(samples, place, name, code)
  }
}

pub proof fn complete_means(by_code: FilesByCode, samples: [Document], place: Place, name: Text) {
  require is_complete(by_code, samples, place, name)
  claim every code: Text { by_code.has(code) == is_code(samples, place, name, code) }
}

pub spec fn count_with_any(samples: [Document], place: Place, name: Text, codes: [Text]) -> Int {
  samples.count(sample => any code in codes { has_code(sample.elements, place, name, code) })
}

pub fn files_with_any(by_code: FilesByCode, codes: [Text]) -> Set<Size> {
  claim is_union(result, by_code, codes)

  var files = Set<Size>()
  for at, code in codes {
    invariant is_union(files, by_code, codes[..at])

    files.extend(by_code[code])
  }

  files
}

pub spec fn is_union(files: Set<Size>, by_code: FilesByCode, codes: [Text]) -> Bool {
  (every file in files.keys() {
    any code in codes { files_of(by_code, code).has(file) }
  })
    and every code in codes {
      by_code.get(code) is some(its) and every file in its { files.has(file) }
    }
}

pub proof fn union_means(
  files: Set<Size>,
  by_code: FilesByCode,
  codes: [Text],
  samples: [Document],
  place: Place,
  name: Text,
) {
  require is_complete(by_code, samples, place, name), is_union(files, by_code, codes)
  claim files.size == count_with_any(samples, place, name, codes)

  prove every code in codes {
    every file: Int {
      files_of(by_code, code).has(file)
        == (0 <= file < samples.size and has_code(samples[file].elements, place, name, code))
    }
  } by {
    with_code_means(samples, place, name, code)
  }

  set_counted(files, samples, elements => any code in codes {
    has_code(elements, place, name, code)
  })
}
