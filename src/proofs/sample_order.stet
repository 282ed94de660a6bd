// Proves that the order in which the samples are read never changes the schema.
part of survey

// The same documents in any order, and under any names, give the same text byte for byte.
pub proof fn order_never_matters(a: Survey, b: Survey, forced: KindOptions) {
  require is_permutation(a.samples, b.samples), a.files.size > 0
  require forced.fits(a.counts.seen), forced.fits(b.counts.seen)
  require identical(a.codes.options, b.codes.options)
  claim if a.learn(forced) returns first {
    if b.learn(forced) returns second { first.text == second.text }
  }

  same_outline(a, b, forced)
}

proof fn same_outline(a: Survey, b: Survey, forced: KindOptions) {
  require is_permutation(a.samples, b.samples), identical(a.codes.options, b.codes.options)
  require forced.fits(a.counts.seen), forced.fits(b.counts.seen)
  claim if a.outline(forced) returns first {
    if b.outline(forced) returns second { identical(first, second) }
  }

  same_elements(a.samples, b.samples)
  same_prefixes(a, b)
  if a.outline(forced) returns _ and b.outline(forced) returns _ {
    spec left = infer(a.counts)
    spec right = infer(b.counts)
    prove every place: Place { identical(left.rules.get(place), right.rules.get(place)) } by {
      rules_ignore_order(a.counts, b.counts, place)
    }

    equal_schemas_sort_alike(left, right)
    spec plain = a.inferred_with_kinds(forced)
    prove identical(plain, b.inferred_with_kinds(forced))
    same_lists(a, b, fields_of(plain), forced)
    same_comments(a, b, a.lists(fields_of(plain), forced))
    same_root_counts(a, b, plain.rules[document_place].slots.keys())
  }
}

proof fn same_elements(a: [Document], b: [Document]) {
  require is_permutation(a, b)
  claim is_permutation(elements_of(a), elements_of(b))

  prove every element: Element {
    elements_of(a).count_of(element) == elements_of(b).count_of(element)
  } by {
    // An element's count is a sum over the samples, and a sum is the same in any order.
    counted_by_sample(a, element)
    counted_by_sample(b, element)
    permutation_sum(a, b, sample => sample.elements.count_of(element))
  }
}

proof fn counted_by_sample(samples: [Document], element: Element) {
  claim elements_of(samples).count_of(element)
    == samples.sum(sample => sample.elements.count_of(element))
}

proof fn same_prefixes(a: Survey, b: Survey) {
  require is_permutation(a.samples, b.samples)

  spec left = a.prefixes.keys().sorted()
  spec right = b.prefixes.keys().sorted()
  claim identical(left, right)

  permutation_has_same_items(a.samples, b.samples)
  prove every prefix: Prefix { a.prefixes.has(prefix) == b.prefixes.has(prefix) }
  permutation_distinct(left, a.prefixes.keys(), prefix => prefix)
  permutation_distinct(right, b.prefixes.keys(), prefix => prefix)
  same_members_sorted(left, right, (x, y) => x < y)
}

proof fn same_lists(a: Survey, b: Survey, fields: [(Place, Text)], forced: KindOptions) {
  require is_permutation(a.samples, b.samples), identical(a.codes.options, b.codes.options)
  claim if a.lists(fields, forced) returns first {
    if b.lists(fields, forced) returns second { identical(first, second) }
  }

  if a.lists(fields, forced) returns left and b.lists(fields, forced) returns right {
    prove every at, field in fields { identical(left[at].codes, right[at].codes) } by {
      if forced_kind(forced, field.1) is none {
        lists_ignore_order(
          left[at].codes,
          right[at].codes,
          a.samples,
          b.samples,
          field.0,
          field.1,
          a.codes.options,
        )
      }
    }
  }
}

proof fn same_comments(a: Survey, b: Survey, fields: [FieldList]) {
  require is_permutation(a.counts.seen, b.counts.seen)
  claim if a.comments(fields) returns first {
    if b.comments(fields) returns second { identical(first, second) }
  }

  prove every field in fields {
    if a.comment(field) returns first {
      if b.comment(field) returns second { first == second }
    }
  } by {
    order_leaves_no_trace(a.counts, b.counts, field.place)
    examples_ignore_order(a.examples, b.examples, field.place, field.name, Kind.all)
  }
}

proof fn same_root_counts(a: Survey, b: Survey, roots: [Text]) {
  require is_permutation(a.counts.seen, b.counts.seen)
  claim if a.root_counts(roots) returns first {
    if b.root_counts(roots) returns second { identical(first, second) }
  }

  order_leaves_no_trace(a.counts, b.counts, document_place)
}
