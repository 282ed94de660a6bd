// The samples pass the schema that's inferred from them. These show that they still do once it has
// its kinds from `--kind`, and its lists.
part of survey

proof fn samples_pass_with_kinds(
  schema: Schema,
  learned: Schema,
  forced: KindOptions,
  seen: [Element],
) {
  require schema.sets_kinds_in(learned, forced), forced.fits(seen)
  require every element in seen { learned.allows(element) }
  claim every element in seen { schema.allows(element) } by {
    if schema.rules.get(element.place) is some(rule) {
      kinds_allow(rule, learned.rules[element.place], forced, element.fields)
    }
  }
}

proof fn sample_passes_with_lists(
  survey: Survey,
  schema: Schema,
  plain: Schema,
  element: Element,
  forced: KindOptions,
) {
  require survey.counts.seen.has(element), plain.allows(element), plain.has_no_codes()
  require schema.differs_only_by_lists(plain), survey.justifies_codes_in(schema, forced)
  claim schema.allows(element)

  prove any sample in survey.samples { sample.elements.has(element) }
  prove every field in element.fields {
    field.kind == :empty or is_code(survey.samples, element.place, field.name, field.value)
  }

  if schema.rules.get(element.place) is some(rule) {
    lists_allow(rule, plain.rules[element.place], element.fields)
  }
}
