// Gives each field of a schema the list of codes that it should have, if any.
part of survey

// A field whose kind is forced has no list. Any other has the one that the rules for codes give it.
spec fn Survey.should_list(
  self,
  list: [Text],
  place: Place,
  name: Text,
  forced: KindOptions,
) -> Bool {
  if forced_kind(forced, name) is none {
    is_right_list(list, @samples, place, name, @codes.options)
  } else {
    list.is_empty()
  }
}

// A field has a list exactly if the rules give it one, and that has just the samples' codes.
spec fn Survey.justifies_codes_in(self, schema: Schema, forced: KindOptions) -> Bool {
  every place, rule in schema.rules {
    every name, slot in rule.slots {
      any list: List<Text> {
        slot.has_just_codes(list) and @should_list(list, place, name, forced)
      }
    }
  }
}

fn fields_of(schema: Schema) -> List<(Place, Text)> {
  claim are_fields_of(result, schema)

  var fields = List<(Place, Text)>()
  for place, rule in schema.rules {
    invariant every done, its in schema.rules {
      _rest.has(done) or every name, _ in its.slots { fields.has((done, name)) }
    }

    fields.append(rule.slots.keys().map(name => (place, name)))
  }

  fields
}

spec fn are_fields_of(fields: [(Place, Text)], schema: Schema) -> Bool {
  every place, rule in schema.rules {
    every name, _ in rule.slots { fields.has((place, name)) }
  }
}

fn Survey.lists(self, fields: [(Place, Text)], forced: KindOptions) -> List<FieldList> {
  claim @decides_each_field(result, fields, forced)

  fields.map(((place, name)) => FieldList { place, name, codes: @list(place, name, forced) })
}

// There's an entry for each of `fields`, in order, with the codes that it should list.
spec fn Survey.decides_each_field(
  self,
  lists: [FieldList],
  fields: [(Place, Text)],
  forced: KindOptions,
) -> Bool {
  lists.size == fields.size and every at, list in lists {
    (list.place, list.name) == fields[at]
      and @should_list(list.codes, list.place, list.name, forced)
  }
}

fn Survey.list(self, place: Place, name: Text, forced: KindOptions) -> List<Text> {
  claim @should_list(result, place, name, forced)

  if forced.kind_for(name) is not none { return [] }
  seen = @sightings[place]
  proof sightings.showing_counted(@samples, place, :holds(name, :text))
  @codes.list(place, name, seen.showing(:holds(name, :text)).size)
}

proof fn lists_are_right(
  survey: Survey,
  schema: Schema,
  plain: Schema,
  fields: List<(Place, Text)>,
  lists: List<FieldList>,
  forced: KindOptions,
) {
  require are_fields_of(fields, plain), survey.decides_each_field(lists, fields, forced)
  require schema.differs_only_by_lists(plain), schema.takes_codes_from(lists)
  claim survey.justifies_codes_in(schema, forced)

  prove are_fields_of(fields, schema)
}
