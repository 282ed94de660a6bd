# Notes

## Open questions
- **Should a file be refused if its DOCTYPE gives an attribute a default after using a parameter
  entity,** as in `%e;<!ATTLIST o c CDATA "x">`? The parser ignores that default, as XML requires,
  since the unread entity might have given another. So `<o/>` has no `c`, which strains rule 12. But
  a file that uses no unknown entity is to be read as before, so it isn't refused.

## Rules that must always hold
1. Every sample used for learning passes the resulting schema.
2. A child is marked required only if every observed parent had it.
3. The order in which samples are read never changes the schema.
4. A delivery passes only if it keeps to all that the schema says.
5. A rare shape is listed with exactly the files that have it.
6. No sample is overwritten, and nothing that can't be read is left out without my being told.
7. A learned list has exactly the codes that the samples had.
8. A value never passes `check` unless its line has that code, or a kind that takes it.
9. A rare code is listed with exactly the files that have it.
10. The values of fields that can't get a list, such as ids, don't pile up in memory.
11. `--kind` changes nothing that the schema says about a field that it doesn't name.
12. A value is read as the file has it, or the file is named and refused.
13. An order that meets README.md's rule for rare orders is listed with exactly its files, in
    whatever order the samples are read.

## Other rules
- An element is known by its own name and its parent's, so `name` in `customer` and `name` in `item`
  get separate rules.
- A rare shape or code passes `check`. To forbid it, mend or remove those files and learn again, or
  edit the schema.
- A file that has two names, as through a link, counts twice unless both are spelled the same way.
- Children that were never seen together are put in order by name, and `check` enforces that order.
- A file has both children of an order even if they're in different parents of the same block. One
  with `a b a` has them both ways around.
- A sample that can't be read or isn't well-formed is named and left out, and the schema is still
  saved. If no sample is usable, or an operand doesn't exist, the old schema stays.
- A subfolder that can't be read counts as one unreadable file, whatever it holds. If it's named on
  the command line, either command exits with 2. A link to something inside it counts as another,
  and is reported as leading out of the folder, since the two can't be told apart.
- A schema can't be saved over any file that begins like XML, since `learn -o *` would otherwise
  overwrite the first sample. Nor can it be saved under a name that ends in .xml.
- With `-o /dev/stdout`, the report goes to standard error.
- In a folder, .xml matches in any case, and other files are ignored. A link that leads out of the
  folder isn't followed, and counts as one unreadable file whatever it's called, since there may be
  samples behind it. To have it followed, name it on the command line too, spelled as in the
  report.
- A file may be in UTF-8, UTF-16 or any declared encoding that Python knows and that extends ASCII.
  Only the XML declaration declares one. After a UTF-8 byte order mark, a file is UTF-8 whatever it
  declares, and "isn't XML" if its bytes aren't.
- An external DTD isn't read. Nor is a parameter entity, or, unless the file is `standalone`, any
  declaration after one is used. So a file that uses an entity from there, such as `&nbsp;`, "isn't
  XML", and the reason names the entity. That goes for text, attributes and namespaces, directly or
  through another entity, and for an attribute's default, even one that no element needs.
- Whitespace around a value, comments, processing instructions and the order of attributes are
  ignored. All the text directly inside an element, between its children too, is one value.
- A boolean is `true` or `false`. An integer may have a sign and leading zeros. A decimal has a
  point or an exponent. Dates and times are ISO 8601's `2026-12-31` and `09:30`, with optional
  seconds, and a datetime may have a space for its T. A zone is `Z` or `+01:00`, or after a time
  also `+0100` or `+01`. Anything else, such as `9,50`, `31/12/2026` or `20261231T0930`, is text.
- Children that alternate, as in a b a b, are in an `any order` group, which is written in the order
  that seems most usual. A rare child between two others can sway that.
- Names are compared by namespace and not by prefix. The commonest root's namespace is the default.
- Examples are real values from the samples, cut to 30 bytes, and codes are whole ones, so a schema
  is as confidential as the samples are.
- A rare shape is a child, attribute or root that appears, one that's missing or repeated, a kind of
  value, a code, or a child that's out of its usual order. Those with the fewest files are listed
  first, and they don't change the exit code. `--rare 0` lists none.
- Among equal counts, a block's rare orders come after its fields' shapes and codes.
- Rarity counts files and not elements, out of those that have the parent, the field or both
  children. So at 5% it takes 20 such files for anything to be rare.
- A kind isn't listed as rare if it would pass as a usual one, as an integer does among decimals.
  Nor is an order, among children that have no usual one, unless it meets the rule for rare orders.
- "b comes before a" means directly before. So where a b is usual and x is rare, a file with b x a
  is listed for x and not for its order. It still counts as having b before a under the rule for
  rare orders.
- `learn` keeps each different sequence of an element's children, so its memory grows with how many
  there are. Longer runs of the same children add nothing.
- `check` reports an unexpected element once, and nothing inside it.
- The root's own text is a field of the `document` block, so it can get a list of codes too.
- If several `--code` names match nothing, all of them are named. One with a prefix never matches.
- `--kind` matches the root too, and a field that was always empty, such as a container. If several
  of its names match nothing, all of them are named. Other mistakes in it are found before any sample
  is read, and only the first is named.
- A field's rare kinds are judged by its values and not by `--kind`. So under `--kind zip=text`, one
  text among many integers is still listed.
- A code that isn't listed because its kind is still counts toward the tail of the other codes.
- The report and `check`'s messages spell a code as the schema does: whole, with `\u` escapes for
  what could control a terminal. A wrong value is cut to 30 bytes, so two long ones may look alike.
- `check` reports a parent's wrong values where each first occurs, among its other problems.
- A code that's written twice on a line counts once.
- The whitespace that can't be around a code is what's ignored around a value: spaces, tabs, line
  breaks and form feeds. A no-break space is part of the code.
