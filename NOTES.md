# Notes

## Rules that must always hold
1. Every sample used for learning passes the resulting schema.
2. A child is marked required only if every observed parent had it.
3. The order in which samples are read never changes the schema.
4. A delivery passes only if it keeps to all that the schema says. So each value's line has that
   code, or a kind that takes it.
5. A rare shape, which may be a code or an order, is listed with exactly the files that have it. An
   order that meets README.md's rule is always listed, in whatever order the samples are read.
6. No sample is overwritten, and nothing that can't be read is left out without the user being told.
7. A learned list has exactly the codes that the samples had.
8. The values of fields that can't get a list, such as ids, don't pile up in memory.
9. `--kind` changes nothing that the schema says about a field that it doesn't name.
10. A value is read as the file has it, or the file is named and refused.

## Other rules

### Finding and saving files
- In a folder, .xml matches in any case, and other files are ignored.
- A file that has two names, as through a link, counts twice unless both are spelled the same way.
- A link that leads out of a folder isn't followed, and counts as one unreadable file whatever it's
  called, since there may be samples behind it. To have it followed, name it on the command line
  too, spelled as in the report. A link into a subfolder that can't be read is reported in the same
  words, since the two can't be told apart.
- Either command exits with 2 if an operand doesn't exist, or is a folder that can't be read.
- A sample that can't be read or isn't well-formed is named and left out, and the schema is still
  saved. If no sample is usable, or an operand doesn't exist, the old schema stays.
- A schema can't be saved over any file that begins like XML, since `learn -o *` would otherwise
  overwrite the first sample. Nor can it be saved under a name that ends in .xml.
- With `-o /dev/stdout`, the report goes to standard error.

### Reading XML
- A file may be in UTF-8, UTF-16 or any declared encoding that Python knows and that extends ASCII.
  Only the XML declaration declares one. After a UTF-8 byte order mark, a file is UTF-8 whatever it
  declares, and "isn't XML" if its bytes aren't.
- A file that uses an entity from an unread part of its DTD, such as `&nbsp;`, "isn't XML", and the
  reason names the entity. That goes for text, attributes and namespaces, directly or through
  another entity, and for an attribute's default, even one that no element needs.
- Comments, processing instructions and the order of attributes are ignored. All the text directly
  inside an element, between its children too, is one value.
- The whitespace that's ignored around a value, and that can't be around a code, is spaces, tabs,
  line breaks and form feeds. A no-break space is part of the value.
- A boolean is `true` or `false`. An integer may have a sign and leading zeros. A decimal has a
  point or an exponent. Dates and times are ISO 8601's `2026-12-31` and `09:30`, with optional
  seconds, and a datetime may have a space for its T. A zone is `Z` or `+01:00`, or after a time
  also `+0100` or `+01`. Anything else, such as `9,50`, `31/12/2026` or `20261231T0930`, is text.

### The schema
- Names are compared by namespace and not by prefix. The commonest root's namespace is the default.
- Children that were never seen together are put in order by name, and `check` enforces that order.
- Children that alternate, as in a b a b, are in an `any order` group, which is written in the order
  that seems most usual. A rare child between two others can sway that.
- Examples are real values from the samples, cut to 30 bytes, and codes are whole ones, so a schema
  is as confidential as the samples are.
- A code that's written twice on a line counts once.
- `learn` keeps each different sequence of an element's children, so its memory grows with how many
  there are. Longer runs of the same children add nothing.

### `--code` and `--kind`
- The root's own text is a field of the `document` block, so it can get a list of codes or a kind.
  `--kind` also matches a field that was always empty, such as a container.
- A name with a prefix never matches. If several of an option's names match nothing, all of them are
  named. Other mistakes in `--kind` are found before any sample is read, and only the first is
  named.

### Reports
- A rare shape is a child, attribute or root that appears, one that's missing or repeated, a kind of
  value, a code, or a child that's out of its usual order. Rare shapes don't change the exit code,
  and `--rare 0` lists none.
- The shapes with the fewest files are listed first. Among equal counts, a block's rare orders come
  after its fields' shapes and codes.
- Rarity counts files and not elements, out of those that have the parent, the field or both
  children. A file has both children even if they're in different parents of the same block, and one
  with `a b a` has them both ways around.
- Among children that have no usual order, an order is only listed if it meets README.md's rule.
- Where a b is usual and x is rare, a file with b x a is listed for x and not for its order.
- A code that isn't listed because its kind is still counts toward the tail of the other codes.
- The report and `check`'s messages spell a code as the schema does: whole, with `\u` escapes for
  what could control a terminal. A wrong value is cut to 30 bytes, so two long ones may look alike.
- `check` reports an unexpected element once, and nothing inside it. It reports a parent's wrong
  values where each first occurs, among its other problems.
