# Notes

## Open questions
- **Is `name` in `customer` the same element as `name` in `item`?** The spec says "for every
  element". Here an element is known by its own name and its parent's, so those two get separate
  rules, and an element that nests in itself still gets a finite schema.
- **How rare is rare?** The spec gives no number. Here it's at most 5% of the files that could have
  shown the shape.
- **Should a rare shape pass `check`?** It's often a mistake, but every sample has to pass, so the
  schema allows it. To forbid it, mend or remove those files and learn again, or edit the schema.
- **Should a file that has two names count twice?** It does now, unless both are spelled the same
  way. So a link `latest.xml` to the one odd file of 20, or `learn . 29.xml`, makes that 2 of 21,
  and it's no longer rare. Counting it once would leave one of its names out of the report.
- **Should `check` enforce an order that no sample showed?** If `a` and `b` were never seen
  together, they're put in order by name, and a delivery with `b a` fails. Allowing both orders
  would take an `any order` group, which also lets in orders that the samples rule out.
- **Should every `any order` that hangs on a few files be reported?** Now an order is only rare
  among the files that have both children, and only neighbors are compared. So among 300 files with
  `a b` and 300 with `b c`, one with `b c a` frees the order of all three, and isn't listed. Nor is
  one `b a` beside ten `a b`, however many files have just one of them. Listing those would also
  blame children that are seldom together and really have no order.

## Rules that must always hold
1. Every sample used for learning passes the resulting schema.
2. A child is marked required only if every observed parent had it.
3. The order in which samples are read never changes the schema.
4. A delivery passes only if it keeps to all that the schema says.
5. A rare shape is listed with exactly the files that have it.
6. No sample is overwritten, and none that can't be read is left out without my being told.

## Other rules
- A sample that can't be read or isn't well-formed is named and left out, and the schema is still
  saved. If no sample is usable, or an operand doesn't exist, the old schema stays.
- A schema can't be saved over any file that begins like XML, since `learn -o *` would otherwise
  overwrite the first sample. Nor can it be saved under a name that ends in .xml.
- With `-o /dev/stdout`, the report goes to standard error.
- In a folder, .xml matches in any case, and other files are ignored. A link that leads out of the
  folder isn't followed, and counts as one unreadable file whatever it's called, since there may be
  samples behind it. To have it followed, name it on the command line too, spelled as in the
  report.
- A file may be in UTF-8, UTF-16 or any declared encoding that Python knows and that extends ASCII.
  An external DTD isn't read, so text with one of its entities, such as `&nbsp;`, "isn't XML".
- Whitespace around a value, comments, processing instructions and the order of attributes are
  ignored. All the text directly inside an element, between its children too, is one value.
- A boolean is `true` or `false`. An integer may have a sign and leading zeros. A decimal has a
  point or an exponent. Dates and times are ISO 8601's `2026-12-31` and `09:30`, with optional
  seconds, and a datetime may have a space for its T. A zone is `Z` or `+01:00`, or after a time
  also `+0100` or `+01`. Anything else, such as `9,50`, `31/12/2026` or `20261231T0930`, is text.
- Children that alternate, as in a b a b, are in an `any order` group, which is written in the order
  that seems most usual. A rare child between two others can sway that.
- Names are compared by namespace and not by prefix. The commonest root's namespace is the default.
- Examples are real values from the samples, cut to 30 bytes, so a schema is as confidential as they
  are.
- A rare shape is a child, attribute or root that appears, one that's missing or repeated, a kind of
  value, or a child that's out of its usual order. Those with the fewest files are listed first, and
  they don't change the exit code. `--rare 0` lists none.
- Rarity counts files and not elements, out of those that have the parent, the field or both
  children. So at 5% it takes 20 such files for anything to be rare.
- A kind isn't listed as rare if it would pass as a usual one, as an integer does among decimals.
  Nor is an order, among children that have no usual one.
- "b comes before a" means directly before. So where a b is usual and x is rare, a file with b x a
  is listed for x and not for its order. A rare few such files don't stop one with b a from being
  listed.
- `check` reports an unexpected element once, and nothing inside it.
