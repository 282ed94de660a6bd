# Reviews

## 2027-01-07, at ecb4613

Tried on the built program: odd namespaces and names, some 25 encodings, DTDs and entities, 30,000
near-miss values against a model of the kinds, 700 drawn piles with one to three files out of order,
schemas edited by hand or cut short, `--kind`, links, pipes, overlapping operands, file names that
aren't UTF-8, 100,000 files, and single files of up to 1.1 GB. Nothing panicked.

### Bugs, worst first

**1. An external DTD's entity silently vanishes from an attribute.** Learn from 40 copies of

    <!DOCTYPE o SYSTEM "o.dtd"><o city="M&uuml;nchen" qty="2"/>

and then check

    <!DOCTYPE o SYSTEM "o.dtd"><o city="M&ouml;nchen" qty="1&frac12;"/>

- Right: such files are named and refused, as they are when the entity is in an element's text
  (NOTES.md). A list has only codes that the samples had, and a value only passes if its line takes
  it (rules 7 and 8).
- Seen: `learn` exits with 0, and writes `@city "Mnchen"` and `@qty integer`. The delivery passes,
  though its city is another and its quantity is 1½. A proper `<o city="München" qty="2"/>` fails.
  Likewise `c="&euro;"` is learned as `empty`. An external parameter entity in the DOCTYPE has the
  same effect.

**2. One file that's out of order hides another.** Learn from these 100 files, where `b a` stands
for `<r><b/><a/></r>`: 80 of `a b`, 13 of `a b c`, 5 of `a c`, one `c a` and one `b a`.

- Right: `/r: b comes before a (1 of 94 files)`, with its file, since SPEC.md has rare shapes listed.
  That's what is printed if the `c a` file is made `a c`. Neither of the gaps that README.md gave
  applies: only two files disagree, and 94 have both children.
- Seen: "No shape is rare.", and all three children are in `any order`, so `c b a` passes `check`.
  Five of the 700 drawn piles lost a rare order.
- Also with 92 of `a b`, 3 of `a p b`, 3 of `a q b`, one `b x a` and one `b a`. Here x, p and q are
  listed, but the `b a` file isn't. NOTES.md says that a rare few files with `b x a` "don't stop one
  with b a from being listed".

**3. An instruction that resembles the XML declaration sets the encoding.** This is unlikely in
practice. Learn with `--code a` from this UTF-8 file:

    <?xml-stylesheet href="a.xsl" encoding="windows-1252"?><a>é</a>

- Right: the code is `"é"`. The file has no declaration, and NOTES.md says that processing
  instructions are ignored.
- Seen: the code is `"Ã©"`, with no warning, and `<a>é</a>` then fails `check`.

### For the owner to decide

These follow README.md and NOTES.md, or aren't ruled out by them, but could hurt a user.

- **One long value turns off a list, and no file is named.** With 49 files of `open`, 49 of `paid`,
  one `Paid` and one `paid, but see the note from accounts`, the field is `text` and "No shape is
  rare." Then `void` passes `check`. `--code` helps only someone who knows to ask.
- **A wrong order isn't listed if fewer than 20 files have both children.** With 84 of `a b`, 15 of
  `a b c` and one `b c a`, "No shape is rare.", though 99 of 100 files have a before b.
- **`check` enforces an order that no sample showed.** After 20 files of `a z` and 20 of `a b`, a
  delivery with `a z b` fails. The schema doesn't show that this order was a guess.
- **A file that's named in two ways counts twice.** `learn s ./s` learns from 82 files where there
  are 41. Doubled counts can earn a field a list of codes.
- **`--kind name=text` also reaches a container called `name`,** so stray text in it passes `check`.
- **A range of hours is a `time`.** `09:00-17:00` is read as a time with a zone.
- **A UTF-8 byte order mark loses to the declaration.** With both the mark and
  `encoding="windows-1252"`, `é` is learned as `Ã©`, with no warning.
- **One very large file is costly.** 80 MB with 6 million elements took 48 s and 2.6 GB, for either
  command. A well-formed file with 1.1 GB of text is refused as "isn't XML: out of memory".
- **A link that leads out of a folder can print the toolchain's advice** on standard error, about
  package.stet and `Path.any_links`, which a user can't act on.
