# Reviews

## 2027-01-07, at ecb4613

Tried on the built program: odd namespaces and names, some 25 encodings, DTDs and entities, 30,000
near-miss values against a model of the kinds, 700 drawn piles with one to three files out of order,
schemas edited by hand or cut short, `--kind`, links, pipes, overlapping operands, file names that
aren't UTF-8, 100,000 files, and single files of up to 1.1 GB. Nothing panicked.

### Bugs, worst first

**1. An external DTD's entity silently vanishes from an attribute.** Learn from 40 copies of

    <!DOCTYPE o SYSTEM "o.dtd"><o city="M&uuml;nchen" qty="2"/>

and then check

    <!DOCTYPE o SYSTEM "o.dtd"><o city="M&ouml;nchen" qty="1&frac12;"/>

- Right: such files are named and refused, as they are when the entity is in an element's text
  (NOTES.md). A list has only codes that the samples had, and a value only passes if its line takes
  it (rules 7 and 8).
- Seen: `learn` exits with 0, and writes `@city "Mnchen"` and `@qty integer`. The delivery passes,
  though its city is another and its quantity is 1½. A proper `<o city="München" qty="2"/>` fails.
  Likewise `c="&euro;"` is learned as `empty`. An external parameter entity in the DOCTYPE has the
  same effect.

**2. One file that's out of order hides another.** Learn from these 100 files, where `b a` stands
for `<r><b/><a/></r>`: 80 of `a b`, 13 of `a b c`, 5 of `a c`, one `c a` and one `b a`.

- Right: `/r: b comes before a (1 of 94 files)`, with its file, since SPEC.md has rare shapes listed.
  That's what is printed if the `c a` file is made `a c`. Neither of the gaps that README.md gave
  applies: only two files disagree, and 94 have both children.
- Seen: "No shape is rare.", and all three children are in `any order`, so `c b a` passes `check`.
  Five of the 700 drawn piles lost a rare order.
- Also with 92 of `a b`, 3 of `a p b`, 3 of `a q b`, one `b x a` and one `b a`. Here x, p and q are
  listed, but the `b a` file isn't. NOTES.md says that a rare few files with `b x a` "don't stop one
  with b a from being listed".

**3. An instruction that resembles the XML declaration sets the encoding.** This is unlikely in
practice. Learn with `--code a` from this UTF-8 file:

    <?xml-stylesheet href="a.xsl" encoding="windows-1252"?><a>é</a>

- Right: the code is `"é"`. The file has no declaration, and NOTES.md says that processing
  instructions are ignored.
- Seen: the code is `"Ã©"`, with no warning, and `<a>é</a>` then fails `check`.

### For the owner to decide

These follow README.md and NOTES.md, or aren't ruled out by them, but could hurt a user.

- **One long value turns off a list, and no file is named.** With 49 files of `open`, 49 of `paid`,
  one `Paid` and one `paid, but see the note from accounts`, the field is `text` and "No shape is
  rare." Then `void` passes `check`. `--code` helps only someone who knows to ask.
- **A wrong order isn't listed if fewer than 20 files have both children.** With 84 of `a b`, 15 of
  `a b c` and one `b c a`, "No shape is rare.", though 99 of 100 files have a before b.
- **`check` enforces an order that no sample showed.** After 20 files of `a z` and 20 of `a b`, a
  delivery with `a z b` fails. The schema doesn't show that this order was a guess.
- **A file that's named in two ways counts twice.** `learn s ./s` learns from 82 files where there
  are 41. Doubled counts can earn a field a list of codes.
- **`--kind name=text` also reaches a container called `name`,** so stray text in it passes `check`.
- **A range of hours is a `time`.** `09:00-17:00` is read as a time with a zone.
- **A UTF-8 byte order mark loses to the declaration.** With both the mark and
  `encoding="windows-1252"`, `é` is learned as `Ã©`, with no warning.
- **One very large file is costly.** 80 MB with 6 million elements took 48 s and 2.6 GB, for either
  command. A well-formed file with 1.1 GB of text is refused as "isn't XML: out of memory".
- **A link that leads out of a folder can print the toolchain's advice** on standard error, about
  package.stet and `Path.any_links`, which a user can't act on.

## 2027-01-07, second review, at 14cbe82

**No new bug was found.** The code hasn't changed since the review above, so its three bugs stand.

Tried on the built program, where that review didn't look:
- **Text:** some 68,000 characters in codes and examples, and thousands in names and namespaces; 132
  encoding names, in UTF-8 and UTF-16 files; 4,600 drawn texts with comments, CDATA and entities,
  against their known values; names and values that resemble the schema's own words; and one
  document inside another.
- **Orders:** 2,900 drawn piles with one file out of order, among up to 26 children. An order was
  always listed if 20 files had both children. In those, and in 1,900 with up to five such files, no
  file was blamed for a proper order. Shuffling the files of the 1,900 changed neither the schema nor
  the shapes listed.
- **Files:** read errors and refused permission (both injected with strace), a folder moved or a file
  cut short during a run, signals, a killed parser, eight `learn`s saving to one path, a full disk,
  names that look alike, and a working folder with its own `xml` and `re` Python modules. No schema
  was damaged, and every file that failed to load was named.
- **Sizes:** 500 MB of long values (4 s, 27 MB), 20,000 namespaces, 100,000 different names, 200,000
  comments and a 60 MB attribute. The slowest was 5,000 files that each had 500 of 1,000 children in
  no order, which took 43 s to learn.

### For the owner to decide

These follow README.md and NOTES.md, or aren't ruled out by them, but could hurt a user. In the
first five, `learn` says "No shape is rare.", and `check` then passes the mistake.

- **A sixth typo hides the other five.** Take 100 files whose `status` is `open` or `paid`, except for
  one each of `Paid`, `PAID`, `payed`, `Open` and `OPEN`. All five are listed. Change one more file to
  `opne`, and none is, while all six go into the list of codes.
- **One typo can turn off a list.** Ten files each of `a`, `b`, `c` and `d` earn a list. Add one file
  with `A`, and there are too few files for five codes, so the field is `text` and `zzz` passes.
- **A choice isn't learned.** With 50 files of `<card/>`, 48 of `<cash/>`, one with neither and one
  with both, the schema has `card?` and `cash?`. Nor are pairs: among 99 files of `k v k v k v`, one
  `k v k k v` isn't listed, and `v v k` passes.
- **Blocks that share a name hide each other's mistakes.** `buyer/party/address` has a `zip` in 99 of
  100 files, and `seller/party/address` never has. Both are `party/address`, so the one buyer with no
  `zip` isn't listed.
- **A wrong value in a seldom-used field isn't listed.** Of 100 files, 18 have a decimal `fee` and one
  has `n/a`. The field is `decimal | text`, and `free` passes.
- **One subfolder that can't be read stops the whole run,** as a `lost+found` would. Both commands
  name it and exit with 2, so nothing is learned or checked. An unreadable file is just left out.
- **`check` says nothing of a folder's other files.** With `bad.xml.gz` and `bad.xml.txt` beside ten
  good files, it prints "10 of 10 files passed." and exits with 0.
- **The value of `xsi:type` is compared by its prefix.** After 20 files of `xsi:type="p:Card"`,
  `ns2:Card` in the same namespace fails, and `p:Card` in another namespace passes.
- **`--kind @flag=boolean` is refused for `0` and `1`,** which are booleans in XML Schema.
- **A UTF-16 file that declares `UTF16`, `UCS-2` or `ISO-10646-UCS-2` "isn't XML",** though `utf8`
  with no hyphen is accepted. For `UTF16`, the reason is "multi-byte encodings are not supported".
- **A small crafted file is costly.** One of 47 KB, whose DTD gives 500 default attributes to each of
  10,000 elements, took `check` 8 s and 840 MB.
- **Two failures exit with 101,** which README.md doesn't list: a full disk under standard output, and
  a parser that's killed. The second prints a panic, and doesn't name the file that was being read.
