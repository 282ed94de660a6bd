# Notes

## Open questions
- **Is `name` in `customer` the same element as `name` in `item`?** The spec says "for every
  element". Here an element is known by its own name and its parent's, so those two get separate
  rules, and an element that nests in itself still gets a finite schema.
- **How rare is rare?** The spec gives no number. Here it's at most 5% of the files that could have
  shown the shape.
- **Should a rare shape pass `check`?** It's often a mistake, but every sample has to pass, so the
  schema allows it. To forbid it, mend or remove those files and learn again, or edit the schema.

## Rules that must always hold
1. Every sample used for learning passes the resulting schema.
2. A child is marked required only if every observed parent had it.
3. The order in which samples are read never changes the schema.
4. A delivery passes only if it keeps to all that the schema says.
5. A rare shape is listed with exactly the files that have it.
6. No sample is overwritten, and none that can't be read is left out without my being told.
