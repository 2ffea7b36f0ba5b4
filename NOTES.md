# Notes

## Open questions
- Should `--shorten` keep a closing direction mark? It's invisible, so it's dropped with the end of its
  label. If that label opened a right-to-left override (U+202E), the override then runs on into the
  value, whose characters are all there, but are shown backward.

## Rules that must always hold
1. Every item appears exactly once, by name. With `--only`, that's every item of the chosen groups,
   and no other appears. With `--shorten`, a long label may be cut.
2. An item is inside the outlines of all the groups that it belongs to, and of no others.
3. A group that's wholly contained in another is drawn within it.
4. Groups that share no item never overlap.
5. Every patch of a group carries the group's name.
6. Nothing is hidden: no outline runs along another or through a name, and no name covers another.
7. An item with a colon is never drawn from a list's indented line unless it was in quotation marks.
8. Two names that differ in a visible character are never drawn as one.
9. Each cell of a sheet that isn't a no gives its group exactly one item, and the group gets no other.
10. Choosing groups never changes which items a drawn group has.
11. The same groups and items, in the same order, give the same picture byte for byte, from a sheet,
    from a choice or from a list.
12. Without `--shorten`, no name is shortened. With `--shorten N`, only an item's label of more than N
    characters is.
13. A name is never cut in the middle of a character (a grapheme cluster).
14. Putting `#` at the start of a group's line never gives another group an item.
15. Shortening never removes or changes any part of a value.

## Other rules
- An outline has no holes. A group that surrounds an outsider leaves an opening.
- Of two groups with the same items, the one that's named first is drawn outside.
- Two groups that share an item may also overlap in places that have no items.
- Names are case-sensitive. Runs of white space count as one space, and canonically equivalent Unicode
  spellings are one name. A name can't be blank or hold a control character. One that has only
  invisible characters, such as a zero-width space, is blank.
- Names that differ only in invisible characters are one name, drawn as it was first spelled. A joiner,
  variation selector or tag does count after a character beyond ASCII, whose shape it may change. But
  the text and emoji selectors, U+FE0E and U+FE0F, never count, in a name or a sheet's mark.
- A line ends at LF, CR LF, CR or any other of Unicode's line breaks (VT, FF, NEL, LS and PS).
- A group may be named on several lines, an item that's listed twice counts once, and a line may end
  with a comma. An input with no items is refused.
- Items with the same memberships keep the order of the input. Long names wrap at spaces.
- Labels are compared as names are, and each item keeps its own spelling of its label. In asking whether
  a cut label reads like another, a zero-width non-joiner before `…` doesn't count.
- Invisible characters between a colon and its space don't keep it from ending the label. A space before
  the colon is part of the label, and counts toward N.
- A label also stays whole if two of its items would become one, as `Storage: 1` and `Storage : 1` would,
  or if its spellings would be cut differently, as when an invisible character splits a flag in two.
- For `--shorten`, spaces with only invisible characters between them count as one, and a space at a
  name's start or end, behind an invisible character, doesn't count.
- In finding a name's first letter, invisible characters don't count, even direction marks, and nor
  does the emoji ℹ. The stroke that stretches an Arabic word (tatweel) counts as an Arabic letter. A
  name in any other right-to-left script, such as Syriac or Thaana, is set left to right.
- The groups that are drawn take twelve colors in the order in which the input names them. Later
  groups reuse them with dashed and then dotted lines, and after 36 the styles repeat.
- The output may not be the input file, even if the shell opened one or both, as with `<` or `>>`.
  A run that fails leaves an existing `-o` picture as it was.

In a sheet:
- The first row is the first that isn't blank. A blank row may have any number of cells, but another
  row's count includes its cells in blank columns.
- As in a list, a quotation mark only quotes at the start of a cell. That goes for finding the
  separator too. A sheet with no separator has one column, of items in no group.
- Values are compared as names are, so `10 GB` and `10 gb` are two items. Two rows may have one name
  if they draw different items, as a heading `Storage` and a row of sizes do.
- A mark's case is ignored by Unicode's full folding, so `ß` matches `SS`. `x` and `×` are two marks.
- A no is content, so a row or column of noes needs a name.
- A mistake in a group is reported at the row that names the groups.
- With `--only`, every row still needs the right number of cells, and every quoted cell has to be
  closed, with nothing after it. Bytes that aren't UTF-8 are only refused in a cell that's used, or at
  the very start of the file, as in UTF-16.

The owner has settled these:
- With `--only`, a sheet's other columns count toward order and first spelling. So in the row
  `Seats,10,5,10`, `Seats: 10` comes before `Seats: 5` even if the first plan isn't drawn.
- A sheet's wholly blank first column is skipped like any other, so a table may start at B2. If the
  rows have no names at all, the first plan's column is then read as the names.
- A group is split rather than cross a group with which it shares no item, or leave its container. A
  container is never widened to make a route.
- The search has a fixed length, even if a group is still split. A user who sees a split can raise
  `--effort`.
- A group with no items is refused.
- Widths are estimates, with the limit that README.md gives. No font is embedded, and no text is
  squeezed.
- The other questions in REVIEWS.md's two reviews stay as the program has them. README.md gives the
  limits that are likeliest to hurt.
