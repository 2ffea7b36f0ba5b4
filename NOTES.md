# Notes

## Rules that must always hold
1. Every item appears exactly once, by name. With `--only`, that's every item of the chosen groups,
   and no other appears.
2. An item is inside the outlines of all the groups that it belongs to, and of no others.
3. A group that's wholly contained in another is drawn within it.
4. Groups that share no item never overlap.
5. Every patch of a group carries the group's name.
6. Nothing is hidden: no outline runs along another or through a name, and no name covers another.
7. An item with a colon is never drawn from a list's indented line unless it was in quotation marks.
8. Two names that differ in a visible character are never drawn as one.
9. Each cell of a sheet that isn't a no gives its group exactly one item, and the group gets no other.
10. Choosing groups never changes which items a drawn group has.
11. The same groups and items, in the same order, give the same picture byte for byte, from a sheet,
    from a choice or from a list.
12. A name is drawn whole, except that `--shorten N` may cut an item's label of more than N characters.
    A cut never splits a character (a grapheme cluster), or removes or changes any part of a value.
13. Putting `#` at the start of a group's line never gives another group an item.

## Other rules

### Names
- Names, labels and values are all compared in one way. Case matters, so `10 GB` and `10 gb` are two
  values. Runs of white space count as one space, and canonically equivalent Unicode spellings are the
  same. A name is drawn as it was first spelled.
- Invisible characters don't count in comparing names, in finding a name's first letter (even if they're
  direction marks), or between the colon and the space that end a label. The one exception is that a
  joiner, variation selector or tag tells names apart after a character beyond ASCII, whose shape it
  may change. The text and emoji selectors, U+FE0E and U+FE0F, never do, in a name or a sheet's mark.
- A name can't be blank or hold a control character. One that has only spaces and invisible characters
  is blank.
- For a name's direction, the emoji ℹ isn't a letter, and the stroke that stretches an Arabic word
  (tatweel) is an Arabic one. Other right-to-left scripts, such as Syriac and Thaana, are set left to
  right.

### Input and output
- A line ends at LF, CR LF, CR or any other of Unicode's line breaks (VT, FF, NEL, LS and PS).
- A group with no items is refused, and so is an input with none.
- In a list, a group may be named on several lines, an item that's listed twice counts once, and a line
  may end with a comma.
- The output may not be the input file, even if the shell opened one or both, as with `<` or `>>`.
  A run that fails leaves an existing `-o` picture as it was.

### Sheets
- The first row is the first that isn't blank, and a mistake in a group is reported there. A blank row
  may have any number of cells, but another row's count includes its cells in blank columns.
- The first column is the first that isn't wholly blank, so a table may start at B2. If the column
  for the rows' names is wholly blank, the first plan's column is read as the names.
- As in a list, a quotation mark only quotes at the start of a cell. That goes for finding the
  separator too. A sheet with no separator has one column, of items in no group.
- Two rows may have one name if they draw different items, as a heading `Storage` and a row of sizes do.
- A mark's case is ignored by Unicode's full folding, so `ß` matches `SS`. `x` and `×` are two marks.
- A no is content, so a row or column of noes needs a name.
- With `--only`, every row still needs the right number of cells, and every quoted cell has to be
  closed, with nothing after it. Bytes that aren't UTF-8 are only refused in a cell that's used, or at
  the very start of the file, as in UTF-16.
- With `--only`, the other columns still count toward order and first spelling. So in the row
  `Seats,10,5,10`, `Seats: 10` comes before `Seats: 5` even if the first plan isn't drawn.

### Labels, with `--shorten`
- A space before the colon is part of the label, and counts toward N. Spaces with only invisible
  characters between them count as one, and a space with only those between it and the name's start or
  end doesn't count.
- Each item keeps its own spelling of a label that it shares.
- A label stays whole for three reasons. The first is that it would read like another label, as
  README.md says, and for that a zero-width non-joiner before `…` doesn't count. The second is that two
  items would become one, as `Storage: 1` and `Storage : 1` would. The third is that its spellings
  would be cut differently, as when an invisible character splits a flag in two.

### The picture
- An outline has no holes. A group that surrounds an outsider leaves an opening.
- Of two groups with the same items, the one that's named first is drawn outside.
- Two groups that share an item may also overlap in places that have no items.
- A group is split rather than cross a group with which it shares no item, or leave its container. A
  container is never widened to make a route.
- `--effort` fixes the length of the search, which ends even if a group is still split.
- Items with the same memberships keep the order of the input.
- Long names wrap at spaces. No text is squeezed to fit, and no font is embedded.
- The groups that are drawn take twelve colors in the order in which the input names them. Later
  groups reuse them with dashed and then dotted lines, and after 36 the styles repeat.
