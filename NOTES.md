# Notes

## Rules that must always hold
1. Every item appears exactly once, by name.
2. An item is inside the outlines of all the groups that it belongs to, and of no others.
3. A group that's wholly contained in another is drawn within it.
4. Groups that share no item never overlap.
5. Every patch of a group carries the group's name.
6. Nothing is hidden: no outline runs along another or through a name, and no name covers another.
7. An item with a colon is never drawn from an indented line unless it was in quotation marks.
8. Two names that differ in a visible character are never drawn as one.

## Other rules
- An outline has no holes. A group that surrounds an outsider leaves an opening.
- Of two groups with the same items, the one that's named first is drawn outside.
- Two groups that share an item may also overlap in places that have no items.
- Names are case-sensitive. Runs of white space count as one space, and canonically equivalent Unicode
  spellings are one name. A name can't be blank or hold a control character. One that has only
  invisible characters, such as a zero-width space, is blank.
- Names that differ only in invisible characters are one name, drawn as it was first spelled. A joiner,
  variation selector or tag does count after a character beyond ASCII, whose shape it may change.
- A line ends at LF, CR LF, CR or any other of Unicode's line breaks (VT, FF, NEL, LS and PS).
- A group may be named on several lines, an item that's listed twice counts once, and a line may end
  with a comma. An input with no items is refused.
- Items with the same memberships keep the order of the input. Long names wrap at spaces, and are
  never shortened.
- In finding a name's first letter, invisible characters don't count, even direction marks, and nor
  does the emoji ℹ. The stroke that stretches an Arabic word (tatweel) counts as an Arabic letter. A
  name in any other right-to-left script, such as Syriac or Thaana, is set left to right.
- Groups take twelve colors in the order in which they're named. Later groups reuse them with dashed
  and then dotted lines, and after 36 the styles repeat.
- The output may not be the input file, even if the shell opened one or both, as with `<` or `>>`.
  A run that fails leaves an existing `-o` picture as it was.

The owner has settled these:
- A group is split rather than cross a group with which it shares no item, or leave its container. A
  container is never widened to make a route.
- The search has a fixed length, even if a group is still split. A user who sees a split can raise
  `--effort`.
- A group with no items is refused.
- Widths are estimates, with the limit that README.md gives. No font is embedded, and no text is
  squeezed.
