# Overlapping group outlines

Arranges named items on a grid and draws a rounded outline around each group, as an SVG, so that you
can see which groups overlap and which contain others.

    stet build
    tmp/main examples/plans.txt --title "Features by plan" -o plans.svg
    printf 'Free: Boards\nPro: Boards, Timeline\n' | tmp/main > small.svg

| Option | |
|-|-|
| `-o FILE` | Saves the picture instead of printing it. |
| `--title TEXT` | Adds a heading. |
| `--seed N` | Tries another arrangement. The same input and options always give the same picture. |
| `--effort N` | Searches for longer or shorter, from 0 to 1000. The default is 10. |

It exits with 1 for a mistake in the input, 2 for a wrong option or a file that can't be read, and 3
if the picture can't be written. It refuses, with 2, to write to its own input file. That can't save
the input from `> FILE`, which the shell empties before the program starts.

## Input

Each line names a group and lists its items. An item is in every group that lists it.

    # A comment
    Free: Boards, Comments
    Pro: Boards, Comments, "Import, export"
      Timeline, Dashboards
    : An item in no group

An indented line goes on with the group above. Put quotation marks around an item that has a comma,
a group that has a colon, or a name that would start a line with `#`. Inside them, `""` is one mark.

On an indented line, an item that has a colon needs them too, so that a stray space before
`Pro: Boards` is reported as a mistake. Elsewhere it doesn't, as in `Free: Support: email`.

A name's first letter sets its direction, for items, groups and the title. If that letter is of the
Hebrew or Arabic script, all of the name's lines are set right to left. Digits, punctuation and emoji
before it don't count. A name with no letter stays left to right, and so does a Hebrew or Arabic name
that starts with a Latin word.

## How it works

Items with identical memberships form a cluster (`clusters`), which takes one cell of a grid. Each
group grows from its clusters through the free cells (`growth`, `corridors`), and is drawn as several
patches, each with its name, if it can't be joined up. The borders are traced (`tracing`), set side by
side where they coincide (`lanes`), and rounded (`rounding`). A search (`placement`) moves the clusters
about to get few patches, few corners and short lines.

A few dozen different memberships take about a second, 3,000 about 25 seconds and 9,000 about 100, on
four cores. The number of items matters less: 80,000 with one membership take a second, and 320,000
about 12. Past about fifty memberships, the picture is right but hard to read, and a group may be
split that a higher `--effort` would join.

## What's proved, and what's tested

Proved, for runs that finish:
- No two items that were read have the same name, and no two groups do.
- A name with no invisible characters is compared whole, once its spaces and its Unicode spelling have
  been tidied. That tidying, and the comparison of other names, are only tested.
- Each item is in exactly one cluster, which has exactly the item's groups, and has one card in that
  cluster's block.
- Every cluster is in exactly one cell of the grid, however the search moves them.
- On the grid, a cluster's cell is in the regions of exactly its groups, a contained group has no cell
  that its container lacks, and two groups have a cell in common only if they have an item in common.
  This rests on a check, made each time that a region takes a cell, that the cell is open to it.
- Where two outlines follow the same side of the same cells, they get different lanes, with a gap
  between them. If one group contains the other, the container gets the outer lane.

The proofs start from the items as they were read, and stop at cells and lanes. None is about
positions in pixels, or about the SVG. Nor do they say that every patch gets an outline, or that an
outline follows its region.

Checked on every run, where a failure would stop the program with exit code 101 and no picture:
- No traced outline is the edge of a hole.
- A corridor that was found can be added to its region.

Only tested:
- That those two checks never fail, and that a group is only split where the placement and the other
  regions leave it no way through. The regions are compared with a plain flood fill, for every
  placement of two groups on a few tiny grids, and for tangles of up to 1,000 clusters.
- Tracing, breaking names into lines, and all the way from cells and lanes to the SVG. The tests read
  finished SVGs back, for generated groups of up to 30 items in shuffled placements, and measure them
  against rules 1 to 6 in NOTES.md. That covers where each name's letters are, the title, the colors,
  and what's painted over what. In pictures of 500 items, they only check that each is shown once,
  inside exactly its own outlines.
- Which names are marked as right to left in the SVG. Putting their words in order is left to the
  viewer.
- That names which differ in a visible character stay apart. Every visible character in Unicode is
  tried at the start, middle and end of a name.
- Reading the input, including the rule on indented colons, refusing an output that would overwrite
  it, and that a failed or killed run leaves an existing `-o` picture as it was.

Neither: that the arrangement is the best one, and that a name fits its card in every font and script.
Widths are estimates, and are only tested for emoji, and for Arial's symbols and its Latin, Greek and
Cyrillic letters. A run of very wide characters from another font, such as ⟹, can leave its card.
