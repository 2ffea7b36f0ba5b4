# Overlapping group outlines

Arranges named items on a grid and draws a rounded outline around each group, as an SVG, so that you
can see which groups overlap and which contain others.

    stet build
    tmp/main examples/plans.txt --title "Features by plan" -o plans.svg
    printf 'Free: Boards\nPro: Boards, Timeline\n' | tmp/main > small.svg

| Option | |
|-|-|
| `-o FILE` | Saves the picture instead of printing it. |
| `--title TEXT` | Adds a heading. |
| `--seed N` | Tries another arrangement. The same input and options always give the same picture. |
| `--effort N` | Searches for longer or shorter, from 0 to 1000. The default is 10. |

It exits with 1 for a mistake in the input, 2 for a wrong option or a file that can't be read, and 3
if the picture can't be written.

## Input

Each line names a group and lists its items. An item is in every group that lists it.

    # A comment
    Free: Boards, Comments
    Pro: Boards, Comments, "Import, export"
      Timeline, Dashboards
    : An item in no group

An indented line goes on with the group above. Put quotation marks around an item that has a comma,
a group that has a colon, or a name that would start a line with `#`. Inside them, `""` is one mark.

## How it works

Items with identical memberships form a cluster (`clusters`), which takes one cell of a grid. Each
group grows from its clusters through the free cells (`growth`, `corridors`), and is drawn as several
patches, each with its name, if it can't be joined up. The borders are traced (`tracing`), set side by
side where they coincide (`lanes`), and rounded (`rounding`). A search (`placement`) moves the clusters
about to get few patches, few corners and short lines.

A few dozen different memberships take about a second, 3,000 about 25 seconds and 9,000 about 100, on
four cores. The number of items hardly matters. Past about fifty memberships, the picture is right
but hard to read.

## What's proved, and what's tested

Proved:
- Every item is in a cluster that has exactly the item's groups.
- On the grid, a cluster's cell is in the regions of exactly its groups, a contained group has no cell
  that its container lacks, and two groups have a cell in common only if they have an item in common.
  This rests on a check, made each time that a region takes a cell, that the cell is open to it.
- Where two lines meet along one side of a row or column, the later one gets a lane further in, with
  a gap between them.

Only tested: reading the input, putting each cluster on the grid exactly once, that regions have no
holes, that patches are joined where they can be, and all the way from cells to the SVG, including
the order of the lanes and the names on patches. The tests read finished SVGs back, for generated
groups in shuffled placements, and measure their shapes against every rule in NOTES.md.

Neither: that the arrangement is the best one, and that a name fits its card in every font. Widths are
estimated for Arial or Helvetica.
