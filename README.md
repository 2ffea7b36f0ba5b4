# Overlapping group outlines

Arranges named items on a grid and draws a rounded outline around each group, as an SVG, so that you
can see which groups overlap and which contain others.

    stet build
    tmp/main examples/plans.txt --title "Features by plan" -o plans.svg
    printf 'Free: Boards\nPro: Boards, Timeline\n' | tmp/main > small.svg
    tmp/main --sheet examples/plans.csv --only Free --only Starter --only Business -o slide.svg

| Option | |
|-|-|
| `-o FILE` | Saves the picture instead of printing it. |
| `--title TEXT` | Adds a heading. |
| `--seed N` | Tries another arrangement. The same input and options always give the same picture. |
| `--effort N` | Searches for longer or shorter, from 0 to 1000. The default is 10. |
| `--sheet` | Reads a table from a spreadsheet, instead of a list. |
| `--yes WORD`, `--no WORD` | Adds a mark for a sheet's cells. Each may be repeated. |
| `--only NAME` | Draws just this group. It may be repeated. |
| `--shorten N` | Cuts items' labels to N characters, from 2 to 1000. Values stay whole. |

It exits with 1 for a mistake in the input, 2 for a wrong option or a file that can't be read, and 3
if the picture can't be written. It refuses, with 2, to write to its own input file. That can't save
the input from `> FILE`, which the shell empties before the program starts.

## Lists

Each line names a group and lists its items. An item is in every group that lists it.

    # A comment
    Free: Boards, Comments
    Pro: Boards, Comments, "Import, export"
      Timeline, Dashboards
    : An item in no group

An indented line goes on with the group above. Put quotation marks around an item that has a comma,
a group that has a colon, or a name that would start a line with `#`. Inside them, `""` is one mark.

On an indented line, an item that has a colon needs them too, so that a stray space before
`Pro: Boards` is reported as a mistake. Elsewhere it doesn't, as in `Free: Support: email`.

To comment out a group, put `#` before its indented lines too. After an unindented comment that has a
colon, an indented line of items is refused, until the next line that starts a group or starts with a
colon. If the comment is only a note, indent it.

A name's first letter sets its direction, for items, groups and the title. If that letter is of the
Hebrew or Arabic script, all of the name's lines are set right to left. Digits, punctuation and emoji
before it don't count. A name with no letter stays left to right, and so does a Hebrew or Arabic name
that starts with a Latin word.

## Sheets

With `--sheet`, the input is a table in UTF-8, such as a spreadsheet saves as CSV.

    Feature,Free,Pro
    Boards,yes,yes
    Timeline,no,yes
    Storage,1 GB,10 GB

The first row names the groups, apart from its first cell, and each later row's first cell names an
item. Blank rows and wholly blank columns are skipped. The separator is the first comma, semicolon or
tab outside quotation marks. Quoting and names are as in a list, but a quoted cell may hold line
breaks, which count as spaces, and there are no comments or indents.

| A cell that holds | Means |
|-|-|
| `yes` `y` `true` `✓` `✔` `✅` | The row's item is in this group. |
| nothing, or `no` `n` `false` `n/a` `-` `–` `—` `✕` `✗` `✘` `❌` | It isn't. A row of noes is an item in no group. |
| `x` `×` | Yes in some sheets and no in others, so it's refused until you say which, as with `--yes x`. |
| anything else | A value. The group gets an item such as `Storage: 10 GB`, which it shares with the groups that have the same value. |

`--yes` and `--no` override this table. Marks are compared as names are, but ignoring case. Join a
word that starts with a dash to its option, as in `--no=--`. Even `0` and `1` are values, so to draw a
sheet of ones and zeros, write:

    tmp/main --sheet --yes 1 --no 0 matrix.csv -o matrix.svg

Groups are in column order. Items are in row order, and left to right within a row.

A sheet is refused if a row has more or fewer cells than the first, a row or column has content but no
name, two groups have one name, a group has no items, or two rows would draw the same name. The
message gives the row's number as the spreadsheet shows it.

## Choosing groups

`--only` draws just the groups that it names, from a list or a sheet. Other items are left out, even
those in no group. Groups and items keep the input's order and first spelling, whatever the order of
the options. A name that no group has is a wrong option, and the message lists the groups.

A list is still checked whole. A sheet's other columns, such as Notes, only have to split into cells,
and the name of a row that isn't drawn isn't checked.

## Shortening names

An item's label is its name up to the first colon that a space follows, or all of it if there's none.
With `--shorten N`, a label of more than N characters is drawn as its first N − 1, less any space at
their end, and then `…`. The rest of the name is drawn whole, in sheets and lists alike. At 15,
`Continuous integration minutes: 500` becomes `Continuous int…: 500`, and is measured, wrapped and
given its direction as if it had been typed so.

A character is a Unicode grapheme cluster, so an accented letter, a flag or a family emoji counts once.
One that's wholly invisible, such as a soft hyphen, doesn't count. It stays in the part that's kept,
but is dropped at that part's end. Spaces are tidied first. Groups' names, the title and names in
messages stay whole.

Items with the same label are cut alike. A label stays whole, with no message, if it would otherwise
read like a different label in the picture, whole or cut, whatever their values. At 12,
`Storage per seat` and `Storage per team` would both become `Storage per…`, so neither is shortened. If
a long label is still there, raise N or reword it so that it differs sooner.

## Limits

- Only the ASCII comma and colon separate in a list, and `1,000` needs quotation marks.
- A sheet's names must be in its first column, and a no that isn't in the table above needs `--no`.
- A lone `"` at the start of a cell runs on to the next `"`, across rows.
- Input that comes through a pipe can be overwritten by `-o`, as in `cat a.txt | tmp/main -o a.txt`.
- A cut drops a closing direction mark. If a cut label opened a right-to-left override (U+202E), its
  value is shown backward, so `100` reads `001`. Remove the override, or don't shorten.

## How it works

Items with identical memberships form a cluster (`clusters`), which takes one cell of a grid. Each
group grows from its clusters through the free cells (`growth`, `corridors`), and is drawn as several
patches, each with its name, if it can't be joined up. The borders are traced (`tracing`), set side by
side where they coincide (`lanes`), and rounded (`rounding`). A search (`placement`) moves the clusters
about to get few patches, few corners and short lines.

A few dozen different memberships take about a second, 3,000 about 25 seconds and 9,000 about 100, on
four cores. The number of items matters less: 80,000 with one membership take a second, and 320,000
about 12, from a list or a sheet. Past about fifty memberships, the picture is right but hard to read,
and a group may be split that a higher `--effort` would join.

## What's proved, and what's tested

The proofs cover some steps between reading the input and drawing it. None is about the SVG or about
positions in pixels, so the finished picture is only tested. So is reading the input and the options,
apart from what's listed here.

Proved of names and choices, for runs that finish:
- No two items that were read have the same name, and no two groups do.
- Every character counts when names are compared, if they have no invisible characters. Their spaces
  and Unicode spelling are tidied first.
- In a row of a sheet, each yes or value gives its group exactly one item, and the row gives that group
  no other. Finding the cells and their groups, telling a yes from a no or a value, spelling the items,
  and putting the rows together are only tested.
- If `--only` is accepted for a list, exactly the groups that it names are kept, in the input's order.
  Each keeps exactly its items, in their order, and no other item is kept. A sheet uses the same proved
  steps, but that it uses them correctly is only tested.
- `--shorten N` changes nothing but items' names. Whatever follows a colon and a space in a name is
  still at its end, unchanged. That this holds with an invisible character between the two is only tested.
- A label of N characters or fewer stays whole. A longer one is cut after N − 1 or N − 2 whole
  characters, unless one of its items clashes with another item. Every visible character counts, and
  nothing else does but spaces. Where a label or a character ends, which spaces count, that the shorter
  cut is only made to drop a space, and that the only clashes are those above and in NOTES.md, are only
  tested.
- If a label is cut, all of its items are drawn with labels that match, and no other item is.
- Names that were different before shortening are still different after it.

In these, "same", "different" and "match" mean as the program compares names. Its tidying, and which
invisible characters it ignores, are only tested. Two names that it tells apart can still look alike,
such as a Latin `A` and a Greek `Α`.

Proved of the arrangement, for runs that finish:
- Each item has one card, in one cluster, and that cluster has exactly the item's groups.
- Every cluster is in exactly one cell of the grid, however the search moves them.
- A group's region, which is the cells that it has grown into, holds its own clusters and no others.
  It lies within the region of any group that contains it, and shares cells only with groups that it
  shares an item with. This rests on the first of the checks below.
- Outlines that follow the same side of the same cells each get a lane of their own. If one group
  contains the other, the container gets the outer lane. That the lanes are far enough apart to see is
  only tested.

Checked on every run, where a failure would stop the program with exit code 101 and no picture:
- A region only takes a cell that those rules allow it.
- No outline goes around a hole in its region.
- A corridor that was found to join two patches can be added to their region.

Only tested:
- That those three checks never fail, and that a group is only split where the placement and the other
  regions leave it no way through. The regions are compared with a plain flood fill, for every
  placement of two groups on a few tiny grids, and for tangles of up to 1,000 clusters.
- That every patch gets an outline that follows its border, how names break into lines, and the rest
  of the way to the SVG. The tests read finished SVGs back, for generated groups of up to 30 items in
  shuffled placements, and measure them against rules 1 to 6 in NOTES.md. That covers where each name's
  letters are, the title, the colors, and what's painted over what. In pictures of 500 items, they only
  check that each is shown once, inside exactly its own outlines.
- Which names are marked as right to left in the SVG. Putting their words in order is left to the
  viewer.
- That names which differ in a visible character stay apart. Every visible character in Unicode is
  tried at the start, middle and end of a name.
- That a sheet, a choice and a list with the same groups and items give the same picture, and which
  sheets and choices are refused. Generated sheets are compared with a plain model and with their lists,
  and the pictures of one with 20,000 rows are compared byte for byte.
- That a shortened name gives the same picture as if it had been typed that way. The pictures of 20,000
  names, with and without values, half of which have to stay whole, are compared byte for byte.
- Reading the input, including the rules on indented colons and commented-out groups, refusing an
  output that would overwrite it, and that a failed or killed run leaves an existing `-o` picture as
  it was.

Neither: that the arrangement is the best one, and that a name fits its card in every font and script.
Widths are estimates, and are only tested for emoji, and for Arial's symbols and its Latin, Greek and
Cyrillic letters. A run of very wide characters from another font, such as ⟹, can leave its card.
