# Overlapping group outlines

This command draws a picture of groups that overlap, such as a product's plans and the features that
each one has. It arranges the items on a grid and draws a rounded outline around each group, so that you
can see what the groups share and which contain others. It reads a list or a spreadsheet, and writes an
SVG file that any browser can show.

## Getting started

Build the program from the project's top folder. This writes it to `tmp/main`.

    stet build

To draw a list, give each group a line with its name, a colon and its items.

    printf 'Free: Boards\nPro: Boards, Timeline\n' | tmp/main -o tmp/small.svg
    tmp/main examples/plans.txt --title "Features by plan" -o tmp/plans.svg

To draw a sheet, save it as CSV, with a column for each group and a row for each item, and add
`--sheet`. The second command picks three plans with `--only`, which also leaves out the Notes column.

    printf 'Feature,Free,Pro\nBoards,yes,yes\nTimeline,no,yes\n' | tmp/main --sheet -o tmp/sheet.svg
    tmp/main --sheet examples/plans.csv --only Free --only Starter --only Business -o tmp/slide.svg

The program reads standard input if you name no file, and takes these options.

| Option | What it does |
|-|-|
| `-o FILE` | Saves the picture instead of printing it. |
| `--title TEXT` | Adds a heading. |
| `--seed N` | Tries another arrangement. The same input and options always give the same picture. |
| `--effort N` | Searches for longer or shorter, from 0 to 1000. The default is 10. |
| `--sheet` | Reads a table from a spreadsheet, instead of a list. |
| `--yes WORD`, `--no WORD` | Adds a mark for a sheet's cells. Each may be repeated. |
| `--only NAME` | Draws just this group. It may be repeated. |
| `--shorten N` | Cuts items' labels to N characters, from 2 to 1000. Values stay whole. |

It exits with 1 for a mistake in the input, 2 for a wrong option or a file that can't be read, and 3
if the picture can't be written. It refuses, with 2, to write to its own input file.

## Lists

Each line names a group and lists its items. An item is in every group that lists it.

    # A comment
    Free: Boards, Comments
    Pro: Boards, Comments, "Import, export"
      Timeline, Dashboards
    : An item in no group

An indented line goes on with the group above. Put quotation marks around an item that has a comma,
a group that has a colon, or a name that would start a line with `#`. Inside them, `""` is one mark.

On an indented line, an item that has a colon needs them too, so that a stray space before
`Pro: Boards` is reported as a mistake. Elsewhere it doesn't, as in `Free: Support: email`.

To comment out a group, put `#` before its indented lines too. After an unindented comment that has a
colon, an indented line of items is refused, until the next line that starts a group or starts with a
colon. If the comment is only a note, indent it.

## Sheets

With `--sheet`, the input is a table in UTF-8, such as a spreadsheet saves as CSV.

    Feature,Free,Pro
    Boards,yes,yes
    Timeline,no,yes
    Storage,1 GB,10 GB

The first row names the groups, apart from its first cell, and each later row's first cell names an
item. Blank rows and wholly blank columns are skipped. The separator is the first comma, semicolon or
tab outside quotation marks. Quoting and names are as in a list, but a quoted cell may hold line
breaks, which count as spaces, and there are no comments or indents.

| A cell that holds | Means |
|-|-|
| `yes` `y` `true` `✓` `✔` `✅` | The row's item is in this group. |
| nothing, or `no` `n` `false` `n/a` `-` `–` `—` `✕` `✗` `✘` `❌` | It isn't. A row of noes is an item in no group. |
| `x` `×` | This is yes in some sheets and no in others, so it's refused until you say which, as with `--yes x`. |
| anything else | This is a value. The group gets an item such as `Storage: 10 GB`, which it shares with the groups that have the same value. |

`--yes` and `--no` override this table. Marks are compared as names are, but ignoring case. Join a
word that starts with a dash to its option, as in `--no=--`. Even `0` and `1` are values, so a sheet of
ones and zeros needs both options.

    printf 'Feature,Free,Pro\nBoards,1,1\nSSO,0,1\n' | tmp/main --sheet --yes 1 --no 0 -o tmp/ones.svg

Groups are in column order. Items are in row order, and left to right within a row.

A sheet is refused if a row has more or fewer cells than the first, a row or column has content but no
name, two groups have one name, a group has no items, or two rows would draw the same name. The
message gives the row's number as the spreadsheet shows it.

## Choosing groups

`--only` draws just the groups that it names, from a list or a sheet. Other items are left out, even
those in no group. Groups and items keep the input's order and first spelling, whatever the order of
the options. A name that no group has is a wrong option, and the message lists the groups.

A list is still checked whole. A sheet's other columns, such as Notes, only have to split into cells,
and the name of a row that isn't drawn isn't checked.

## Shortening names

An item's label is its name up to the first colon that a space follows, or all of it if there's none.
With `--shorten N`, a label of more than N characters is drawn as its first N − 1, less any space at
their end, and then `…`. The rest of the name is its value, and is drawn whole, in sheets and lists
alike. At 15, `Continuous integration minutes: 500` becomes `Continuous int…: 500`, and is drawn just
as if it had been typed so. Groups' names, the title and names in messages stay whole.

Items with the same label are cut alike. A label stays whole, with no message, if it would otherwise
read like a different label in the picture, whole or cut, whatever their values. At 12,
`Storage per seat` and `Storage per team` would both become `Storage per…`, so neither is shortened. If
a long label is still there, raise N or reword it so that it differs sooner.

## Limits

- Past about fifty different memberships (the sets of groups that items are in), the picture is right
  but hard to read. A group that can't be joined up is drawn as patches that each carry its name, and a
  higher `--effort` may join them.
- On four cores, a few dozen memberships take about a second, 3,000 about 25 seconds and 9,000 about
  100. The number of items matters less: 80,000 with one membership take a second, and 320,000 about 12.
- Only the ASCII comma and colon separate in a list, and `1,000` needs quotation marks.
- A sheet's names must be in its first column, and a no that isn't in the table above needs `--no`.
- A lone `"` at the start of a cell runs on to the next `"`, across rows.
- The program can't protect its input from `> FILE`, which the shell empties first, or from `-o` when
  the input comes through a pipe, as in `cat a.txt | tmp/main -o a.txt`.
- Widths are estimates, so a run of very wide characters, such as ⟹, can leave its card.
- Two different names can look alike, such as a Latin `A` and a Greek `Α`.
- A cut drops a closing direction mark. If a cut label opened a right-to-left override (U+202E), its
  value is shown backward, so `100` reads `001`. Remove the override, or don't shorten.

## What's proved, and what's tested

The proofs cover some of the steps between reading the input and drawing it, for runs that finish. The
finished picture is only tested. Below, "same" and "match" mean as the program compares names.

These are proved:
- No two items that were read have the same name, and no two groups do. Two items' names are still
  different after `--only` and `--shorten`.
- Once a name is tidied, all of it counts in comparing it, if it has no invisible characters.
- Within one row of a sheet, a cell that's read as a yes or a value gives its group exactly one item,
  and any other cell gives none.
- If `--only` is accepted for a list, exactly the named groups and their items are kept, in order.
- `--shorten` changes only items' names, and never what follows a colon and a space. A label that it
  counts as N characters or fewer stays whole, and no cut splits a character. If a label is cut, its
  items are all drawn with labels that match, and no other item is.
- Each item has one card, in a cluster of items that have exactly its groups. Each cluster is in exactly
  one cell of the grid.
- A group's cells hold its own items and no others. They lie within the cells of any group that contains
  it, and are shared only with groups that it shares an item with. This rests on the first check below.
- Outlines along the same side of the same cells each get their own lane, and a container's is outside.

Three things are checked on every run, and a failure would stop the program with exit code 101 and no
picture. A group only takes a cell that those rules allow, no outline goes around a hole, and a route
that was found between two patches can be added to their group.

These are only tested:
- The finished SVG keeps rules 1 to 6 in NOTES.md, and has the right text, colors and directions. The
  tests read back generated pictures of up to 30 items, and check just the memberships in ones of 500.
- The three checks never fail, and a group is only split where its placement leaves no way through.
- Lists, sheets and options are read or refused as this page says. That includes finding a sheet's cells,
  telling what they mean, putting its rows together and choosing its groups.
- A sheet, a choice and a list with the same groups and items give the same picture.
- Names are tidied and compared as NOTES.md says, so those that differ in a visible character stay apart.
- Labels are found, counted and cut as this page says, and only stay whole for the reasons in NOTES.md.
- The input isn't overwritten, and a failed or killed run leaves an existing `-o` picture as it was.
- The estimated widths are enough for emoji, and for Arial's symbols and its Latin, Greek and Cyrillic.

Nothing shows that the arrangement is the best one, or that a name fits its card in other fonts and
scripts.

## Unicode's fine points

For `--shorten`, a character is a Unicode grapheme cluster, so an accented letter, a flag or a family
emoji counts once. Spaces are tidied before they're counted. A character that's wholly invisible, such
as a soft hyphen, doesn't count. It stays in the part that's kept, but is dropped at that part's end.

A name's first letter sets its direction, for items, groups and the title. If that letter is of the
Hebrew or Arabic script, all of the name's lines are marked as right to left, and the viewer puts their
words in order. Digits, punctuation and emoji before it don't count. A name with no letter stays left to
right, and so does a Hebrew or Arabic name that starts with a Latin word.

NOTES.md has the finer rules, such as which spellings of a name count as the same.

## How it works

The code is in `src/`. A list (`list`) or a sheet (`rows`, `marks`, `sheet`) is read into a `Catalog`,
by the rules for names in `naming`, or is refused with a message from `mistakes`. `choice` carries out
`--only`. For `--shorten`, `labels` cuts one name, and `shortening` decides which labels stay whole.

Items with identical memberships form a cluster (`clusters`), which takes one cell of a grid. Each
group grows from its clusters through the free cells (`growth`, `corridors`). The borders are traced
(`tracing`), set side by side where they coincide (`lanes`), and rounded (`rounding`). A search
(`placement`) moves the clusters about to get few patches, few corners and short lines.

`stet prove` checks the proofs, and `stet test --scripts` runs the tests. The pictures that they compare
byte for byte are in `src/expected/`.
