# Reviews

## 2027-01-07, at 0d845e9

### What was tried
- 1,500 random lists of up to 20 groups and 70 items. A separate checker read the SVGs back and measured
  them against rules 1 to 6 in NOTES.md. It found nothing.
- 800 random sheets from a CSV writer, with each separator, quoted line breaks and `--only`. All agreed
  with a separate model.
- 1,500 sets of names with flags, joined emoji, accents and Indic, Thai and right-to-left letters,
  shortened with Node's grapheme splitter. Each picture matched `--shorten` byte for byte.
- By hand: the edges of N, invisible characters, markup in names, text that looks like a comment or a
  separator, repeated rows, links, full disks, and the program's own output as its input. A few pictures
  were looked at in Chromium.
- Sizes: 1,000 groups, 100 nested groups, a sheet of 5,000 columns with two chosen, and a name of 1 MB.
  The slowest was 50 groups of 500 items, at 13 seconds. Nothing panicked.

### Bugs
Both need unusual input.

1. **`--shorten` draws two different features alike if only one's emoji has a selector.**

       printf 'Free: ⭐ Priority support\nPro: ⭐\357\270\217 Priority onboarding\n' | tmp/main --shorten 12

   The second star is followed by U+FE0F, which pasted emoji often have, and which doesn't change how
   this one looks. Both names should stay whole, as they do without it: README.md says that a name stays
   whole "if it would otherwise read like another item in the picture", and rule 8 that names which
   differ in a visible character are never drawn as one. The program exits with 0, and both cards read
   `⭐ Priority…`. In Chromium they look the same, so Free and Pro seem to have the same feature.
   (NOTES.md's finer rule, that a selector counts after a character beyond ASCII, allows this, so it
   conflicts with rule 8 here.)

2. **A bad byte in a column that isn't chosen can get a valid cell refused.**

       printf 'Feature,Free,Notes\nCaf\357\277\275,yes,caf\351\n' | tmp/main --sheet --only Free

   The row's name is valid UTF-8, and ends with U+FFFD, as text that was once badly converted does. Only
   the Notes cell isn't UTF-8. It should draw `Caf�` in Free, as it does if the note is `cafe`: NOTES.md
   says that such bytes "are only refused in a cell that's used", and README.md that other columns "only
   have to split into cells". The program exits with 1 and `row 2: this isn't UTF-8 text`.

### For the owner to decide
Each of these follows the written rules, or has none, but could mislead. All exit with 0 and no message.

Shortening:
- **A cut can change a number.** At 12, `Storage: 100 GB` is drawn as `Storage: 10…`. It stays whole
  while another plan's `Storage: 10 GB` is drawn, and is cut once `--only` leaves that plan out.
- **Names that start alike aren't shortened at all,** though the ticket makes no exception. At 20,
  `Data residency in the European Union` and `Data residency in the United States` both stay whole.
  This is the first open question in NOTES.md.
- **A name that looks short enough can be cut.** At 11, the eleven letters of `Datenschutz`, with a soft
  hyphen among them, become `Datenschu…`. An invisible character just before the cut also keeps the
  space before it. This is the second open question.

Sheets:
- **A blank row can set the separator.** If a line with just a tab comes before `Feature,Free,Pro`, no
  groups are drawn, and the cards read `Boards,yes,yes`. Further down, the same line is skipped.
- **A no that isn't in the table puts its row inside the plan.** `✖️`, `❎`, `−` (minus) and `None` give
  cards such as `SSO: ✖️`. So does `❌` with the text selector U+FE0E, and `✔` with it gives `Boards: ✔︎`
  beside the other plans' `Boards`.
- **A repeated heading row is read as values,** and gives `Feature: Free` and `Feature: Pro`.

Lists:
- **Commenting out a plan gives its indented lines to the plan above.** With `Free: Boards`, then
  `# Pro: Boards`, then an indented `SSO`, SSO is drawn in Free. A plan named `#1 plan` does the same,
  and an indented `#channels, Chat` is dropped whole.
- **A comma in a number splits the item.** `1,000 API calls` gives `1` and `000 API calls`.

Other:
- **One feature can get two cards that look the same.** `⭐ Support` with and without U+FE0F is two items.
- **A title that isn't UTF-8 is accepted,** though a name isn't. With Latin-1's `Café`, the `é` becomes
  the private-use character U+10FEE9.
- **`cat plans.txt | tmp/main -o plans.txt` replaces the list with its picture.** The program can't see
  where a pipe comes from, but README.md only warns of `> FILE`.
