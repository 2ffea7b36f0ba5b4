# Reviews

## 2027-01-07, at 0d845e9

### What was tried
- 1,500 random lists of up to 20 groups and 70 items. A separate checker read the SVGs back and measured
  them against rules 1 to 6 in NOTES.md. It found nothing.
- 800 random sheets from a CSV writer, with each separator, quoted line breaks and `--only`. All agreed
  with a separate model.
- 1,500 sets of names with flags, joined emoji, accents and Indic, Thai and right-to-left letters,
  shortened with Node's grapheme splitter. Each picture matched `--shorten` byte for byte.
- By hand: the edges of N, invisible characters, markup in names, text that looks like a comment or a
  separator, repeated rows, links, full disks, and the program's own output as its input. A few pictures
  were looked at in Chromium.
- Sizes: 1,000 groups, 100 nested groups, a sheet of 5,000 columns with two chosen, and a name of 1 MB.
  The slowest was 50 groups of 500 items, at 13 seconds. Nothing panicked.

### Bugs
Both need unusual input.

1. **`--shorten` draws two different features alike if only one's emoji has a selector.**

       printf 'Free: ⭐ Priority support\nPro: ⭐\357\270\217 Priority onboarding\n' | tmp/main --shorten 12

   The second star is followed by U+FE0F, which pasted emoji often have, and which doesn't change how
   this one looks. Both names should stay whole, as they do without it: README.md says that a name stays
   whole "if it would otherwise read like another item in the picture", and rule 8 that names which
   differ in a visible character are never drawn as one. The program exits with 0, and both cards read
   `⭐ Priority…`. In Chromium they look the same, so Free and Pro seem to have the same feature.
   (NOTES.md's finer rule, that a selector counts after a character beyond ASCII, allows this, so it
   conflicts with rule 8 here.)

2. **A bad byte in a column that isn't chosen can get a valid cell refused.**

       printf 'Feature,Free,Notes\nCaf\357\277\275,yes,caf\351\n' | tmp/main --sheet --only Free

   The row's name is valid UTF-8, and ends with U+FFFD, as text that was once badly converted does. Only
   the Notes cell isn't UTF-8. It should draw `Caf�` in Free, as it does if the note is `cafe`: NOTES.md
   says that such bytes "are only refused in a cell that's used", and README.md that other columns "only
   have to split into cells". The program exits with 1 and `row 2: this isn't UTF-8 text`.

### For the owner to decide
Each of these follows the written rules, or has none, but could mislead. All exit with 0 and no message.

Shortening:
- **A cut can change a number.** At 12, `Storage: 100 GB` is drawn as `Storage: 10…`. It stays whole
  while another plan's `Storage: 10 GB` is drawn, and is cut once `--only` leaves that plan out.
- **Names that start alike aren't shortened at all,** though the ticket makes no exception. At 20,
  `Data residency in the European Union` and `Data residency in the United States` both stay whole.
  This is the first open question in NOTES.md.
- **A name that looks short enough can be cut.** At 11, the eleven letters of `Datenschutz`, with a soft
  hyphen among them, become `Datenschu…`. An invisible character just before the cut also keeps the
  space before it. This is the second open question.

Sheets:
- **A blank row can set the separator.** If a line with just a tab comes before `Feature,Free,Pro`, no
  groups are drawn, and the cards read `Boards,yes,yes`. Further down, the same line is skipped.
- **A no that isn't in the table puts its row inside the plan.** `✖️`, `❎`, `−` (minus) and `None` give
  cards such as `SSO: ✖️`. So does `❌` with the text selector U+FE0E, and `✔` with it gives `Boards: ✔︎`
  beside the other plans' `Boards`.
- **A repeated heading row is read as values,** and gives `Feature: Free` and `Feature: Pro`.

Lists:
- **Commenting out a plan gives its indented lines to the plan above.** With `Free: Boards`, then
  `# Pro: Boards`, then an indented `SSO`, SSO is drawn in Free. A plan named `#1 plan` does the same,
  and an indented `#channels, Chat` is dropped whole.
- **A comma in a number splits the item.** `1,000 API calls` gives `1` and `000 API calls`.

Other:
- **One feature can get two cards that look the same.** `⭐ Support` with and without U+FE0F is two items.
- **A title that isn't UTF-8 is accepted,** though a name isn't. With Latin-1's `Café`, the `é` becomes
  the private-use character U+10FEE9.
- **`cat plans.txt | tmp/main -o plans.txt` replaces the list with its picture.** The program can't see
  where a pipe comes from, but README.md only warns of `> FILE`.

## 2027-01-07, at 365290b

A second review of the same code, which looked where the first didn't.

### What was tried
- Outlines, measured along their curves against rules 1 to 6: all 218 ways in which three groups can
  overlap, none of which was split, and 400 pictures with one-letter, very wide and many-line names, at
  efforts 0 and 1.
- Text: 1.1 million code points, each in a name that was read back from the SVG. In Chromium, wrapped
  names of mixed direction were looked at, and 43 names in many scripts were measured against their cards.
- Input: 1,000 lists with quotes, indents, comments, mixed line ends and `--only`, against a separate
  model. 3,000 runs on the examples, most of them damaged or cut short, gave no panic and no broken SVG.
- Files and options: FIFOs, sockets, a terminal, closed and non-blocking streams, deleted files, dangling
  links, odd file names, eight runs saving to one file, and odd numbers and dashes in options. One, two
  and four cores gave the same picture.
- Sizes: a million blank rows, 16,384 columns, 1,000 groups over 30 items, and 2,940 memberships, which
  took 27 seconds, as README.md says. The slowest at the default effort was 100 groups over 1,000 items,
  at 31 seconds.

### Bugs
No new one was found. The two above are still there.

### For the owner to decide
Each of these follows the written rules, or has none. All but the last exit with 0 and no message. Those
that are likeliest to hurt come first.

- **`--shorten` can cut off a whole value, so that a plan seems to have what it lacks.** At 15, the row
  `Single sign-on,Not included,yes` draws `Single sign-on…` in Free. `Add-on` does the same. The rule on
  names that become alike doesn't help, since Pro's `Single sign-on` has no `…`.
- **A stray quotation mark in a sheet can swallow rows.** A ditto mark opens a quoted cell, and the next
  one closes it. This draws only Boards, and loses SSO and Chat, though Notes isn't even chosen:

      printf 'Feature,Free,Pro,Notes\nBoards,yes,yes,"\nSSO,yes,yes,\nChat,no,yes,"\n' |
        tmp/main --sheet --only Free --only Pro

  It's valid CSV, so it takes a sheet that was typed or pasted without quoting.
- **A column before the names is drawn in their place.** With the heading `ID,Feature,Free,Pro` and
  `--only Free --only Pro`, the cards read `1` and `2`, and no feature is named.
- **Arabic and Chinese commas don't separate items.** `مجاني: لوحات، تعليقات` gives one item, and so does
  `Free: 看板，评论`. Plans that share features are then drawn as sharing none. README.md describes Arabic
  names, but doesn't say that their lists need the ASCII comma.
- **A full-width colon gets past the check for a stray indent.** After `Free: Boards`, an indented
  `Pro：Boards, SSO` loses Pro, and draws SSO in Free.
- **A colon in a group's name can merge two plans.** `Pro (was: Team): Boards` and `Pro (was: Plus): SSO`
  give one group, `Pro (was`. README.md does ask for quotation marks here.
- **Typographic punctuation makes other names.** `Don’t track` and `Don't track` are two items, as is
  `Sign-on` with and without a non-breaking hyphen. `“Import, export”` is split at its comma.
- **Some marks that a user adds miss their capitals.** With `--no hayır`, a Turkish `HAYIR` is a value,
  and goes inside the plan. So does a Greek `ΟΧΙ` with `--no όχι`. Unticked `☐` and `#N/A` are values too.
- **A group can be split well below README.md's "about fifty memberships".** Take six plans and six
  areas, with one item for each pair. A plain table would split nothing, but one group is split with
  seeds 1 to 3, and at effort 100. Effort 1000 joins it, in 76 seconds.
- **Pasted "bold" letters leave their card,** within README.md's limit on widths. In Chromium,
  `𝐖𝐌𝐖𝐌 𝐦𝐦𝐦𝐦𝐦𝐦𝐦𝐦` sticks out by 20 pixels. Six of the emoji 🖥 without U+FE0F just reach the edge.
- **Two kinds of `-o` that can't be written exit with 2, and not 3:** a link to itself, and a name of 300
  letters. A missing folder gives 3.
