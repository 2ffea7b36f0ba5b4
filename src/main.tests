// These tests run the real main on a simulated machine. They're grouped by subject.
import server/scenarios { CommandResult, check_all_or_nothing, read_file, run_command, write_file }
import ./picture { writings }

const plans = "Free: Boards\nPro: Boards, R&D <beta>\n"

fn with_tool(scene: fn()) {
  scenarios.run(main, autostart: false, files: [("in", plans)], scene)
}

const expected_pictures = embed "expected/"

// Returns the result of a run that prints, byte for byte, one of the pictures in expected/.
fn printed(file_name: Str) -> CommandResult {
  (_, bytes) = expected_pictures.first_where(((name, _)) => name == file_name)
    else panic("there's no such picture")
  CommandResult { stdout: bytes.utf8() else panic("a picture is UTF-8") }
}

fn failure(exit_code: u8, message: Str) -> CommandResult {
  CommandResult { exit_code, stderr: "outlines: {message}\n" }
}

// ---- Files and failures ----

test "a file and standard input give the same picture, printed or saved" with scenarios {
  with_tool(() => {
    picture = run_command("in").stdout
    expect picture.starts_with("<svg ") and picture.ends_with("</svg>\n")
    expect picture.count(">Boards<") == 1 and picture.count(">R&amp;D &lt;beta&gt;<") == 1
    expect run_command("", input: plans) == CommandResult { stdout: picture }
    expect run_command("-", input: plans) == CommandResult { stdout: picture }
    expect run_command("in -o out.svg") == CommandResult {}
    expect read_file("out.svg") == picture
  })
}

test "each failure has its message and exit code, and saves nothing" with scenarios {
  with_tool(() => {
    expect run_command("-o out.svg", input: "X: a\nY:")
      == failure(1, "line 2: this group has no items")
    expect run_command("-o out.svg", input: "") == failure(1, "there are no items to draw")
    expect run_command("x -o out.svg") == failure(2, "\"x\": no such file or folder")
    expect run_command("in --title= -o out.svg") == failure(2, "--title: a name is blank")
    expect run_command("in -o ./in") == failure(2, "the picture would overwrite the input")
    expect run_command("in -o x/out.svg") == failure(3, "\"x/out.svg\": no such file or folder")
    expect read_file("out.svg") is none and read_file("in") == plans
  })
}

test "bad input leaves an existing picture as it was" with scenarios {
  with_tool(() => {
    write_file("out.svg", "old")
    expect run_command("-o out.svg", input: "X: a\nY:").exit_code == 1
    expect run_command("x -o out.svg").exit_code == 2
    expect run_command("in --title= -o out.svg").exit_code == 2
    expect read_file("out.svg") == "old"
  })
}

test "a kill or a failing disk leaves the old picture or the whole new one" with scenarios {
  with_tool(() => {
    write_file("out.svg", "old")
    check_all_or_nothing("in --effort 0 -o out.svg")
  })
}

// ---- The title, directions and the search ----

test "a title is drawn" with scenarios {
  with_tool(() => {
    expect run_command("in --title Plans").stdout.count(">Plans<") == 1
  })
}

test "a name or title that starts in Hebrew or Arabic is set right to left" with scenarios {
  title = "תכונות של Pro"
  group = "תוכנית Pro"
  items: List<Text> = [
    "تصدير إلى Excel",
    "תמיכה 24/7!",
    "5 משתמשי API",
    "API פתוח",
    "24/7",
  ]
  with_tool(() => {
    write_file("in", "{group}: {items.join(", ")}\n")
    expect run_command("in -o out.svg --title '{title}'") == CommandResult {}
    drawn = writings(read_file("out.svg") else panic("it was just saved"))
    expect drawn.map(name => name.text()) == [title, group] + items
    expect drawn.map(name => name.is_right_to_left) == [true, true, true, true, true, false, false]
  })
}

test "the seed and the effort are read, and the effort's range is checked" with scenarios {
  with_tool(() => {
    input = "X: a, b, c, d\nY: b, d, e, f\nZ: c, d, f, g"
    expect run_command("--effort 1 --seed 2", input: input)
      != run_command("--effort 1", input: input)
    expect run_command("--effort 2", input: input) != run_command("--effort 1", input: input)
    expect run_command("in --effort 0").stdout.contains(">Boards<")
    expect run_command("in --effort 1001").exit_code == 2
  })
}

test "a group that can't be joined up is drawn as patches" with scenarios {
  var input = ""
  for utility in ["Gas", "Power", "Water"] {
    for house in 1..=3 { input.add("{utility} {house}: {utility}, House {house}\n") }
  }

  with_tool(() => {
    expect run_command("", input: input) == printed("search_split_group.svg")
  })
}

test "a seed and an effort fix the picture, even with twin groups and a 13th style" with scenarios {
  var input = """
    Free: a, ab, ac, abc
    Pro: b, ab, bc, abc
    Team: c, ac, bc, abc
    Team yearly: abc, bc, ac, c

    """
  for number in 1..=9 { input.add("Add-on {number}: Extra {number}\n") }

  with_tool(() => {
    expect run_command("--seed 7 --effort 2", input: input) == printed("search_seed_and_effort.svg")
  })
}

// ---- Lists ----

test "items with colons are drawn whole" with scenarios {
  input = "Free: Support: email\n  \"Export: PDF\", Boards\n  # Pro: later\n"
  with_tool(() => {
    expect run_command("", input: input) == printed("list_colons.svg")
  })
}

test "names that differ in a sign are drawn apart" with scenarios {
  with_tool(() => {
    expect run_command("", input: "Pro: C, Email\nPro+: C, C++, E-mail\n")
      == printed("list_signs.svg")
  })
}

test "a stray indent before a group is refused, with its line and both ways out" with scenarios {
  (input, line) = each(
    ("Free: Boards\n Pro: Boards, Timeline\n", 2),
    ("Free: Boards\n\tSales, marketing: Leads\n", 2),
    ("Free: Boards\n  Comments\n\n  : Roadmap\n", 4),
    ("Free: Boards\n \"Tier: 2\": Boards, Timeline\n", 2),
  )
  message = "an indented item has a colon: remove the indent, or put the item in quotation marks"
  with_tool(() => {
    expect run_command("", input: input) == failure(1, "line {line}: {message}")
  })
}

test "a commented-out plan's indented line is refused, with both ways out" with scenarios {
  (input, line) = each(
    ("Free: Boards\n# Pro: Boards\n  SSO\n", 3),
    ("Free: Boards\n# Pro: Boards\n# Back in March\n\n  SSO\n", 5),
  )
  message = "this indented line follows a comment that has a colon: comment it out too, or else indent the comment"
  with_tool(() => {
    expect run_command("", input: input) == failure(1, "line {line}: {message}")
  })
}

test "a comment that leaves no indented line in doubt is skipped" with scenarios {
  input = """
    # Plans: 2027
    Free: Boards
    # Added in March
      Chat
      # Later: SSO
      Export
    # Pro: Boards
      # SSO
    Team: Boards
      Audit log

    """
  with_tool(() => {
    expect run_command("", input: input) == printed("list_comments.svg")
  })
}

// ---- Sheets ----

test "a sheet is read as a spreadsheet saves it" with scenarios {
  input = concat([
    "\u{feff}Feature,Free,Pro,Team,\r\n",
    "Boards,Yes,✔\u{fe0f},TRUE,\r\n",
    "\"Import,\nexport\",—,y,✓,\r\n",
    ",,,,\r\n",
    "Limits,,,,\r\n",
    "# of seats,1,10,10,\r\n",
    "Support,no,yes,Priority,\r\n",
  ])
  with_tool(() => {
    write_file("plans.csv", input)
    expect run_command("--sheet plans.csv") == printed("sheet_as_saved.svg")
  })
}

test "a sheet may have semicolons and its own marks" with scenarios {
  input = ";Basis;Plus\nBoards;X;Ja\nImport, Export;nein;x\nSpeicher;0,5 GB;0,5 GB\n"
  with_tool(() => {
    expect run_command("--sheet --yes x --yes ja --no Nein", input: input)
      == printed("sheet_own_marks.svg")
  })
}

test "an emoji's selector doesn't tell marks or groups apart" with scenarios {
  input = "Feature,Free,Pro ⭐\u{fe0f},Team\nBoards,✔\u{fe0e},✔\u{fe0f},✔\nSSO,❌\u{fe0e},✔,✔\n"
  with_tool(() => {
    expect run_command("--sheet --only Free --only 'Pro ⭐'", input: input)
      == printed("sheet_selectors.svg")
  })
}

test "a mistake in a sheet is reported with its row, and nothing is drawn" with scenarios {
  (input, message) = each(
    (
      "Feature,Free,Pro\n\"Import\nand export\",✓,✓\n\nTimeline,x,✓\n",
      `row 4: x under "Free" may mean yes or no: say which with --yes x or --no x`,
    ),
    (
      "Feature,Free,Pro\nBoards,yes,yes\nCredits,1,000,\n",
      "row 3: this row has 4 cells, but the first has 3",
    ),
    ("\nFeature,Free,Pro\nBoards,no,yes\n", `row 2: the group "Free" has no items`),
    (
      "Feature,Free,Pro\nStorage,1 GB,10 GB\nBoards,yes,yes\nStorage: 10 GB,yes,no\n",
      `row 4: "Storage: 10 GB" is also drawn by row 2`,
    ),
  )
  with_tool(() => {
    expect run_command("--sheet", input: input) == failure(1, message)
  })
}

test "a wrong --yes or --no is a wrong option" with scenarios {
  with_tool(() => {
    expect run_command("in --yes x") == failure(2, "--yes and --no need --sheet")
    expect run_command("in --no x") == failure(2, "--yes and --no need --sheet")
    expect run_command("in --sheet --no=") == failure(2, "--no: the word is blank")
    expect run_command("in --sheet --no X --yes x")
      == failure(2, `"X" is given to both --yes and --no`)
  })
}

// ---- Choosing groups, with --only ----

test "two groups are chosen from a list" with scenarios {
  input = """
    Free: Comments, Boards, Ads
    Pro: Boards, Comments
    Team: Audit log, Boards, Comments
    : Roadmap

    """
  with_tool(() => {
    expect run_command("--only Team --only Pro --only Team", input: input)
      == printed("only_list.svg")
  })
}

test "an unknown group is a wrong option, and a list is still checked whole" with scenarios {
  with_tool(() => {
    expect run_command("--only pro", input: "Free: Boards\nPro: Boards, Timeline\n")
      == failure(2, `--only: no group is named "pro": the groups are "Free", "Pro"`)
    expect run_command("--only X", input: ": a")
      == failure(2, `--only: no group is named "X": the input has no groups`)
    expect run_command("--only X", input: "X: a\nY:")
      == failure(1, "line 2: this group has no items")
  })
}

test "two plans are chosen from a sheet with notes" with scenarios {
  input = concat([
    "Feature\tNotes\tFree\tPro\tTeam\tNotes\n",
    "Boards\tKanban, mostly\tyes\tyes\tx\t\n",
    "Support\t\t\t\t\t\n",
    "Support\t\t\tyes\tyes\tby email\n",
    "Audit log\t\tno\tno\tyes\t\n",
    "\tAsk sales\t\t\t\t\n",
  ])
  with_tool(() => {
    expect run_command("--sheet --only Pro --only Free", input: input) == printed("only_sheet.svg")
    expect run_command("", input: "Free: Boards\nPro: Boards, Support") == printed("only_sheet.svg")
  })
}

test "an unchosen column still sets the order, in a table that starts at B2" with scenarios {
  input = ",,,,\n,Feature,Free,Pro,Team\n,Seats,10,5,10\n,Boards,yes,yes,yes\n"
  with_tool(() => {
    expect run_command("--sheet --only Team --only Pro", input: input)
      == printed("only_sheet_order.svg")
  })
}

test "a bad byte in a column that isn't chosen doesn't change the picture" with scenarios {
  start = "Feature,Free,Notes\nCaf\u{fffd},yes,caf"
  with_tool(() => {
    picture = run_command("--sheet --only Free", input: start + "e\n").stdout
    expect picture.contains(">Caf\u{fffd}<")

    write_file("in", concat([start, [0xe9], "\n"]))
    expect run_command("in --sheet --only Free") == CommandResult { stdout: picture }
    expect run_command("in --sheet") == failure(1, "row 2: this isn't UTF-8 text")
  })
}

// ---- Shortening, with --shorten ----

test "--shorten takes a whole number from 2 to 1000, and is in the help" with scenarios {
  with_tool(() => {
    for value in ["1", "0", "-5", "1001", "2.5", "ten", "''", "", "99999999999999999999"] {
      refused = run_command("--shorten {value}", input: "Pro: Boards\n")
      expect refused.exit_code == 2
        and refused.stdout == ""
        and refused.stderr.contains("--shorten")
    }

    expect run_command("in --shorten 1000") == CommandResult { stdout: run_command("in").stdout }
    expect run_command("--help").stdout.contains("--shorten N")
  })
}

test "a long name is shortened" with scenarios {
  input = """
    Free: Boards
    Pro: Boards, "Data residency in the European Union, Australia or the United States"

    """
  with_tool(() => {
    expect run_command("--shorten 20", input: input) == printed("shorten_long_name.svg")
  })
}

test "at 250, a label of 250 characters is whole, and one of 251 is cut" with scenarios {
  input = "Pro: {"Word ".repeat(49)}fives, {"Text ".repeat(49)}sixths: 10\n"
  with_tool(() => {
    expect run_command("--shorten 250", input: input) == printed("shorten_large_limit.svg")
  })
}

test "groups and the title stay whole" with scenarios {
  input = "Enterprise Cloud: Boards, Timeline, AI\n: Whiteboards\n"
  with_tool(() => {
    expect run_command("--shorten 2 --title 'Features by plan'", input: input)
      == printed("shorten_groups_and_title.svg")
  })
}

test "a message has the whole name, even with --shorten" with scenarios {
  input = "Feature,Pro\nScheduled reminders,yes\nScheduled reminders,yes\n"
  with_tool(() => {
    expect run_command("--sheet --shorten 5", input: input)
      == failure(1, `row 3: "Scheduled reminders" is also drawn by row 2`)
  })
}

test "a shortened name is measured, wrapped and directed as if it had been typed" with scenarios {
  (limit, name, typed) = each(
    (
      40,
      "Data residency in the European Union or Australia",
      "Data residency in the European Union or…",
    ),
    (6, "24/7 תמיכה", "24/7…"),
    (4, "R&D <beta>", "R&D…"),
  )
  with_tool(() => {
    expect run_command("--shorten {limit}", input: "Pro: {name}")
      == CommandResult { stdout: run_command("", input: "Pro: {typed}").stdout }
  })
}

test "only a label is shortened in a list" with scenarios {
  input = "Pro: Storage: 100 GB, Protected branch checks: 5, Protected branch reviews: 2, Support hours: Mon to Fri: 9 to 5, Daily 10:30 standup\n"
  with_tool(() => {
    expect run_command("--shorten 12", input: input) == printed("shorten_list_labels.svg")
  })
}

test "only a label is shortened in a sheet" with scenarios {
  input = """
    Feature,Free,Pro
    Single sign-on,Not included,yes
    Storage,10 GB,100 GB
    Continuous integration minutes,500,"3,000"

    """
  with_tool(() => {
    expect run_command("--sheet --shorten 15", input: input) == printed("shorten_sheet_labels.svg")
  })
}

test "a sheet's value is whole beside a shortened name" with scenarios {
  input = """
    Feature,Free,Pro,Notes
    Boards,yes,yes,
    Storage,1 GB,10 GB,For each seat
    Support,no,Phone and email,
    Scheduled reminders,no,yes,Slack only

    """
  with_tool(() => {
    write_file("plans.csv", input)
    expect run_command("--sheet plans.csv --only Free --only Pro --shorten 14")
      == printed("shorten_chosen_sheet.svg")
  })
}

test "labels that would become alike are drawn whole, if both are drawn" with scenarios {
  input = """
    Feature,Free,Pro
    Storage per seat,1 GB,no
    Storage per team,no,10 TB
    Scheduled reminders,no,yes

    """
  with_tool(() => {
    typed = "Free: Storage per seat: 1 GB\nPro: Storage per team: 10 TB, Scheduled r…"
    expect run_command("--sheet --shorten 12", input: input)
      == CommandResult { stdout: run_command("", input: typed).stdout }

    one = run_command("", input: "Pro: Storage per…: 10 TB, Scheduled r…")
    expect run_command("--sheet --shorten 12 --only Pro", input: input)
      == CommandResult { stdout: one.stdout }
  })
}

// ---- Shortening names that have Unicode's harder cases ----

test "names are counted once they're tidy" with scenarios {
  input = "Pro: Dashboards, Automations, Priority support, Audit    logs\n"
  with_tool(() => {
    expect run_command("--shorten 10", input: input) == printed("shorten_tidy_names.svg")
  })
}

test "accents, flags and emoji count once" with scenarios {
  input = "Home: Cafe\u{301} 🇫🇷, EU 🇪🇺🇨🇭🇳🇴🇮🇸, For 👨\u{200d}👩\u{200d}👧 use\n"
  with_tool(() => {
    expect run_command("--shorten 6", input: input) == printed("shorten_graphemes.svg")
  })
}

test "invisible characters don't count toward --shorten" with scenarios {
  input = "Pro: Daten\u{ad}schutz, Zeit\u{ad}erfassung, Dashboard \u{200b}sharing\n"
  with_tool(() => {
    expect run_command("--shorten 11", input: input) == printed("shorten_invisible.svg")
  })
}

test "a space before the colon spares a label only if two items would merge" with scenarios {
  input = "Free: Stockage: 10, \u{200b} Tableaux\nPro: Stockage : 10, Membres: 5, Membres : 50\n"
  with_tool(() => {
    expect run_command("--shorten 6", input: input) == printed("shorten_spaces.svg")
  })
}

test "a name keeps a letter after an invisible character" with scenarios {
  input = "Pro: \u{200b}Boards, AI\u{200b}, Chat\n"
  with_tool(() => {
    expect run_command("--shorten 2", input: input) == printed("shorten_leading_invisible.svg")
  })
}

test "an emoji's selector doesn't tell names or their cuts apart" with scenarios {
  input =
    "Free: ⭐ Priority support, ⭐ Chat\nPro: ⭐\u{fe0f} Priority onboarding, ⭐\u{fe0f} Chat\n"
  with_tool(() => {
    expect run_command("--shorten 12", input: input) == printed("shorten_selectors.svg")
  })
}

test "a shortened Hebrew name is set right to left" with scenarios {
  input = "Pro: לוחות משימות משותפים\n"
  with_tool(() => {
    expect run_command("--shorten 9", input: input) == printed("shorten_hebrew.svg")
  })
}
