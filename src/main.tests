// These tests run the real main on a simulated machine.
import server/scenarios { CommandResult, check_all_or_nothing, read_file, run_command, write_file }
import ./picture { writings }

const plans = "Free: Boards\nPro: Boards, R&D <beta>\n"

fn with_tool(scene: fn()) {
  scenarios.run(main, autostart: false, files: [("in", plans)], scene)
}

test "a file and standard input give the same picture, printed or saved" with scenarios {
  with_tool(() => {
    picture = run_command("in").stdout
    expect picture.starts_with("<svg ") and picture.ends_with("</svg>\n")
    expect picture.count(">Boards<") == 1 and picture.count(">R&amp;D &lt;beta&gt;<") == 1
    expect run_command("", input: plans) == CommandResult { stdout: picture }
    expect run_command("-", input: plans) == CommandResult { stdout: picture }
    expect run_command("in -o out.svg") == CommandResult {}
    expect read_file("out.svg") == picture
  })
}

test "a title is drawn" with scenarios {
  with_tool(() => {
    expect run_command("in --title Plans").stdout.count(">Plans<") == 1
  })
}

test "a name or title that starts in Hebrew or Arabic is set right to left" with scenarios {
  title = "תכונות של Pro"
  group = "תוכנית Pro"
  items: List<Text> = [
    "تصدير إلى Excel",
    "תמיכה 24/7!",
    "5 משתמשי API",
    "API פתוח",
    "24/7",
  ]
  with_tool(() => {
    write_file("in", "{group}: {items.join(", ")}\n")
    expect run_command("in -o out.svg --title '{title}'") == CommandResult {}
    drawn = writings(read_file("out.svg") else panic("it was just saved"))
    expect drawn.map(name => name.text()) == [title, group] + items
    expect drawn.map(name => name.is_right_to_left) == [true, true, true, true, true, false, false]
  })
}

test "items with colons are drawn whole, in exactly this picture" with scenarios {
  picture = """
    <svg xmlns='http://www.w3.org/2000/svg' width='174' height='166' viewBox='-20 -20 174 166' font-family='Arial, Helvetica, Liberation Sans, sans-serif' text-anchor='middle' fill='#1f2430'>
    <rect x='-20' y='-20' width='174' height='166' fill='#fff'/>
    <path class='tint' d='M 5 30 A 16 16 0 0 1 21 14 L 113 14 A 16 16 0 0 1 129 30 L 129 105 A 16 16 0 0 1 113 121 L 21 121 A 16 16 0 0 1 5 105 Z' fill='#1f66c1' fill-opacity='0.08'/>
    <g class='patch' fill='#fff' font-weight='bold'><path d='M 5 30 A 16 16 0 0 1 21 14 L 113 14 A 16 16 0 0 1 129 30 L 129 105 A 16 16 0 0 1 113 121 L 21 121 A 16 16 0 0 1 5 105 Z' fill='none' stroke='#1f66c1' stroke-width='2' stroke-dasharray='none'/><rect x='14' y='4' width='53' height='20' rx='10' fill='#1f66c1'/><text font-size='13'><tspan x='40' y='18'>Free</tspan></text></g>
    <g class='item'><rect x='14' y='32' width='106' height='24' rx='5' fill='#fff' stroke='#c9ced8'/><text font-size='13'><tspan x='67' y='48'>Support: email</tspan></text></g>
    <g class='item'><rect x='14' y='60' width='106' height='24' rx='5' fill='#fff' stroke='#c9ced8'/><text font-size='13'><tspan x='67' y='76'>Export: PDF</tspan></text></g>
    <g class='item'><rect x='14' y='88' width='106' height='24' rx='5' fill='#fff' stroke='#c9ced8'/><text font-size='13'><tspan x='67' y='104'>Boards</tspan></text></g>
    </svg>

    """
  input = "Free: Support: email\n  \"Export: PDF\", Boards\n  # Pro: later\n"
  with_tool(() => {
    expect run_command("", input: input) == CommandResult { stdout: picture }
  })
}

test "names that differ in a sign are drawn apart, in exactly this picture" with scenarios {
  picture = """
    <svg xmlns='http://www.w3.org/2000/svg' width='251' height='168' viewBox='-20 -20 251 168' font-family='Arial, Helvetica, Liberation Sans, sans-serif' text-anchor='middle' fill='#1f2430'>
    <rect x='-20' y='-20' width='251' height='168' fill='#fff'/>
    <path class='tint' d='M 5 30 A 16 16 0 0 1 21 14 L 110 14 A 16 16 0 0 1 126 30 L 126 107 A 16 16 0 0 1 110 123 L 21 123 A 16 16 0 0 1 5 107 Z' fill='#1f66c1' fill-opacity='0.08'/>
    <path class='tint' d='M 80 54 A 16 16 0 0 1 96 38 L 190 38 A 16 16 0 0 1 206 54 L 206 101 A 16 16 0 0 1 190 117 L 96 117 A 16 16 0 0 1 80 101 Z' fill='#c94f0c' fill-opacity='0.08'/>
    <g class='patch' fill='#fff' font-weight='bold'><path d='M 5 30 A 16 16 0 0 1 21 14 L 110 14 A 16 16 0 0 1 126 30 L 126 107 A 16 16 0 0 1 110 123 L 21 123 A 16 16 0 0 1 5 107 Z' fill='none' stroke='#1f66c1' stroke-width='2' stroke-dasharray='none'/><rect x='14' y='4' width='45' height='20' rx='10' fill='#1f66c1'/><text font-size='13'><tspan x='36' y='18'>Pro</tspan></text></g>
    <g class='patch' fill='#fff' font-weight='bold'><path d='M 80 54 A 16 16 0 0 1 96 38 L 190 38 A 16 16 0 0 1 206 54 L 206 101 A 16 16 0 0 1 190 117 L 96 117 A 16 16 0 0 1 80 101 Z' fill='none' stroke='#c94f0c' stroke-width='2' stroke-dasharray='none'/><rect x='139' y='28' width='54' height='20' rx='10' fill='#c94f0c'/><text font-size='13'><tspan x='166' y='42'>Pro+</tspan></text></g>
    <g class='item'><rect x='89' y='70' width='28' height='24' rx='5' fill='#fff' stroke='#c9ced8'/><text font-size='13'><tspan x='103' y='86'>C</tspan></text></g>
    <g class='item'><rect x='14' y='70' width='53' height='24' rx='5' fill='#fff' stroke='#c9ced8'/><text font-size='13'><tspan x='40' y='86'>Email</tspan></text></g>
    <g class='item'><rect x='139' y='56' width='58' height='24' rx='5' fill='#fff' stroke='#c9ced8'/><text font-size='13'><tspan x='168' y='72'>C++</tspan></text></g>
    <g class='item'><rect x='139' y='84' width='58' height='24' rx='5' fill='#fff' stroke='#c9ced8'/><text font-size='13'><tspan x='168' y='100'>E-mail</tspan></text></g>
    </svg>

    """
  with_tool(() => {
    expect run_command("", input: "Pro: C, Email\nPro+: C, C++, E-mail\n")
      == CommandResult { stdout: picture }
  })
}

test "the seed and the effort are read, and the effort's range is checked" with scenarios {
  with_tool(() => {
    input = "X: a, b, c, d\nY: b, d, e, f\nZ: c, d, f, g"
    expect run_command("--effort 1 --seed 2", input: input)
      != run_command("--effort 1", input: input)
    expect run_command("--effort 2", input: input) != run_command("--effort 1", input: input)
    expect run_command("in --effort 0").stdout.contains(">Boards<")
    expect run_command("in --effort 1001").exit_code == 2
  })
}

fn failure(exit_code: u8, message: Str) -> CommandResult {
  CommandResult { exit_code, stderr: "outlines: {message}\n" }
}

test "each failure has its message and exit code, and saves nothing" with scenarios {
  with_tool(() => {
    expect run_command("-o out.svg", input: "X: a\nY:")
      == failure(1, "line 2: this group has no items")
    expect run_command("-o out.svg", input: "") == failure(1, "there are no items to draw")
    expect run_command("x -o out.svg") == failure(2, "\"x\": no such file or folder")
    expect run_command("in --title= -o out.svg") == failure(2, "--title: a name is blank")
    expect run_command("in -o ./in") == failure(2, "the picture would overwrite the input")
    expect run_command("in -o x/out.svg") == failure(3, "\"x/out.svg\": no such file or folder")
    expect read_file("out.svg") is none and read_file("in") == plans
  })
}

test "a stray indent before a group is refused, with its line and both ways out" with scenarios {
  (input, line) = each(
    ("Free: Boards\n Pro: Boards, Timeline\n", 2),
    ("Free: Boards\n\tSales, marketing: Leads\n", 2),
    ("Free: Boards\n  Comments\n\n  : Roadmap\n", 4),
    ("Free: Boards\n \"Tier: 2\": Boards, Timeline\n", 2),
  )
  message = "an indented item has a colon: remove the indent, or put the item in quotation marks"
  with_tool(() => {
    expect run_command("", input: input) == failure(1, "line {line}: {message}")
  })
}

test "bad input leaves an existing picture as it was" with scenarios {
  with_tool(() => {
    write_file("out.svg", "old")
    expect run_command("-o out.svg", input: "X: a\nY:").exit_code == 1
    expect run_command("x -o out.svg").exit_code == 2
    expect run_command("in --title= -o out.svg").exit_code == 2
    expect read_file("out.svg") == "old"
  })
}

test "a kill or a failing disk leaves the old picture or the whole new one" with scenarios {
  with_tool(() => {
    write_file("out.svg", "old")
    check_all_or_nothing("in --effort 0 -o out.svg")
  })
}

test "two groups are chosen from a list, in exactly this picture" with scenarios {
  picture = """
    <svg xmlns='http://www.w3.org/2000/svg' width='163' height='208' viewBox='-20 -20 163 208' font-family='Arial, Helvetica, Liberation Sans, sans-serif' text-anchor='middle' fill='#1f2430'>
    <rect x='-20' y='-20' width='163' height='208' fill='#fff'/>
    <path class='tint' d='M 5 30 A 16 16 0 0 1 21 14 L 102 14 A 16 16 0 0 1 118 30 L 118 147 A 16 16 0 0 1 102 163 L 21 163 A 16 16 0 0 1 5 147 Z' fill='#c94f0c' fill-opacity='0.08'/>
    <path class='tint' d='M 11 48 A 10 10 0 0 1 21 38 L 102 38 A 10 10 0 0 1 112 48 L 112 101 A 16 16 0 0 1 96 117 L 27 117 A 16 16 0 0 1 11 101 Z' fill='#1f66c1' fill-opacity='0.08'/>
    <g class='patch' fill='#fff' font-weight='bold'><path d='M 5 30 A 16 16 0 0 1 21 14 L 102 14 A 16 16 0 0 1 118 30 L 118 147 A 16 16 0 0 1 102 163 L 21 163 A 16 16 0 0 1 5 147 Z' fill='none' stroke='#c94f0c' stroke-width='2' stroke-dasharray='none'/><rect x='20' y='4' width='60' height='20' rx='10' fill='#c94f0c'/><text font-size='13'><tspan x='50' y='18'>Team</tspan></text></g>
    <g class='patch' fill='#fff' font-weight='bold'><path d='M 11 48 A 10 10 0 0 1 21 38 L 102 38 A 10 10 0 0 1 112 48 L 112 101 A 16 16 0 0 1 96 117 L 27 117 A 16 16 0 0 1 11 101 Z' fill='none' stroke='#1f66c1' stroke-width='2' stroke-dasharray='none'/><rect x='20' y='28' width='45' height='20' rx='10' fill='#1f66c1'/><text font-size='13'><tspan x='42' y='42'>Pro</tspan></text></g>
    <g class='item'><rect x='20' y='56' width='83' height='24' rx='5' fill='#fff' stroke='#c9ced8'/><text font-size='13'><tspan x='61' y='72'>Comments</tspan></text></g>
    <g class='item'><rect x='20' y='84' width='83' height='24' rx='5' fill='#fff' stroke='#c9ced8'/><text font-size='13'><tspan x='61' y='100'>Boards</tspan></text></g>
    <g class='item'><rect x='25' y='130' width='72' height='24' rx='5' fill='#fff' stroke='#c9ced8'/><text font-size='13'><tspan x='61' y='146'>Audit log</tspan></text></g>
    </svg>

    """
  input = "Free: Comments, Boards, Ads\nPro: Boards, Comments\nTeam: Audit log, Boards, Comments\n: Roadmap\n"
  with_tool(() => {
    expect run_command("--only Team --only Pro --only Team", input: input)
      == CommandResult { stdout: picture }
  })
}

test "an unknown group is a wrong option, and a list is still checked whole" with scenarios {
  with_tool(() => {
    expect run_command("--only pro", input: "Free: Boards\nPro: Boards, Timeline\n")
      == failure(2, `--only: no group is named "pro": the groups are "Free", "Pro"`)
    expect run_command("--only X", input: ": a")
      == failure(2, `--only: no group is named "X": the input has no groups`)
    expect run_command("--only X", input: "X: a\nY:")
      == failure(1, "line 2: this group has no items")
  })
}

test "a sheet as a spreadsheet saves it is drawn in exactly this picture" with scenarios {
  picture = """
    <svg xmlns='http://www.w3.org/2000/svg' width='292' height='318' viewBox='-20 -20 292 318' font-family='Arial, Helvetica, Liberation Sans, sans-serif' text-anchor='middle' fill='#1f2430'>
    <rect x='-20' y='-20' width='292' height='318' fill='#fff'/>
    <path class='tint' d='M 5 94 A 16 16 0 0 1 21 78 L 231 78 A 16 16 0 0 1 247 94 L 247 211 A 16 16 0 0 1 231 227 L 21 227 A 16 16 0 0 1 5 211 Z' fill='#c94f0c' fill-opacity='0.08'/>
    <path class='tint' d='M 11 112 A 10 10 0 0 1 21 102 L 143 102 A 16 16 0 0 1 159 118 L 159 257 A 16 16 0 0 1 143 273 L 27 273 A 16 16 0 0 1 11 257 Z' fill='#1a8547' fill-opacity='0.08'/>
    <path class='tint' d='M 17 21 A 7 7 0 0 1 24 14 L 143 14 A 10 10 0 0 1 153 24 L 153 137 A 16 16 0 0 1 137 153 L 33 153 A 16 16 0 0 1 17 137 Z' fill='#1f66c1' fill-opacity='0.08'/>
    <g class='patch' fill='#fff' font-weight='bold'><path d='M 5 94 A 16 16 0 0 1 21 78 L 231 78 A 16 16 0 0 1 247 94 L 247 211 A 16 16 0 0 1 231 227 L 21 227 A 16 16 0 0 1 5 211 Z' fill='none' stroke='#c94f0c' stroke-width='2' stroke-dasharray='none'/><rect x='172' y='68' width='45' height='20' rx='10' fill='#c94f0c'/><text font-size='13'><tspan x='194' y='82'>Pro</tspan></text></g>
    <g class='patch' fill='#fff' font-weight='bold'><path d='M 11 112 A 10 10 0 0 1 21 102 L 143 102 A 16 16 0 0 1 159 118 L 159 257 A 16 16 0 0 1 143 273 L 27 273 A 16 16 0 0 1 11 257 Z' fill='none' stroke='#1a8547' stroke-width='2' stroke-dasharray='none'/><rect x='26' y='92' width='60' height='20' rx='10' fill='#1a8547'/><text font-size='13'><tspan x='56' y='106'>Team</tspan></text></g>
    <g class='patch' fill='#fff' font-weight='bold'><path d='M 17 21 A 7 7 0 0 1 24 14 L 143 14 A 10 10 0 0 1 153 24 L 153 137 A 16 16 0 0 1 137 153 L 33 153 A 16 16 0 0 1 17 137 Z' fill='none' stroke='#1f66c1' stroke-width='2' stroke-dasharray='none'/><rect x='26' y='4' width='53' height='20' rx='10' fill='#1f66c1'/><text font-size='13'><tspan x='52' y='18'>Free</tspan></text></g>
    <g class='item'><rect x='54' y='120' width='62' height='24' rx='5' fill='#fff' stroke='#c9ced8'/><text font-size='13'><tspan x='85' y='136'>Boards</tspan></text></g>
    <g class='item'><rect x='34' y='166' width='101' height='24' rx='5' fill='#fff' stroke='#c9ced8'/><text font-size='13'><tspan x='84' y='182'>Import, export</tspan></text></g>
    <g class='item'><rect x='34' y='194' width='101' height='24' rx='5' fill='#fff' stroke='#c9ced8'/><text font-size='13'><tspan x='84' y='210'># of seats: 10</tspan></text></g>
    <g class='item'><rect x='176' y='32' width='57' height='24' rx='5' fill='#fff' stroke='#c9ced8'/><text font-size='13'><tspan x='204' y='48'>Limits</tspan></text></g>
    <g class='item'><rect x='39' y='32' width='92' height='24' rx='5' fill='#fff' stroke='#c9ced8'/><text font-size='13'><tspan x='85' y='48'># of seats: 1</tspan></text></g>
    <g class='item'><rect x='172' y='120' width='66' height='24' rx='5' fill='#fff' stroke='#c9ced8'/><text font-size='13'><tspan x='205' y='136'>Support</tspan></text></g>
    <g class='item'><rect x='26' y='240' width='118' height='24' rx='5' fill='#fff' stroke='#c9ced8'/><text font-size='13'><tspan x='85' y='256'>Support: Priority</tspan></text></g>
    </svg>

    """
  input = "\u{feff}Feature,Free,Pro,Team,\r\nBoards,Yes,✔\u{fe0f},TRUE,\r\n\"Import,\nexport\",—,y,✓,\r\n,,,,\r\nLimits,,,,\r\n# of seats,1,10,10,\r\nSupport,no,yes,Priority,\r\n"
  with_tool(() => {
    write_file("plans.csv", input)
    expect run_command("--sheet plans.csv") == CommandResult { stdout: picture }
  })
}

test "a sheet with semicolons and its own marks is drawn in exactly this picture" with scenarios {
  picture = """
    <svg xmlns='http://www.w3.org/2000/svg' width='202' height='208' viewBox='-20 -20 202 208' font-family='Arial, Helvetica, Liberation Sans, sans-serif' text-anchor='middle' fill='#1f2430'>
    <rect x='-20' y='-20' width='202' height='208' fill='#fff'/>
    <path class='tint' d='M 5 30 A 16 16 0 0 1 21 14 L 141 14 A 16 16 0 0 1 157 30 L 157 147 A 16 16 0 0 1 141 163 L 21 163 A 16 16 0 0 1 5 147 Z' fill='#c94f0c' fill-opacity='0.08'/>
    <path class='tint' d='M 11 48 A 10 10 0 0 1 21 38 L 141 38 A 10 10 0 0 1 151 48 L 151 101 A 16 16 0 0 1 135 117 L 27 117 A 16 16 0 0 1 11 101 Z' fill='#1f66c1' fill-opacity='0.08'/>
    <g class='patch' fill='#fff' font-weight='bold'><path d='M 5 30 A 16 16 0 0 1 21 14 L 141 14 A 16 16 0 0 1 157 30 L 157 147 A 16 16 0 0 1 141 163 L 21 163 A 16 16 0 0 1 5 147 Z' fill='none' stroke='#c94f0c' stroke-width='2' stroke-dasharray='none'/><rect x='20' y='4' width='52' height='20' rx='10' fill='#c94f0c'/><text font-size='13'><tspan x='46' y='18'>Plus</tspan></text></g>
    <g class='patch' fill='#fff' font-weight='bold'><path d='M 11 48 A 10 10 0 0 1 21 38 L 141 38 A 10 10 0 0 1 151 48 L 151 101 A 16 16 0 0 1 135 117 L 27 117 A 16 16 0 0 1 11 101 Z' fill='none' stroke='#1f66c1' stroke-width='2' stroke-dasharray='none'/><rect x='20' y='28' width='60' height='20' rx='10' fill='#1f66c1'/><text font-size='13'><tspan x='50' y='42'>Basis</tspan></text></g>
    <g class='item'><rect x='20' y='56' width='122' height='24' rx='5' fill='#fff' stroke='#c9ced8'/><text font-size='13'><tspan x='81' y='72'>Boards</tspan></text></g>
    <g class='item'><rect x='20' y='84' width='122' height='24' rx='5' fill='#fff' stroke='#c9ced8'/><text font-size='13'><tspan x='81' y='100'>Speicher: 0,5 GB</tspan></text></g>
    <g class='item'><rect x='29' y='130' width='104' height='24' rx='5' fill='#fff' stroke='#c9ced8'/><text font-size='13'><tspan x='81' y='146'>Import, Export</tspan></text></g>
    </svg>

    """
  input = ";Basis;Plus\nBoards;X;Ja\nImport, Export;nein;x\nSpeicher;0,5 GB;0,5 GB\n"
  with_tool(() => {
    expect run_command("--sheet --yes x --yes ja --no Nein", input: input)
      == CommandResult { stdout: picture }
  })
}

test "a mistake in a sheet is reported with its row, and nothing is drawn" with scenarios {
  (input, message) = each(
    (
      "Feature,Free,Pro\n\"Import\nand export\",✓,✓\n\nTimeline,x,✓\n",
      `row 4: x under "Free" may mean yes or no: say which with --yes x or --no x`,
    ),
    (
      "Feature,Free,Pro\nBoards,yes,yes\nCredits,1,000,\n",
      "row 3: this row has 4 cells, but the first has 3",
    ),
    (
      "Feature,Free,Pro\nStorage,1 GB,10 GB\nBoards,yes,yes\nStorage: 10 GB,yes,no\n",
      `row 4: "Storage: 10 GB" is also drawn by row 2`,
    ),
  )
  with_tool(() => {
    expect run_command("--sheet", input: input) == failure(1, message)
  })
}

test "a wrong --yes or --no is a wrong option" with scenarios {
  with_tool(() => {
    expect run_command("in --yes x") == failure(2, "--yes and --no need --sheet")
    expect run_command("in --no x") == failure(2, "--yes and --no need --sheet")
    expect run_command("in --sheet --no=") == failure(2, "--no: the word is blank")
    expect run_command("in --sheet --no X --yes x")
      == failure(2, `"X" is given to both --yes and --no`)
  })
}

test "two plans are chosen from a sheet with notes, in exactly this picture" with scenarios {
  picture = """
    <svg xmlns='http://www.w3.org/2000/svg' width='146' height='180' viewBox='-20 -20 146 180' font-family='Arial, Helvetica, Liberation Sans, sans-serif' text-anchor='middle' fill='#1f2430'>
    <rect x='-20' y='-20' width='146' height='180' fill='#fff'/>
    <path class='tint' d='M 5 30 A 16 16 0 0 1 21 14 L 85 14 A 16 16 0 0 1 101 30 L 101 119 A 16 16 0 0 1 85 135 L 21 135 A 16 16 0 0 1 5 119 Z' fill='#c94f0c' fill-opacity='0.08'/>
    <path class='tint' d='M 11 48 A 10 10 0 0 1 21 38 L 85 38 A 10 10 0 0 1 95 48 L 95 73 A 16 16 0 0 1 79 89 L 27 89 A 16 16 0 0 1 11 73 Z' fill='#1f66c1' fill-opacity='0.08'/>
    <g class='patch' fill='#fff' font-weight='bold'><path d='M 5 30 A 16 16 0 0 1 21 14 L 85 14 A 16 16 0 0 1 101 30 L 101 119 A 16 16 0 0 1 85 135 L 21 135 A 16 16 0 0 1 5 119 Z' fill='none' stroke='#c94f0c' stroke-width='2' stroke-dasharray='none'/><rect x='20' y='4' width='45' height='20' rx='10' fill='#c94f0c'/><text font-size='13'><tspan x='42' y='18'>Pro</tspan></text></g>
    <g class='patch' fill='#fff' font-weight='bold'><path d='M 11 48 A 10 10 0 0 1 21 38 L 85 38 A 10 10 0 0 1 95 48 L 95 73 A 16 16 0 0 1 79 89 L 27 89 A 16 16 0 0 1 11 73 Z' fill='none' stroke='#1f66c1' stroke-width='2' stroke-dasharray='none'/><rect x='20' y='28' width='53' height='20' rx='10' fill='#1f66c1'/><text font-size='13'><tspan x='46' y='42'>Free</tspan></text></g>
    <g class='item'><rect x='22' y='56' width='62' height='24' rx='5' fill='#fff' stroke='#c9ced8'/><text font-size='13'><tspan x='53' y='72'>Boards</tspan></text></g>
    <g class='item'><rect x='20' y='102' width='66' height='24' rx='5' fill='#fff' stroke='#c9ced8'/><text font-size='13'><tspan x='53' y='118'>Support</tspan></text></g>
    </svg>

    """
  input = "Feature\tNotes\tFree\tPro\tTeam\tNotes\nBoards\tKanban, mostly\tyes\tyes\tx\t\nSupport\t\t\t\t\t\nSupport\t\t\tyes\tyes\tby email\nAudit log\t\tno\tno\tyes\t\n\tAsk sales\t\t\t\t\n"
  with_tool(() => {
    expect run_command("--sheet --only Pro --only Free", input: input)
      == CommandResult { stdout: picture }
    expect run_command("", input: "Free: Boards\nPro: Boards, Support")
      == CommandResult { stdout: picture }
  })
}

test "a long name is shortened, in exactly this picture" with scenarios {
  picture = """
    <svg xmlns='http://www.w3.org/2000/svg' width='224' height='180' viewBox='-20 -20 224 180' font-family='Arial, Helvetica, Liberation Sans, sans-serif' text-anchor='middle' fill='#1f2430'>
    <rect x='-20' y='-20' width='224' height='180' fill='#fff'/>
    <path class='tint' d='M 5 30 A 16 16 0 0 1 21 14 L 163 14 A 16 16 0 0 1 179 30 L 179 119 A 16 16 0 0 1 163 135 L 21 135 A 16 16 0 0 1 5 119 Z' fill='#c94f0c' fill-opacity='0.08'/>
    <path class='tint' d='M 11 48 A 10 10 0 0 1 21 38 L 163 38 A 10 10 0 0 1 173 48 L 173 73 A 16 16 0 0 1 157 89 L 27 89 A 16 16 0 0 1 11 73 Z' fill='#1f66c1' fill-opacity='0.08'/>
    <g class='patch' fill='#fff' font-weight='bold'><path d='M 5 30 A 16 16 0 0 1 21 14 L 163 14 A 16 16 0 0 1 179 30 L 179 119 A 16 16 0 0 1 163 135 L 21 135 A 16 16 0 0 1 5 119 Z' fill='none' stroke='#c94f0c' stroke-width='2' stroke-dasharray='none'/><rect x='20' y='4' width='45' height='20' rx='10' fill='#c94f0c'/><text font-size='13'><tspan x='42' y='18'>Pro</tspan></text></g>
    <g class='patch' fill='#fff' font-weight='bold'><path d='M 11 48 A 10 10 0 0 1 21 38 L 163 38 A 10 10 0 0 1 173 48 L 173 73 A 16 16 0 0 1 157 89 L 27 89 A 16 16 0 0 1 11 73 Z' fill='none' stroke='#1f66c1' stroke-width='2' stroke-dasharray='none'/><rect x='20' y='28' width='53' height='20' rx='10' fill='#1f66c1'/><text font-size='13'><tspan x='46' y='42'>Free</tspan></text></g>
    <g class='item'><rect x='61' y='56' width='62' height='24' rx='5' fill='#fff' stroke='#c9ced8'/><text font-size='13'><tspan x='92' y='72'>Boards</tspan></text></g>
    <g class='item'><rect x='20' y='102' width='144' height='24' rx='5' fill='#fff' stroke='#c9ced8'/><text font-size='13'><tspan x='92' y='118'>Data residency in t…</tspan></text></g>
    </svg>

    """
  input = "Free: Boards\nPro: Boards, \"Data residency in the European Union, Australia or the United States\"\n"
  with_tool(() => {
    expect run_command("--shorten 20", input: input) == CommandResult { stdout: picture }
  })
}

test "names are counted once they're tidy, in exactly this picture" with scenarios {
  picture = """
    <svg xmlns='http://www.w3.org/2000/svg' width='161' height='194' viewBox='-20 -20 161 194' font-family='Arial, Helvetica, Liberation Sans, sans-serif' text-anchor='middle' fill='#1f2430'>
    <rect x='-20' y='-20' width='161' height='194' fill='#fff'/>
    <path class='tint' d='M 5 30 A 16 16 0 0 1 21 14 L 100 14 A 16 16 0 0 1 116 30 L 116 133 A 16 16 0 0 1 100 149 L 21 149 A 16 16 0 0 1 5 133 Z' fill='#1f66c1' fill-opacity='0.08'/>
    <g class='patch' fill='#fff' font-weight='bold'><path d='M 5 30 A 16 16 0 0 1 21 14 L 100 14 A 16 16 0 0 1 116 30 L 116 133 A 16 16 0 0 1 100 149 L 21 149 A 16 16 0 0 1 5 133 Z' fill='none' stroke='#1f66c1' stroke-width='2' stroke-dasharray='none'/><rect x='14' y='4' width='45' height='20' rx='10' fill='#1f66c1'/><text font-size='13'><tspan x='36' y='18'>Pro</tspan></text></g>
    <g class='item'><rect x='14' y='32' width='93' height='24' rx='5' fill='#fff' stroke='#c9ced8'/><text font-size='13'><tspan x='60' y='48'>Dashboards</tspan></text></g>
    <g class='item'><rect x='14' y='60' width='93' height='24' rx='5' fill='#fff' stroke='#c9ced8'/><text font-size='13'><tspan x='60' y='76'>Automatio…</tspan></text></g>
    <g class='item'><rect x='14' y='88' width='93' height='24' rx='5' fill='#fff' stroke='#c9ced8'/><text font-size='13'><tspan x='60' y='104'>Priority…</tspan></text></g>
    <g class='item'><rect x='14' y='116' width='93' height='24' rx='5' fill='#fff' stroke='#c9ced8'/><text font-size='13'><tspan x='60' y='132'>Audit logs</tspan></text></g>
    </svg>

    """
  input = "Pro: Dashboards, Automations, Priority support, Audit    logs\n"
  with_tool(() => {
    expect run_command("--shorten 10", input: input) == CommandResult { stdout: picture }
  })
}

test "accents, flags and emoji count once, in exactly this picture" with scenarios {
  picture = """
    <svg xmlns='http://www.w3.org/2000/svg' width='176' height='166' viewBox='-20 -20 176 166' font-family='Arial, Helvetica, Liberation Sans, sans-serif' text-anchor='middle' fill='#1f2430'>
    <rect x='-20' y='-20' width='176' height='166' fill='#fff'/>
    <path class='tint' d='M 5 30 A 16 16 0 0 1 21 14 L 115 14 A 16 16 0 0 1 131 30 L 131 105 A 16 16 0 0 1 115 121 L 21 121 A 16 16 0 0 1 5 105 Z' fill='#1f66c1' fill-opacity='0.08'/>
    <g class='patch' fill='#fff' font-weight='bold'><path d='M 5 30 A 16 16 0 0 1 21 14 L 115 14 A 16 16 0 0 1 131 30 L 131 105 A 16 16 0 0 1 115 121 L 21 121 A 16 16 0 0 1 5 105 Z' fill='none' stroke='#1f66c1' stroke-width='2' stroke-dasharray='none'/><rect x='14' y='4' width='60' height='20' rx='10' fill='#1f66c1'/><text font-size='13'><tspan x='44' y='18'>Home</tspan></text></g>
    <g class='item'><rect x='14' y='32' width='108' height='24' rx='5' fill='#fff' stroke='#c9ced8'/><text font-size='13'><tspan x='68' y='48'>Café 🇫🇷</tspan></text></g>
    <g class='item'><rect x='14' y='60' width='108' height='24' rx='5' fill='#fff' stroke='#c9ced8'/><text font-size='13'><tspan x='68' y='76'>EU 🇪🇺🇨🇭…</tspan></text></g>
    <g class='item'><rect x='14' y='88' width='108' height='24' rx='5' fill='#fff' stroke='#c9ced8'/><text font-size='13'><tspan x='68' y='104'>For 👨\u{200d}👩\u{200d}👧…</tspan></text></g>
    </svg>

    """
  input = "Home: Cafe\u{301} 🇫🇷, EU 🇪🇺🇨🇭🇳🇴🇮🇸, For 👨\u{200d}👩\u{200d}👧 use\n"
  with_tool(() => {
    expect run_command("--shorten 6", input: input) == CommandResult { stdout: picture }
  })
}

test "groups and the title stay whole, in exactly this picture" with scenarios {
  picture = """
    <svg xmlns='http://www.w3.org/2000/svg' width='263' height='204' viewBox='-20 -58 263 204' font-family='Arial, Helvetica, Liberation Sans, sans-serif' text-anchor='middle' fill='#1f2430'>
    <rect x='-20' y='-58' width='263' height='204' fill='#fff'/>
    <g class='title' font-weight='bold'><text font-size='20'><tspan x='111' y='-19'>Features by plan</tspan></text></g>
    <path class='tint' d='M 66 30 A 16 16 0 0 1 82 14 L 202 14 A 16 16 0 0 1 218 30 L 218 105 A 16 16 0 0 1 202 121 L 82 121 A 16 16 0 0 1 66 105 Z' fill='#1f66c1' fill-opacity='0.08'/>
    <g class='patch' fill='#fff' font-weight='bold'><path d='M 66 30 A 16 16 0 0 1 82 14 L 202 14 A 16 16 0 0 1 218 30 L 218 105 A 16 16 0 0 1 202 121 L 82 121 A 16 16 0 0 1 66 105 Z' fill='none' stroke='#1f66c1' stroke-width='2' stroke-dasharray='none'/><rect x='75' y='4' width='134' height='20' rx='10' fill='#1f66c1'/><text font-size='13'><tspan x='142' y='18'>Enterprise Cloud</tspan></text></g>
    <g class='item'><rect x='121' y='32' width='42' height='24' rx='5' fill='#fff' stroke='#c9ced8'/><text font-size='13'><tspan x='142' y='48'>B…</tspan></text></g>
    <g class='item'><rect x='121' y='60' width='42' height='24' rx='5' fill='#fff' stroke='#c9ced8'/><text font-size='13'><tspan x='142' y='76'>T…</tspan></text></g>
    <g class='item'><rect x='121' y='88' width='42' height='24' rx='5' fill='#fff' stroke='#c9ced8'/><text font-size='13'><tspan x='142' y='104'>AI</tspan></text></g>
    <g class='item'><rect x='8' y='60' width='45' height='24' rx='5' fill='#fff' stroke='#c9ced8'/><text font-size='13'><tspan x='30' y='76'>W…</tspan></text></g>
    </svg>

    """
  input = "Enterprise Cloud: Boards, Timeline, AI\n: Whiteboards\n"
  with_tool(() => {
    expect run_command("--shorten 2 --title 'Features by plan'", input: input)
      == CommandResult { stdout: picture }
  })
}

test "a sheet's value is whole beside a shortened name, in exactly this picture" with scenarios {
  picture = """
    <svg xmlns='http://www.w3.org/2000/svg' width='218' height='292' viewBox='-20 -20 218 292' font-family='Arial, Helvetica, Liberation Sans, sans-serif' text-anchor='middle' fill='#1f2430'>
    <rect x='-20' y='-20' width='218' height='292' fill='#fff'/>
    <path class='tint' d='M 5 30 A 16 16 0 0 1 21 14 L 157 14 A 16 16 0 0 1 173 30 L 173 113 A 16 16 0 0 1 157 129 L 21 129 A 16 16 0 0 1 5 113 Z' fill='#1f66c1' fill-opacity='0.08'/>
    <path class='tint' d='M 11 88 A 10 10 0 0 1 21 78 L 157 78 A 10 10 0 0 1 167 88 L 167 231 A 16 16 0 0 1 151 247 L 27 247 A 16 16 0 0 1 11 231 Z' fill='#c94f0c' fill-opacity='0.08'/>
    <g class='patch' fill='#fff' font-weight='bold'><path d='M 5 30 A 16 16 0 0 1 21 14 L 157 14 A 16 16 0 0 1 173 30 L 173 113 A 16 16 0 0 1 157 129 L 21 129 A 16 16 0 0 1 5 113 Z' fill='none' stroke='#1f66c1' stroke-width='2' stroke-dasharray='none'/><rect x='20' y='4' width='53' height='20' rx='10' fill='#1f66c1'/><text font-size='13'><tspan x='46' y='18'>Free</tspan></text></g>
    <g class='patch' fill='#fff' font-weight='bold'><path d='M 11 88 A 10 10 0 0 1 21 78 L 157 78 A 10 10 0 0 1 167 88 L 167 231 A 16 16 0 0 1 151 247 L 27 247 A 16 16 0 0 1 11 231 Z' fill='none' stroke='#c94f0c' stroke-width='2' stroke-dasharray='none'/><rect x='20' y='68' width='45' height='20' rx='10' fill='#c94f0c'/><text font-size='13'><tspan x='42' y='82'>Pro</tspan></text></g>
    <g class='item'><rect x='58' y='96' width='62' height='24' rx='5' fill='#fff' stroke='#c9ced8'/><text font-size='13'><tspan x='89' y='112'>Boards</tspan></text></g>
    <g class='item'><rect x='36' y='32' width='105' height='24' rx='5' fill='#fff' stroke='#c9ced8'/><text font-size='13'><tspan x='88' y='48'>Storage: 1 GB</tspan></text></g>
    <g class='item'><rect x='20' y='142' width='138' height='24' rx='5' fill='#fff' stroke='#c9ced8'/><text font-size='13'><tspan x='89' y='158'>Storage: 10 GB</tspan></text></g>
    <g class='item'><rect x='20' y='170' width='138' height='40' rx='5' fill='#fff' stroke='#c9ced8'/><text font-size='13'><tspan x='89' y='186'>Support: Phone and</tspan><tspan font-size='0'> </tspan><tspan x='89' y='202'>email</tspan></text></g>
    <g class='item'><rect x='20' y='214' width='138' height='24' rx='5' fill='#fff' stroke='#c9ced8'/><text font-size='13'><tspan x='89' y='230'>Scheduled rem…</tspan></text></g>
    </svg>

    """
  input = "Feature,Free,Pro,Notes\nBoards,yes,yes,\nStorage,1 GB,10 GB,For each seat\nSupport,no,Phone and email,\nScheduled reminders,no,yes,Slack only\n"
  with_tool(() => {
    write_file("plans.csv", input)
    expect run_command("--sheet plans.csv --only Free --only Pro --shorten 14")
      == CommandResult { stdout: picture }
  })
}

test "a shortened Hebrew name is set right to left, in exactly this picture" with scenarios {
  picture = """
    <svg xmlns='http://www.w3.org/2000/svg' width='196' height='110' viewBox='-20 -20 196 110' font-family='Arial, Helvetica, Liberation Sans, sans-serif' text-anchor='middle' fill='#1f2430'>
    <rect x='-20' y='-20' width='196' height='110' fill='#fff'/>
    <path class='tint' d='M 5 30 A 16 16 0 0 1 21 14 L 135 14 A 16 16 0 0 1 151 30 L 151 49 A 16 16 0 0 1 135 65 L 21 65 A 16 16 0 0 1 5 49 Z' fill='#1f66c1' fill-opacity='0.08'/>
    <g class='patch' fill='#fff' font-weight='bold'><path d='M 5 30 A 16 16 0 0 1 21 14 L 135 14 A 16 16 0 0 1 151 30 L 151 49 A 16 16 0 0 1 135 65 L 21 65 A 16 16 0 0 1 5 49 Z' fill='none' stroke='#1f66c1' stroke-width='2' stroke-dasharray='none'/><rect x='14' y='4' width='45' height='20' rx='10' fill='#1f66c1'/><text font-size='13'><tspan x='36' y='18'>Pro</tspan></text></g>
    <g class='item'><rect x='14' y='32' width='128' height='24' rx='5' fill='#fff' stroke='#c9ced8'/><text direction='rtl' font-size='13'><tspan x='78' y='48'>לוחות מש…</tspan></text></g>
    </svg>

    """
  input = "Pro: לוחות משימות משותפים\n"
  with_tool(() => {
    expect run_command("--shorten 9", input: input) == CommandResult { stdout: picture }
  })
}

test "a shortened name is measured, wrapped and directed as if it had been typed" with scenarios {
  (limit, name, typed) = each(
    (
      40,
      "Data residency in the European Union or Australia",
      "Data residency in the European Union or…",
    ),
    (6, "24/7 תמיכה", "24/7…"),
    (4, "R&D <beta>", "R&D…"),
  )
  with_tool(() => {
    expect run_command("--shorten {limit}", input: "Pro: {name}")
      == CommandResult { stdout: run_command("", input: "Pro: {typed}").stdout }
  })
}

test "labels that would become alike are drawn whole, if both are drawn" with scenarios {
  input = "Feature,Free,Pro\nStorage per seat,1 GB,no\nStorage per team,no,10 TB\nScheduled reminders,no,yes\n"
  with_tool(() => {
    typed = "Free: Storage per seat: 1 GB\nPro: Storage per team: 10 TB, Scheduled r…"
    expect run_command("--sheet --shorten 12", input: input)
      == CommandResult { stdout: run_command("", input: typed).stdout }

    one = run_command("", input: "Pro: Storage per…: 10 TB, Scheduled r…")
    expect run_command("--sheet --shorten 12 --only Pro", input: input)
      == CommandResult { stdout: one.stdout }
  })
}

test "--shorten takes a whole number from 2 to 1000, and is in the help" with scenarios {
  with_tool(() => {
    for value in ["1", "0", "-5", "1001", "2.5", "ten", "''", "", "99999999999999999999"] {
      refused = run_command("--shorten {value}", input: "Pro: Boards\n")
      expect refused.exit_code == 2
        and refused.stdout == ""
        and refused.stderr.contains("--shorten")
    }

    expect run_command("in --shorten 1000") == CommandResult { stdout: run_command("in").stdout }
    expect run_command("--help").stdout.contains("--shorten N")
  })
}

test "a message has the whole name, even with --shorten" with scenarios {
  input = "Feature,Pro\nScheduled reminders,yes\nScheduled reminders,yes\n"
  with_tool(() => {
    expect run_command("--sheet --shorten 5", input: input)
      == failure(1, `row 3: "Scheduled reminders" is also drawn by row 2`)
  })
}

test "a commented-out plan's indented line is refused, with both ways out" with scenarios {
  (input, line) = each(
    ("Free: Boards\n# Pro: Boards\n  SSO\n", 3),
    ("Free: Boards\n# Pro: Boards\n# Back in March\n\n  SSO\n", 5),
  )
  message = "this indented line follows a comment that has a colon: comment it out too, or else indent the comment"
  with_tool(() => {
    expect run_command("", input: input) == failure(1, "line {line}: {message}")
  })
}

test "other comments are skipped, in exactly this picture" with scenarios {
  picture = """
    <svg xmlns='http://www.w3.org/2000/svg' width='152' height='248' viewBox='-20 -20 152 248' font-family='Arial, Helvetica, Liberation Sans, sans-serif' text-anchor='middle' fill='#1f2430'>
    <rect x='-20' y='-20' width='152' height='248' fill='#fff'/>
    <path class='tint' d='M 5 30 A 16 16 0 0 1 21 14 L 91 14 A 16 16 0 0 1 107 30 L 107 141 A 16 16 0 0 1 91 157 L 21 157 A 16 16 0 0 1 5 141 Z' fill='#1f66c1' fill-opacity='0.08'/>
    <path class='tint' d='M 11 116 A 10 10 0 0 1 21 106 L 91 106 A 10 10 0 0 1 101 116 L 101 187 A 16 16 0 0 1 85 203 L 27 203 A 16 16 0 0 1 11 187 Z' fill='#c94f0c' fill-opacity='0.08'/>
    <g class='patch' fill='#fff' font-weight='bold'><path d='M 5 30 A 16 16 0 0 1 21 14 L 91 14 A 16 16 0 0 1 107 30 L 107 141 A 16 16 0 0 1 91 157 L 21 157 A 16 16 0 0 1 5 141 Z' fill='none' stroke='#1f66c1' stroke-width='2' stroke-dasharray='none'/><rect x='20' y='4' width='53' height='20' rx='10' fill='#1f66c1'/><text font-size='13'><tspan x='46' y='18'>Free</tspan></text></g>
    <g class='patch' fill='#fff' font-weight='bold'><path d='M 11 116 A 10 10 0 0 1 21 106 L 91 106 A 10 10 0 0 1 101 116 L 101 187 A 16 16 0 0 1 85 203 L 27 203 A 16 16 0 0 1 11 187 Z' fill='none' stroke='#c94f0c' stroke-width='2' stroke-dasharray='none'/><rect x='20' y='96' width='60' height='20' rx='10' fill='#c94f0c'/><text font-size='13'><tspan x='50' y='110'>Team</tspan></text></g>
    <g class='item'><rect x='25' y='124' width='62' height='24' rx='5' fill='#fff' stroke='#c9ced8'/><text font-size='13'><tspan x='56' y='140'>Boards</tspan></text></g>
    <g class='item'><rect x='26' y='32' width='59' height='24' rx='5' fill='#fff' stroke='#c9ced8'/><text font-size='13'><tspan x='55' y='48'>Chat</tspan></text></g>
    <g class='item'><rect x='26' y='60' width='59' height='24' rx='5' fill='#fff' stroke='#c9ced8'/><text font-size='13'><tspan x='55' y='76'>Export</tspan></text></g>
    <g class='item'><rect x='20' y='170' width='72' height='24' rx='5' fill='#fff' stroke='#c9ced8'/><text font-size='13'><tspan x='56' y='186'>Audit log</tspan></text></g>
    </svg>

    """
  input = "# Plans: 2027\nFree: Boards\n# Added in March\n  Chat\n  # Later: SSO\n  Export\n# Pro: Boards\n  # SSO\nTeam: Boards\n  Audit log\n"
  with_tool(() => {
    expect run_command("", input: input) == CommandResult { stdout: picture }
  })
}

test "a bad byte in a column that isn't chosen doesn't change the picture" with scenarios {
  start = "Feature,Free,Notes\nCaf\u{fffd},yes,caf"
  with_tool(() => {
    picture = run_command("--sheet --only Free", input: start + "e\n").stdout
    expect picture.contains(">Caf\u{fffd}<")

    write_file("in", concat([start, [0xe9], "\n"]))
    expect run_command("in --sheet --only Free") == CommandResult { stdout: picture }
    expect run_command("in --sheet") == failure(1, "row 2: this isn't UTF-8 text")
  })
}

test "an emoji's selector doesn't tell names apart, in exactly this picture" with scenarios {
  picture = """
    <svg xmlns='http://www.w3.org/2000/svg' width='232' height='220' viewBox='-20 -20 232 220' font-family='Arial, Helvetica, Liberation Sans, sans-serif' text-anchor='middle' fill='#1f2430'>
    <rect x='-20' y='-20' width='232' height='220' fill='#fff'/>
    <path class='tint' d='M 5 94 A 16 16 0 0 1 21 78 L 171 78 A 16 16 0 0 1 187 94 L 187 159 A 16 16 0 0 1 171 175 L 21 175 A 16 16 0 0 1 5 159 Z' fill='#1f66c1' fill-opacity='0.08'/>
    <path class='tint' d='M 11 24 A 10 10 0 0 1 21 14 L 171 14 A 10 10 0 0 1 181 24 L 181 113 A 16 16 0 0 1 165 129 L 27 129 A 16 16 0 0 1 11 113 Z' fill='#c94f0c' fill-opacity='0.08'/>
    <g class='patch' fill='#fff' font-weight='bold'><path d='M 5 94 A 16 16 0 0 1 21 78 L 171 78 A 16 16 0 0 1 187 94 L 187 159 A 16 16 0 0 1 171 175 L 21 175 A 16 16 0 0 1 5 159 Z' fill='none' stroke='#1f66c1' stroke-width='2' stroke-dasharray='none'/><rect x='20' y='68' width='53' height='20' rx='10' fill='#1f66c1'/><text font-size='13'><tspan x='46' y='82'>Free</tspan></text></g>
    <g class='patch' fill='#fff' font-weight='bold'><path d='M 11 24 A 10 10 0 0 1 21 14 L 171 14 A 10 10 0 0 1 181 24 L 181 113 A 16 16 0 0 1 165 129 L 27 129 A 16 16 0 0 1 11 113 Z' fill='none' stroke='#c94f0c' stroke-width='2' stroke-dasharray='none'/><rect x='20' y='4' width='45' height='20' rx='10' fill='#c94f0c'/><text font-size='13'><tspan x='42' y='18'>Pro</tspan></text></g>
    <g class='item'><rect x='30' y='142' width='131' height='24' rx='5' fill='#fff' stroke='#c9ced8'/><text font-size='13'><tspan x='95' y='158'>⭐ Priority support</tspan></text></g>
    <g class='item'><rect x='62' y='96' width='67' height='24' rx='5' fill='#fff' stroke='#c9ced8'/><text font-size='13'><tspan x='95' y='112'>⭐ Chat</tspan></text></g>
    <g class='item'><rect x='20' y='32' width='152' height='24' rx='5' fill='#fff' stroke='#c9ced8'/><text font-size='13'><tspan x='96' y='48'>⭐\u{fe0f} Priority onboarding</tspan></text></g>
    </svg>

    """
  input =
    "Free: ⭐ Priority support, ⭐ Chat\nPro: ⭐\u{fe0f} Priority onboarding, ⭐\u{fe0f} Chat\n"
  with_tool(() => {
    expect run_command("--shorten 12", input: input) == CommandResult { stdout: picture }
  })
}

test "an emoji's selector doesn't tell marks or groups apart, in exactly this picture"
    with scenarios {
  picture = """
    <svg xmlns='http://www.w3.org/2000/svg' width='147' height='180' viewBox='-20 -20 147 180' font-family='Arial, Helvetica, Liberation Sans, sans-serif' text-anchor='middle' fill='#1f2430'>
    <rect x='-20' y='-20' width='147' height='180' fill='#fff'/>
    <path class='tint' d='M 5 30 A 16 16 0 0 1 21 14 L 86 14 A 16 16 0 0 1 102 30 L 102 119 A 16 16 0 0 1 86 135 L 21 135 A 16 16 0 0 1 5 119 Z' fill='#c94f0c' fill-opacity='0.08'/>
    <path class='tint' d='M 11 48 A 10 10 0 0 1 21 38 L 86 38 A 10 10 0 0 1 96 48 L 96 73 A 16 16 0 0 1 80 89 L 27 89 A 16 16 0 0 1 11 73 Z' fill='#1f66c1' fill-opacity='0.08'/>
    <g class='patch' fill='#fff' font-weight='bold'><path d='M 5 30 A 16 16 0 0 1 21 14 L 86 14 A 16 16 0 0 1 102 30 L 102 119 A 16 16 0 0 1 86 135 L 21 135 A 16 16 0 0 1 5 119 Z' fill='none' stroke='#c94f0c' stroke-width='2' stroke-dasharray='none'/><rect x='20' y='4' width='67' height='20' rx='10' fill='#c94f0c'/><text font-size='13'><tspan x='53' y='18'>Pro ⭐\u{fe0f}</tspan></text></g>
    <g class='patch' fill='#fff' font-weight='bold'><path d='M 11 48 A 10 10 0 0 1 21 38 L 86 38 A 10 10 0 0 1 96 48 L 96 73 A 16 16 0 0 1 80 89 L 27 89 A 16 16 0 0 1 11 73 Z' fill='none' stroke='#1f66c1' stroke-width='2' stroke-dasharray='none'/><rect x='20' y='28' width='53' height='20' rx='10' fill='#1f66c1'/><text font-size='13'><tspan x='46' y='42'>Free</tspan></text></g>
    <g class='item'><rect x='22' y='56' width='62' height='24' rx='5' fill='#fff' stroke='#c9ced8'/><text font-size='13'><tspan x='53' y='72'>Boards</tspan></text></g>
    <g class='item'><rect x='29' y='102' width='48' height='24' rx='5' fill='#fff' stroke='#c9ced8'/><text font-size='13'><tspan x='53' y='118'>SSO</tspan></text></g>
    </svg>

    """
  input = "Feature,Free,Pro ⭐\u{fe0f},Team\nBoards,✔\u{fe0e},✔\u{fe0f},✔\nSSO,❌\u{fe0e},✔,✔\n"
  with_tool(() => {
    expect run_command("--sheet --only Free --only 'Pro ⭐'", input: input)
      == CommandResult { stdout: picture }
  })
}

test "invisible characters don't count toward --shorten, in exactly this picture" with scenarios {
  picture = """
    <svg xmlns='http://www.w3.org/2000/svg' width='176' height='166' viewBox='-20 -20 176 166' font-family='Arial, Helvetica, Liberation Sans, sans-serif' text-anchor='middle' fill='#1f2430'>
    <rect x='-20' y='-20' width='176' height='166' fill='#fff'/>
    <path class='tint' d='M 5 30 A 16 16 0 0 1 21 14 L 115 14 A 16 16 0 0 1 131 30 L 131 105 A 16 16 0 0 1 115 121 L 21 121 A 16 16 0 0 1 5 105 Z' fill='#1f66c1' fill-opacity='0.08'/>
    <g class='patch' fill='#fff' font-weight='bold'><path d='M 5 30 A 16 16 0 0 1 21 14 L 115 14 A 16 16 0 0 1 131 30 L 131 105 A 16 16 0 0 1 115 121 L 21 121 A 16 16 0 0 1 5 105 Z' fill='none' stroke='#1f66c1' stroke-width='2' stroke-dasharray='none'/><rect x='14' y='4' width='45' height='20' rx='10' fill='#1f66c1'/><text font-size='13'><tspan x='36' y='18'>Pro</tspan></text></g>
    <g class='item'><rect x='14' y='32' width='108' height='24' rx='5' fill='#fff' stroke='#c9ced8'/><text font-size='13'><tspan x='68' y='48'>Daten\u{ad}schutz</tspan></text></g>
    <g class='item'><rect x='14' y='60' width='108' height='24' rx='5' fill='#fff' stroke='#c9ced8'/><text font-size='13'><tspan x='68' y='76'>Zeit\u{ad}erfass…</tspan></text></g>
    <g class='item'><rect x='14' y='88' width='108' height='24' rx='5' fill='#fff' stroke='#c9ced8'/><text font-size='13'><tspan x='68' y='104'>Dashboard…</tspan></text></g>
    </svg>

    """
  input = "Pro: Daten\u{ad}schutz, Zeit\u{ad}erfassung, Dashboard \u{200b}sharing\n"
  with_tool(() => {
    expect run_command("--shorten 11", input: input) == CommandResult { stdout: picture }
  })
}

test "a name keeps a letter after an invisible character, in exactly this picture" with scenarios {
  picture = """
    <svg xmlns='http://www.w3.org/2000/svg' width='113' height='166' viewBox='-20 -20 113 166' font-family='Arial, Helvetica, Liberation Sans, sans-serif' text-anchor='middle' fill='#1f2430'>
    <rect x='-20' y='-20' width='113' height='166' fill='#fff'/>
    <path class='tint' d='M 5 30 A 16 16 0 0 1 21 14 L 52 14 A 16 16 0 0 1 68 30 L 68 105 A 16 16 0 0 1 52 121 L 21 121 A 16 16 0 0 1 5 105 Z' fill='#1f66c1' fill-opacity='0.08'/>
    <g class='patch' fill='#fff' font-weight='bold'><path d='M 5 30 A 16 16 0 0 1 21 14 L 52 14 A 16 16 0 0 1 68 30 L 68 105 A 16 16 0 0 1 52 121 L 21 121 A 16 16 0 0 1 5 105 Z' fill='none' stroke='#1f66c1' stroke-width='2' stroke-dasharray='none'/><rect x='14' y='4' width='45' height='20' rx='10' fill='#1f66c1'/><text font-size='13'><tspan x='36' y='18'>Pro</tspan></text></g>
    <g class='item'><rect x='15' y='32' width='42' height='24' rx='5' fill='#fff' stroke='#c9ced8'/><text font-size='13'><tspan x='36' y='48'>\u{200b}B…</tspan></text></g>
    <g class='item'><rect x='15' y='60' width='42' height='24' rx='5' fill='#fff' stroke='#c9ced8'/><text font-size='13'><tspan x='36' y='76'>AI\u{200b}</tspan></text></g>
    <g class='item'><rect x='15' y='88' width='42' height='24' rx='5' fill='#fff' stroke='#c9ced8'/><text font-size='13'><tspan x='36' y='104'>C…</tspan></text></g>
    </svg>

    """
  input = "Pro: \u{200b}Boards, AI\u{200b}, Chat\n"
  with_tool(() => {
    expect run_command("--shorten 2", input: input) == CommandResult { stdout: picture }
  })
}

test "only a label is shortened in a sheet, in exactly this picture" with scenarios {
  picture = """
    <svg xmlns='http://www.w3.org/2000/svg' width='226' height='308' viewBox='-20 -20 226 308' font-family='Arial, Helvetica, Liberation Sans, sans-serif' text-anchor='middle' fill='#1f2430'>
    <rect x='-20' y='-20' width='226' height='308' fill='#fff'/>
    <path class='tint' d='M 5 156 A 16 16 0 0 1 21 140 L 165 140 A 16 16 0 0 1 181 156 L 181 247 A 16 16 0 0 1 165 263 L 21 263 A 16 16 0 0 1 5 247 Z' fill='#1f66c1' fill-opacity='0.08'/>
    <path class='tint' d='M 5 30 A 16 16 0 0 1 21 14 L 165 14 A 16 16 0 0 1 181 30 L 181 105 A 16 16 0 0 1 165 121 L 21 121 A 16 16 0 0 1 5 105 Z' fill='#c94f0c' fill-opacity='0.08'/>
    <g class='patch' fill='#fff' font-weight='bold'><path d='M 5 156 A 16 16 0 0 1 21 140 L 165 140 A 16 16 0 0 1 181 156 L 181 247 A 16 16 0 0 1 165 263 L 21 263 A 16 16 0 0 1 5 247 Z' fill='none' stroke='#1f66c1' stroke-width='2' stroke-dasharray='none'/><rect x='14' y='130' width='53' height='20' rx='10' fill='#1f66c1'/><text font-size='13'><tspan x='40' y='144'>Free</tspan></text></g>
    <g class='patch' fill='#fff' font-weight='bold'><path d='M 5 30 A 16 16 0 0 1 21 14 L 165 14 A 16 16 0 0 1 181 30 L 181 105 A 16 16 0 0 1 165 121 L 21 121 A 16 16 0 0 1 5 105 Z' fill='none' stroke='#c94f0c' stroke-width='2' stroke-dasharray='none'/><rect x='14' y='4' width='45' height='20' rx='10' fill='#c94f0c'/><text font-size='13'><tspan x='36' y='18'>Pro</tspan></text></g>
    <g class='item'><rect x='19' y='158' width='147' height='40' rx='5' fill='#fff' stroke='#c9ced8'/><text font-size='13'><tspan x='92' y='174'>Single sign-on: Not</tspan><tspan font-size='0'> </tspan><tspan x='92' y='190'>included</tspan></text></g>
    <g class='item'><rect x='19' y='202' width='147' height='24' rx='5' fill='#fff' stroke='#c9ced8'/><text font-size='13'><tspan x='92' y='218'>Storage: 10 GB</tspan></text></g>
    <g class='item'><rect x='19' y='230' width='147' height='24' rx='5' fill='#fff' stroke='#c9ced8'/><text font-size='13'><tspan x='92' y='246'>Continuous int…: 500</tspan></text></g>
    <g class='item'><rect x='14' y='32' width='158' height='24' rx='5' fill='#fff' stroke='#c9ced8'/><text font-size='13'><tspan x='93' y='48'>Single sign-on</tspan></text></g>
    <g class='item'><rect x='14' y='60' width='158' height='24' rx='5' fill='#fff' stroke='#c9ced8'/><text font-size='13'><tspan x='93' y='76'>Storage: 100 GB</tspan></text></g>
    <g class='item'><rect x='14' y='88' width='158' height='24' rx='5' fill='#fff' stroke='#c9ced8'/><text font-size='13'><tspan x='93' y='104'>Continuous int…: 3,000</tspan></text></g>
    </svg>

    """
  input = "Feature,Free,Pro\nSingle sign-on,Not included,yes\nStorage,10 GB,100 GB\nContinuous integration minutes,500,\"3,000\"\n"
  with_tool(() => {
    expect run_command("--sheet --shorten 15", input: input) == CommandResult { stdout: picture }
  })
}

test "only a label is shortened in a list, in exactly this picture" with scenarios {
  picture = """
    <svg xmlns='http://www.w3.org/2000/svg' width='347' height='198' viewBox='-20 -20 347 198' font-family='Arial, Helvetica, Liberation Sans, sans-serif' text-anchor='middle' fill='#1f2430'>
    <rect x='-20' y='-20' width='347' height='198' fill='#fff'/>
    <path class='tint' d='M 5 30 A 16 16 0 0 1 21 14 L 286 14 A 16 16 0 0 1 302 30 L 302 137 A 16 16 0 0 1 286 153 L 21 153 A 16 16 0 0 1 5 137 Z' fill='#1f66c1' fill-opacity='0.08'/>
    <g class='patch' fill='#fff' font-weight='bold'><path d='M 5 30 A 16 16 0 0 1 21 14 L 286 14 A 16 16 0 0 1 302 30 L 302 137 A 16 16 0 0 1 286 153 L 21 153 A 16 16 0 0 1 5 137 Z' fill='none' stroke='#1f66c1' stroke-width='2' stroke-dasharray='none'/><rect x='14' y='4' width='45' height='20' rx='10' fill='#1f66c1'/><text font-size='13'><tspan x='36' y='18'>Pro</tspan></text></g>
    <g class='item'><rect x='14' y='32' width='122' height='40' rx='5' fill='#fff' stroke='#c9ced8'/><text font-size='13'><tspan x='75' y='56'>Storage: 100 GB</tspan></text></g>
    <g class='item'><rect x='140' y='32' width='153' height='40' rx='5' fill='#fff' stroke='#c9ced8'/><text font-size='13'><tspan x='216' y='48'>Protected branch</tspan><tspan font-size='0'> </tspan><tspan x='216' y='64'>checks: 5</tspan></text></g>
    <g class='item'><rect x='14' y='76' width='122' height='40' rx='5' fill='#fff' stroke='#c9ced8'/><text font-size='13'><tspan x='75' y='92'>Protected branch</tspan><tspan font-size='0'> </tspan><tspan x='75' y='108'>reviews: 2</tspan></text></g>
    <g class='item'><rect x='140' y='76' width='153' height='40' rx='5' fill='#fff' stroke='#c9ced8'/><text font-size='13'><tspan x='216' y='92'>Support hou…: Mon to</tspan><tspan font-size='0'> </tspan><tspan x='216' y='108'>Fri: 9 to 5</tspan></text></g>
    <g class='item'><rect x='14' y='120' width='122' height='24' rx='5' fill='#fff' stroke='#c9ced8'/><text font-size='13'><tspan x='75' y='136'>Daily 10:30…</tspan></text></g>
    </svg>

    """
  input = "Pro: Storage: 100 GB, Protected branch checks: 5, Protected branch reviews: 2, Support hours: Mon to Fri: 9 to 5, Daily 10:30 standup\n"
  with_tool(() => {
    expect run_command("--shorten 12", input: input) == CommandResult { stdout: picture }
  })
}
