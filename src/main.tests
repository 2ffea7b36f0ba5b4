// These tests run the real main on a simulated machine.
import server/scenarios { CommandResult, check_all_or_nothing, read_file, run_command, write_file }
import ./picture { writings }

const plans = "Free: Boards\nPro: Boards, R&D <beta>\n"

fn with_tool(scene: fn()) {
  scenarios.run(main, autostart: false, files: [("in", plans)], scene)
}

test "a file and standard input give the same picture, printed or saved" with scenarios {
  with_tool(() => {
    picture = run_command("in").stdout
    expect picture.starts_with("<svg ") and picture.ends_with("</svg>\n")
    expect picture.count(">Boards<") == 1 and picture.count(">R&amp;D &lt;beta&gt;<") == 1
    expect run_command("", input: plans) == CommandResult { stdout: picture }
    expect run_command("-", input: plans) == CommandResult { stdout: picture }
    expect run_command("in -o out.svg") == CommandResult {}
    expect read_file("out.svg") == picture
  })
}

test "a title is drawn" with scenarios {
  with_tool(() => {
    expect run_command("in --title Plans").stdout.count(">Plans<") == 1
  })
}

test "a name or title that starts in Hebrew or Arabic is set right to left" with scenarios {
  title = "תכונות של Pro"
  group = "תוכנית Pro"
  items: List<Text> = [
    "تصدير إلى Excel",
    "תמיכה 24/7!",
    "5 משתמשי API",
    "API פתוח",
    "24/7",
  ]
  with_tool(() => {
    write_file("in", "{group}: {items.join(", ")}\n")
    expect run_command("in -o out.svg --title '{title}'") == CommandResult {}
    drawn = writings(read_file("out.svg") else panic("it was just saved"))
    expect drawn.map(name => name.text()) == [title, group] + items
    expect drawn.map(name => name.is_right_to_left) == [true, true, true, true, true, false, false]
  })
}

test "the seed and the effort are read, and the effort's range is checked" with scenarios {
  with_tool(() => {
    input = "X: a, b, c, d\nY: b, d, e, f\nZ: c, d, f, g"
    expect run_command("--effort 1 --seed 2", input: input)
      != run_command("--effort 1", input: input)
    expect run_command("--effort 2", input: input) != run_command("--effort 1", input: input)
    expect run_command("in --effort 0").stdout.contains(">Boards<")
    expect run_command("in --effort 1001").exit_code == 2
  })
}

fn failure(exit_code: u8, message: Str) -> CommandResult {
  CommandResult { exit_code, stderr: "outlines: {message}\n" }
}

test "each failure has its message and exit code, and saves nothing" with scenarios {
  with_tool(() => {
    expect run_command("-o out.svg", input: "X: a\nY:")
      == failure(1, "line 2: this group has no items")
    expect run_command("-o out.svg", input: "") == failure(1, "there are no items to draw")
    expect run_command("x -o out.svg") == failure(2, "\"x\": no such file or folder")
    expect run_command("in --title= -o out.svg") == failure(2, "--title: a name is blank")
    expect run_command("in -o ./in") == failure(2, "the picture would overwrite the input")
    expect run_command("in -o x/out.svg") == failure(3, "\"x/out.svg\": no such file or folder")
    expect read_file("out.svg") is none and read_file("in") == plans
  })
}

test "a stray indent before a group is refused, with its line and both ways out" with scenarios {
  (input, line) = each(
    ("Free: Boards\n Pro: Boards, Timeline\n", 2),
    ("Free: Boards\n\tSales, marketing: Leads\n", 2),
    ("Free: Boards\n  Comments\n\n  : Roadmap\n", 4),
    ("Free: Boards\n \"Tier: 2\": Boards, Timeline\n", 2),
  )
  message = "an indented item has a colon: remove the indent, or put the item in quotation marks"
  with_tool(() => {
    expect run_command("", input: input) == failure(1, "line {line}: {message}")
  })
}

test "bad input leaves an existing picture as it was" with scenarios {
  with_tool(() => {
    write_file("out.svg", "old")
    expect run_command("-o out.svg", input: "X: a\nY:").exit_code == 1
    expect run_command("x -o out.svg").exit_code == 2
    expect run_command("in --title= -o out.svg").exit_code == 2
    expect read_file("out.svg") == "old"
  })
}

test "a kill or a failing disk leaves the old picture or the whole new one" with scenarios {
  with_tool(() => {
    write_file("out.svg", "old")
    check_all_or_nothing("in --effort 0 -o out.svg")
  })
}
