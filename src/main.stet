// outlines [FILE] [-o FILE] [--title TEXT] [--seed N] [--effort N] [--only NAME]...
//          [--shorten N] [--sheet [--yes WORD]... [--no WORD]...]
import cli
import io
import system
import ./catalog { Catalog }
import ./choice
import ./content { Content }
import ./labels { Limit }
import ./list
import ./marks { Marks }
import ./mistakes { Mistake }
import ./naming { tidy_name }
import ./placement { Search }
import ./sheet
import ./shortening
import ./svg

// Draws named items as an SVG picture, with a rounded outline around each group.
// Each line of the input is a group, as in "Free: Boards, Comments".
data Options {
  file: cli.FileOrDash?,  // the groups and their items (default: standard input)
  out: cli.File?,         // save the picture here, instead of printing it
  title: Text?,           // a heading above the picture
  seed: Int = 1,          // another number gives another arrangement
  effort: Effort = 10,    // how long to search for a clear arrangement
  only: List<Text>,       // draw just this group and its items
  shorten: Limit?,        // cut items' labels to N characters, and keep their values whole
  sheet: Bool,            // read a table, with a column for each group and a row for each item
  yes: List<Text>,        // a word that means yes in the sheet
  no: List<Text>,         // a word that means no in the sheet
}

type Effort = Int where 0 <= it <= 1000

Options is cli.Cli {
  file as "FILE",
  out as "-o --out FILE",
  title as "--title TEXT",
  only as "--only NAME",
  yes as "--yes WORD",
  no as "--no WORD"
}

// Each case holds the message for the user.
type Failure = bad_input(Text) | cannot_start(Text) | write_failed(Text)

// The shell may have sent either standard stream to a file. A terminal can be both without harm.
fn would_overwrite_input(options: Options) -> Bool {
  input = io.stat(options.file?.path() else "/dev/stdin") else return false
  output = io.stat(options.out?.path() else "/dev/stdout") else return false
  input.kind == :file and input.is_same_file(output)
}

fn read_input(options: Options) -> List<u8> {
  if would_overwrite_input(options) {
    fail Failure.cannot_start("the picture would overwrite the input")
  }

  io.reader_or_stdin(options.file?.path()).read_all()
}

fn read_title(options: Options) -> Text? {
  tidy_name(try options.title) catch problem {
    fail Failure.cannot_start("--title: {problem.message()}")
  }
}

fn read_marks(options: Options) -> Marks {
  if not options.sheet and not (options.yes.is_empty() and options.no.is_empty()) {
    fail Failure.cannot_start("--yes and --no need --sheet")
  }

  Marks.of(options.yes, options.no) catch e { fail Failure.cannot_start(e.message) }
}

fn read_catalog(input: [u8], marks: Marks, options: Options) -> Catalog {
  claim if succeeds { result.has_distinct_items() }

  {
    if options.sheet { return sheet.parse(input, marks, options.only) }
    choice.apply(list.parse(input), options.only)
  } catch e {
    fail match e {
      Mistake(mistake) => Failure.bad_input(mistake.message())
      choice.UnknownGroup(unknown) => Failure.cannot_start("--only: {unknown.message()}")
    }
  }
}

fn run(options: Options) {
  title = read_title(options)
  marks = read_marks(options)
  input = read_input(options) catch io.Error(e) { fail Failure.cannot_start("{e}") }
  var listed = read_catalog(input, marks, options)
  if options.shorten is some(limit) { listed = shortening.apply(listed, limit) }

  content = Content.of(listed)
  layout = placement.arrange(content, Search { seed: options.seed, effort: options.effort })
  picture = svg.render(content, layout, title)
  io.save_or_print(options.out?.path(), add => add(picture)) catch e {
    fail Failure.write_failed("{e}")
  }
}

fn report_error(exit_code: u8, message: Str) -> u8 {
  io.report(exit_code, "outlines: {system.unquoted_line(message)}")
}

fn main() -> u8 {
  options = cli.read<Options>("outlines") catch e { return cli.report(e) }
  run(options) catch failure {
    return match failure {
      :bad_input(message) => report_error(1, message)
      :cannot_start(message) => report_error(2, message)
      :write_failed(message) => report_error(3, message)
    }
  }

  0
}
