import ./samples { quoted }

// Returns each row with its number, as in "1 a|b".
fn summary(input: Str) -> List<Text> {
  split(input).map(row => "{row.number} {row.cells.join("|")}")
}

fn refusal(input: [u8]) -> Text? {
  _ = split(input) catch mistake { return mistake.message() }
  none
}

test "the separator is the first comma, semicolon or tab outside quotation marks" {
  expect summary("a,b;c\td\n1;2,3") == ["1 a|b;c\td", "2 1;2|3"]
  expect summary("a;b,c\n1,5;2") == ["1 a|b,c", "2 1,5|2"]
  expect summary("\n\t\"a\"\tb,c\n1\t\t\"2\"") == ["2 |a|b,c", "3 1||2"]
  expect summary("\u{feff}\"a,\n\tb\";c\n1;2") == ["1 a,\n\tb|c", "2 1|2"]
  expect summary("5\" disk;\"b\"") == ["1 5\" disk|b"]
  expect summary("a\nb") == ["1 a", "2 b"]
}

test "quoting is as in a list, and there are no comments or indents" {
  expect summary(`# a, "b, ""c""" ,d "e"`) == [`1 # a|b, "c"|d "e"`]
  expect summary("  a: b,\u{200b}\t\"c\"\u{a0}") == ["1   a: b|c"]
}

test "blank rows of any length and wholly blank columns are skipped" {
  expect summary(",,\n,a, ,b,\n\n,\"\",\u{200b}\n,,\"\n\",c,\n") == ["2 a|b", "5 |c"]
  expect split("") == [] and split("\u{feff}\n ,\n") == []
}

test "rows are counted at any line break, apart from a quoted one" {
  end = each("\n", "\r\n", "\r", "\u{b}", "\u{c}", "\u{85}", "\u{2028}", "\u{2029}")
  input = "a,b{end}\"c{end}d\",e{end}{end}f,g{end}"
  expect summary(input) == ["1 a|b", "2 c\nd|e", "4 f|g"]
  expect refusal(input + "h") == "row 5: this row has 1 cell, but the first has 2"
}

test "a row that doesn't split like the first is refused" {
  expect refusal("a,b\nc,d,") == "row 2: this row has 3 cells, but the first has 2"
  expect refusal("a,b,\nc,d") == "row 2: this row has 2 cells, but the first has 3"
  expect refusal("a,b\nc,\"d\ne,f\n") == "row 2: a quotation mark is never closed"
  expect refusal("a,b\nc,\"d\ne,\"f\"\n")
    == "row 2: there's more text after a closing quotation mark"
}

test "bytes that aren't UTF-8 mark their cell, and UTF-16 is refused" {
  row = split(concat(["a,b\nc,Jos", [0xe9]]))[1]
  expect row.cells[0] == "c" and row.cells.map(cell => has_undecoded_bytes(cell)) == [false, true]
  expect not has_undecoded_bytes(split("\u{fffd}")[0].cells[0])
  expect refusal([0xff, 0xfe, 'a', 0, '\n', 0]) == "row 1: this isn't UTF-8 text"
}

table Piece | text: Str {
  letter    | "é"
  comma     | ","
  semicolon | ";"
  tab       | "\t"
  quote     | "\""
  line_feed | "\n"
  space     | " "
}

// Quotes a cell only if it has to, as a spreadsheet does.
fn written(cell: Str, separator: Str) -> Text {
  if [separator, "\"", "\n"].any(mark => cell.contains(mark)) { quoted(cell) } else { cell }
}

test "any cells that are written out are read back" (pairs: List<(List<Piece>, List<Piece>)>) {
  separator = each(",", ";", "\t")
  var cells: List<List<Text>> = [["a", "b", "c"]]
  for (left, right) in pairs {
    cells.push([
      left.map(piece => piece.text).join(""),
      "d",
      right.map(piece => piece.text).join(""),
    ])
  }

  input = cells.map(row => row.map(cell => written(cell, separator)).join(separator)).join("\r\n")
  expect split(input) == List.filled_by(cells.size, at => Row { number: at + 1, cells: cells[at] })
}
