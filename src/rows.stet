// Splits a sheet into rows of cells, without looking at what they mean.
import scan
import ./mistakes { Mistake, Problem }
import ./naming { is_blank, is_space_or_invisible }
import ./syntax

// `number` is the one that the spreadsheet shows.
pub data Row { number: Int, cells: List<Text> }

// Leaves out blank rows and wholly blank columns. The rows that are left are equally long.
pub fn split(input: [u8]) -> List<Row> {
  text = decode(input)

  // UTF-16 starts like this, and would split in the wrong places.
  if text.starts_with("{undecoded}") { fail Mistake { problem: :not_utf8, place: :row(1) } }

  var scanner = scan.new(text), separator: Char? = none, rows = List<Row>(), number = 0
  while not scanner.is_at_end() {
    number += 1
    cells = read_row(edit scanner, edit separator) catch problem {
      fail Mistake { problem, place: :row(number) }
    }

    if cells.all(cell => is_blank(cell)) { continue }
    if rows.first() is some(first) and first.cells.size != cells.size {
      fail Mistake { problem: :uneven_row(cells.size, first.cells.size), place: :row(number) }
    }

    rows.push(Row { number, cells })
  }

  without_blank_columns(rows)
}

// This stands for bytes that aren't UTF-8, which do no harm in a cell that isn't used. It's not a
// character, and no name may hold it.
const undecoded: Char = '\u{ffff}'

pub fn has_undecoded_bytes(cell: Str) -> Bool { cell.chars.has(undecoded) }

// `utf8_lossy` won't do, since its U+FFFD can't be told from one that was in the input.
fn decode(input: [u8]) -> Text {
  bytes = syntax.with_line_feeds(input)
  if bytes.utf8() is some(valid) { return valid }

  var text = "", at = 0
  while at < bytes.size {
    (c, size) = bytes.decode_char(at) else (undecoded, 1)
    text.push_char(c)
    at += size
  }

  text
}

// `separator` is none until the first one is met.
fn read_row(edit scanner: scan.Scanner, edit separator: Char?) -> List<Text> {
  _ = scanner.eat("\u{feff}")
  var cells = List<Text>()
  loop {
    cells.push(read_cell(edit scanner, separator))
    end = scanner.next() else return cells
    if end == '\n' { return cells }
    separator = end
  }
}

fn read_cell(edit scanner: scan.Scanner, separator: Char?) -> Text {
  margin = scanner.eat_chars_while(c => is_space_or_invisible(c) and not ends_cell(c, separator))
  if not scanner.eat("\"") { return margin + read_unquoted(edit scanner, separator) }
  text = syntax.read_quoted(edit scanner)
  if not is_blank(read_unquoted(edit scanner, separator)) { fail Problem.after_quote }

  text
}

fn read_unquoted(edit scanner: scan.Scanner, separator: Char?) -> Str {
  scanner.eat_chars_while(c => not ends_cell(c, separator))
}

fn ends_cell(c: Char, separator: Char?) -> Bool {
  c == '\n' or if separator is some(known) { c == known } else { c is ',' | ';' | '\t' }
}

fn without_blank_columns(rows: [Row]) -> List<Row> {
  first = rows.first() else return []
  var columns = List<Size>()
  for column in 0..first.cells.size {
    if rows.any(row => not is_blank(row.cells[column])) { columns.push(column) }
  }

  rows.map(row => Row { number: row.number, cells: columns.map(column => row.cells[column]) })
}
