// Reads a list, which has a line for each group and its items.
//
//     # A comment
//     Free: Boards, Comments
//     Pro: Boards, "Import, export"
//       Timeline
//     : An item in no group
import bitset { BitSet }
import scan
import unicode
import ./catalog { Catalog, Item }
import ./mistakes { Mistake, Problem }
import ./naming { is_blank, is_space_or_invisible, key_of, tidy_name }
import ./syntax

pub fn parse(input: [u8]) -> Catalog {
  // However often a name is listed, and with whatever invisible characters, it's one item or one
  // group.
  claim if succeeds {
    result.has_distinct_items() and result.groups.all_distinct(name => key_of(name))
  }

  var reader = Reader {}, line_number = 0
  for line in syntax.with_line_feeds(input).split('\n') {
    line_number += 1
    reader.read_line(line, line_number) catch problem {
      fail Mistake { problem, place: :line(line_number) }
    }
  }

  reader.finish()
}

data Group { name: Text, id: Size, first_line: Int }
data Member { name: Text, groups: BitSet = BitSet.new() }

// Where the items that are being listed belong. An unindented comment that has a colon may be a
// group's line that was commented out.
type Heading = in_group(Size) | ungrouped | commented_out

type Reader {
  groups: Map<Text, Group> = Map(),
  items: Map<Text, Member> = Map(),
  heading: Heading? = none,
}
  // Each is found by its key, and keeps the spelling that came first.
  claim every key, group in @groups { key == key_of(group.name) }
  claim every key, item in @items { key == key_of(item.name) }

fn Reader.read_line(edit self, bytes: [u8], line_number: Int) {
  line = bytes.utf8() else fail Problem.not_utf8
  (margin, content) = unicode.split_prefix_where(line, is_space_or_invisible)
  is_indented = margin.chars.any(c => c.is_space())
  if content.is_empty() { return }
  if content.starts_with("#") {
    if not is_indented and content.has(':') { @heading = :commented_out }
    return
  }

  // Any line may have a byte-order mark, if several files were joined.
  var scanner = scan.new(unicode.trim(line.trim_prefix("\u{feff}")))
  if not is_indented { @heading = @read_heading(edit scanner, line_number) }
  heading = @heading else fail Problem.no_group_above
  if heading is :commented_out { fail Problem.under_comment }

  while not scanner.is_at_end() {
    name = read_name(edit scanner, ',', is_indented)
    edit item = @items.get_or_insert(key_of(name), Member { name })
    if heading is :in_group(id) { item.groups.add(id) }
    _ = scanner.eat(",")
  }
}

fn Reader.read_heading(edit self, edit scanner: scan.Scanner, line_number: Int) -> Heading {
  if eat_first_visible(edit scanner, ":") { return :ungrouped }
  name = read_name(edit scanner, ':', is_indented: false)
  if not scanner.eat(":") { fail Problem.missing_colon }
  new_group = Group { name, id: @groups.size, first_line: line_number }
  :in_group(@groups.get_or_insert(key_of(name), new_group).id)
}

// Reads as far as `separator` or the end.
fn read_name(edit scanner: scan.Scanner, separator: Ascii, is_indented: Bool) -> Text {
  if not eat_first_visible(edit scanner, "\"") {
    return tidy_name(read_unquoted(edit scanner, separator, is_indented))
  }

  name = syntax.read_quoted(edit scanner)
  rest = read_unquoted(edit scanner, separator, is_indented)
  if not is_blank(rest) { fail Problem.after_quote }
  tidy_name(name)
}

// On an indented line, a bare colon may be that of a group with a stray space before it.
fn read_unquoted(edit scanner: scan.Scanner, separator: Ascii, is_indented: Bool) -> Str {
  text = scanner.eat_until(separator)
  if is_indented and text.has(':') { fail Problem.indented_colon }
  text
}

// Reads past `mark` if it's the next thing that can be seen, and otherwise reads nothing.
fn eat_first_visible(edit scanner: scan.Scanner, mark: Str) -> Bool {
  (unseen, rest) = unicode.split_prefix_where(scanner.rest, is_space_or_invisible)
  rest.starts_with(mark) and scanner.eat(unseen + mark)
}

fn Reader.finish(self) -> Catalog {
  var used = BitSet.new()
  for _, item in @items { used.add_all(item.groups) }
  for _, group in @groups {
    if not used.has(group.id) {
      fail Mistake { problem: :empty_group, place: :line(group.first_line) }
    }
  }

  if @items.is_empty() { fail Mistake { problem: :no_items, place: :whole_input } }
  Catalog {
    groups: @groups.map((_, group) => group.name),
    items: @items.map((_, item) => Item { name: item.name, groups: item.groups.list() }),
  }
}
