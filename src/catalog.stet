// Reads the input, which lists each group's items.
//
//     # A comment
//     Free: Boards, Comments
//     Pro: Boards, "Import, export"
//       Timeline
//     : An item in no group
import bitset { BitSet }
import scan
import unicode

// `groups` holds positions in the catalog's list of groups, in ascending order.
pub data Item { name: Text, groups: List<Size> }

// Groups and items are in the order in which they were first mentioned.
pub data Catalog { groups: List<Text>, items: List<Item> }

pub table Problem | message: Str {
  not_utf8        | "this isn't UTF-8 text"
  missing_colon   | "expected a group's name and a colon, as in Free: Boards, Comments"
  no_group_above  | "an indented line lists more items for the group above, but there's none"
  indented_colon  | "an indented item has a colon: remove the indent, or put the item in quotation marks"
  under_comment   | "this indented line follows a comment that has a colon: comment it out too, or else indent the comment"
  unclosed_quote  | "a quotation mark is never closed"
  after_quote     | "there's more text after a closing quotation mark"
  blank_name      | "a name is blank"
  unprintable     | "a name holds a control character"
  empty_group     | "this group has no items"
  no_items        | "there are no items to draw"
}

pub data InputError { problem: Problem, line: Int? = none }

pub fn InputError.message(self) -> Text {
  if @line is some(line) { "line {line}: {@problem.message}" } else { @problem.message }
}

pub fn parse(input: [u8]) -> Catalog {
  // However often a name is listed, and with whatever invisible characters, it's one item or one
  // group.
  claim if succeeds {
    result.items.all_distinct(item => look_of(item.name))
      and result.groups.all_distinct(name => look_of(name))
  }

  var reader = Reader {}, line_number = 0
  for line in with_line_feeds(input).split('\n') {
    line_number += 1
    reader.read_line(line, line_number) catch problem {
      fail InputError { problem, line: line_number }
    }
  }

  reader.finish()
}

// CR LF comes before CR, so that it counts as one break.
const other_line_breaks: List<Text> = [
  "\r\n",
  "\r",
  "\u{b}",
  "\u{c}",
  "\u{85}",
  "\u{2028}",
  "\u{2029}",
]

// A break that didn't end its line would count as a space, and join two groups' lists into one.
pub fn with_line_feeds(input: [u8]) -> List<u8> {
  var text = copy input
  for line_break in other_line_breaks { text = text.replace(line_break, "\n") }
  text
}

// Returns a name as it's drawn.
pub fn tidy_name(text: Str) -> Text {
  name = normalized(text)
  if is_blank(name) { fail Problem.blank_name }
  if name.chars.any(is_unprintable) { fail Problem.unprintable }
  name
}

// Returns what a name is compared by, for text that hasn't been tidied and may not be a valid name.
pub fn key_of(text: Str) -> Text { look_of(normalized(text)) }

pub fn normalized(text: Str) -> Text { unicode.nfc(unicode.words(text).join(" ")) }

// Returns a name as it's compared, without the invisible characters that pasted text often has.
fn look_of(name: Str) -> Text {
  // Nothing is left out of a name that has no invisible characters.
  claim if name.char_list().all(c => not unicode.is_default_ignorable(c)) {
    result == normalized(name)
  }

  var look = "", follows_ascii = true
  for c in name.chars {
    invariant if name.char_list().all(other => not unicode.is_default_ignorable(other)) {
      look.bytes + _rest.bytes == name.bytes
    }

    if unicode.is_default_ignorable(c) and (follows_ascii or not changes_shape(c)) { continue }
    look.push_char(c)
    follows_ascii = c <= '~'
  }

  normalized(look)
}

// Joiners, variation selectors and tags are invisible, but change the letter or emoji before them.
// U+FE0E and U+FE0F are left out, since they only ask for a symbol in text style or in emoji style.
fn changes_shape(c: Char) -> Bool {
  c is '\u{180b}'..='\u{180f}' | '\u{200c}' | '\u{200d}' | '\u{fe00}'..='\u{fe0d}'
    | '\u{e0020}'..='\u{e007f}' | '\u{e0100}'..='\u{e01ef}'
}

pub fn is_invisible(c: Char) -> Bool { c.is_space() or unicode.is_default_ignorable(c) }

pub fn is_blank(text: Str) -> Bool { text.chars.all(is_invisible) }

// Returns true for control characters, and for the two others that XML can't hold.
fn is_unprintable(c: Char) -> Bool {
  c is '\u{0}'..='\u{1f}' | '\u{7f}'..='\u{9f}' | '\u{fffe}' | '\u{ffff}'
}

data Group { name: Text, id: Size, first_line: Int }
data Member { name: Text, groups: BitSet = BitSet.new() }

// Where the items that are being listed belong. An unindented comment that has a colon may be a
// group's line that was commented out.
type Heading = in_group(Size) | ungrouped | commented_out

type Reader {
  groups: Map<Text, Group> = Map(),
  items: Map<Text, Member> = Map(),
  heading: Heading? = none,
}
  // Each is found by its look, and keeps the spelling that came first.
  claim every look, group in @groups { look == look_of(group.name) }
  claim every look, item in @items { look == look_of(item.name) }

fn Reader.read_line(edit self, bytes: [u8], line_number: Int) {
  line = bytes.utf8() else fail Problem.not_utf8
  (margin, content) = unicode.split_prefix_where(line, is_invisible)
  is_indented = margin.chars.any(c => c.is_space())
  if content.is_empty() { return }
  if content.starts_with("#") {
    if not is_indented and content.has(':') { @heading = :commented_out }
    return
  }

  // Any line may have a byte-order mark, if several files were joined.
  var scanner = scan.new(unicode.trim(line.trim_prefix("\u{feff}")))
  if not is_indented { @heading = @read_heading(edit scanner, line_number) }
  heading = @heading else fail Problem.no_group_above
  if heading is :commented_out { fail Problem.under_comment }

  while not scanner.is_at_end() {
    name = read_name(edit scanner, ',', is_indented)
    edit item = @items.get_or_insert(look_of(name), Member { name })
    if heading is :in_group(id) { item.groups.add(id) }
    _ = scanner.eat(",")
  }
}

fn Reader.read_heading(edit self, edit scanner: scan.Scanner, line_number: Int) -> Heading {
  if eat_first_visible(edit scanner, ":") { return :ungrouped }
  name = read_name(edit scanner, ':', is_indented: false)
  if not scanner.eat(":") { fail Problem.missing_colon }
  new_group = Group { name, id: @groups.size, first_line: line_number }
  :in_group(@groups.get_or_insert(look_of(name), new_group).id)
}

// Reads as far as `separator` or the end.
fn read_name(edit scanner: scan.Scanner, separator: Ascii, is_indented: Bool) -> Text {
  if not eat_first_visible(edit scanner, "\"") {
    return tidy_name(read_unquoted(edit scanner, separator, is_indented))
  }

  name = read_quoted(edit scanner)
  rest = read_unquoted(edit scanner, separator, is_indented)
  if not is_blank(rest) { fail Problem.after_quote }
  tidy_name(name)
}

// Reads from after an opening quotation mark, past the closing one. Two of them stand for one.
pub fn read_quoted(edit scanner: scan.Scanner) -> Text {
  var text = ""
  loop {
    text.add(scanner.eat_until('"'))
    if not scanner.eat("\"") { fail Problem.unclosed_quote }
    if not scanner.eat("\"") { return text }
    text.push('"')
  }
}

// On an indented line, a bare colon may be that of a group with a stray space before it.
fn read_unquoted(edit scanner: scan.Scanner, separator: Ascii, is_indented: Bool) -> Str {
  text = scanner.eat_until(separator)
  if is_indented and text.has(':') { fail Problem.indented_colon }
  text
}

// Reads past `mark` if it's the next thing that can be seen, and otherwise reads nothing.
fn eat_first_visible(edit scanner: scan.Scanner, mark: Str) -> Bool {
  (unseen, rest) = unicode.split_prefix_where(scanner.rest, is_invisible)
  rest.starts_with(mark) and scanner.eat(unseen + mark)
}

fn Reader.finish(self) -> Catalog {
  var used = BitSet.new()
  for _, item in @items { used.add_all(item.groups) }
  for _, group in @groups {
    if not used.has(group.id) {
      fail InputError { problem: :empty_group, line: group.first_line }
    }
  }

  if @items.is_empty() { fail InputError { problem: :no_items } }
  Catalog {
    groups: @groups.map((_, group) => group.name),
    items: @items.map((_, item) => Item { name: item.name, groups: item.groups.list() }),
  }
}
