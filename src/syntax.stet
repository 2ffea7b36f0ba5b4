// The line breaks and quotation marks that lists and sheets share.
import scan
import ./mistakes { Problem }

// CR LF comes before CR, so that it counts as one break.
const other_line_breaks: List<Text> = [
  "\r\n",
  "\r",
  "\u{b}",
  "\u{c}",
  "\u{85}",
  "\u{2028}",
  "\u{2029}",
]

// A break that didn't end its line would count as a space, and join two groups' lists into one.
pub fn with_line_feeds(input: [u8]) -> List<u8> {
  var text = copy input
  for line_break in other_line_breaks { text = text.replace(line_break, "\n") }
  text
}

// Reads from after an opening quotation mark, past the closing one. Two of them stand for one.
pub fn read_quoted(edit scanner: scan.Scanner) -> Text {
  var text = ""
  loop {
    text.add(scanner.eat_until('"'))
    if not scanner.eat("\"") { fail Problem.unclosed_quote }
    if not scanner.eat("\"") { return text }
    text.push('"')
  }
}
