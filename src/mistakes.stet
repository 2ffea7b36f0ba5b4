// What can be wrong with the input, and how the user is told.

pub table Problem | message: Str {
  not_utf8        | "this isn't UTF-8 text"
  missing_colon   | "expected a group's name and a colon, as in Free: Boards, Comments"
  no_group_above  | "an indented line lists more items for the group above, but there's none"
  indented_colon  | "an indented item has a colon: remove the indent, or put the item in quotation marks"
  under_comment   | "this indented line follows a comment that has a colon: comment it out too, or else indent the comment"
  unclosed_quote  | "a quotation mark is never closed"
  after_quote     | "there's more text after a closing quotation mark"
  blank_name      | "a name is blank"
  unprintable     | "a name holds a control character"
  empty_group     | "this group has no items"
  no_items        | "there are no items to draw"
}

pub data InputError { problem: Problem, line: Int? = none }

pub fn InputError.message(self) -> Text {
  if @line is some(line) { "line {line}: {@problem.message}" } else { @problem.message }
}
