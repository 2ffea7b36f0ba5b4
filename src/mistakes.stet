// What can be wrong with the input, and how the user is told.

// Both readers fail with this. The code inside them fails with just a Problem, until it reaches a
// caller that knows the place.
pub data Mistake { problem: Problem, place: Place }

// A row's number is the one that the spreadsheet shows.
pub type Place = line(Int) | row(Int) | whole_input

pub type Problem =
  // In a list or a sheet
  | not_utf8
  | unclosed_quote
  | after_quote
  | blank_name
  | unprintable
  | no_items
  // In a list
  | missing_colon
  | no_group_above
  | indented_colon
  | under_comment
  | empty_group
  // In a sheet
  | uneven_row(cells: Size, first_row_cells: Size)
  | unnamed_row
  | unnamed_column(filled_row: Int)
  | empty_column(group: Text)
  | repeated_group(name: Text)
  | repeated_item(name: Text, first_row: Int)
  | unclear_mark(mark: Text, group: Text)

pub fn Mistake.message(self) -> Text {
  match @place {
    :line(number) => "line {number}: {@problem.message()}"
    :row(number) => "row {number}: {@problem.message()}"
    :whole_input => @problem.message()
  }
}

pub fn Problem.message(self) -> Text {
  match self {
    :not_utf8 => "this isn't UTF-8 text"
    :unclosed_quote => "a quotation mark is never closed"
    :after_quote => "there's more text after a closing quotation mark"
    :blank_name => "a name is blank"
    :unprintable => "a name holds a control character"
    :no_items => "there are no items to draw"

    :missing_colon => "expected a group's name and a colon, as in Free: Boards, Comments"
    :no_group_above => "an indented line lists more items for the group above, but there's none"
    :indented_colon =>
      "an indented item has a colon: remove the indent, or put the item in quotation marks"
    :under_comment => "this indented line follows a comment that has a colon: comment it out too, or else indent the comment"
    :empty_group => "this group has no items"

    :uneven_row(cells, first_row_cells) =>
      "this row has {cells.with_noun("cell", "cells")}, but the first has {first_row_cells}"
    :unnamed_row => "this row has content but no name"
    :unnamed_column(filled_row) => "a column has no name, but has content in row {filled_row}"
    :empty_column(group) => "the group \"{group}\" has no items"
    :repeated_group(name) => "two groups are named \"{name}\""
    :repeated_item(name, first_row) => "\"{name}\" is also drawn by row {first_row}"
    :unclear_mark(mark, group) =>
      "{mark} under \"{group}\" may mean yes or no: say which with --yes {mark} or --no {mark}"
  }
}
