import ./list

fn read(input: Str, only: [Text] = []) -> Catalog { parse(input, Marks.of([], []), only) }

fn refusal(input: [u8], only: [Text] = []) -> Text? {
  _ = parse(input, Marks.of([], []), only) catch Mistake(mistake) { return mistake.message() }
  none
}

test "a yes gives the row's item, and a value gives an item of its own" {
  expect read("Feature,Free,Pro\nBoards,yes,yes\nStorage,1 GB,10 GB\nSeats,0,1") == list.parse(
    "Free: Boards\nPro: Boards\nFree: Storage: 1 GB\nPro: Storage: 10 GB\nFree: Seats: 0\nPro: Seats: 1"
  )
}

test "groups with the same value share it, as it was first spelled, and case matters" {
  expect read("F,A,B,C,D\n Disk ,1\u{a0} GB\u{200b},yes,\"1\nGB\",1 gb")
    == list.parse("A: Disk: 1 GB\u{200b}\nB: Disk\nC: Disk: 1 GB\nD: Disk: 1 gb")
}

test "a row of noes is an item in no group" {
  expect read("F,A\nLimits,\n# of seats,y\nLater,n/a")
    == list.parse(": Limits\nA: # of seats\n: Later")
  expect read("Feature\na\nb") == list.parse(": a, b")
}

test "the first cell is ignored, and the table may start at B2" {
  input = each(",A\na,y", "A,A\na,y", "\u{1b},A\na,y", ",,\n,F,A\n,a,y", "F,,A,\na,,y,")
  expect read(input) == list.parse("A: a")
}

test "two rows may have one name if they draw different items" {
  expect read("F,A,B\nDisk,,\nDisk,1,\nDisk,,2") == list.parse(": Disk\nA: Disk: 1\nB: Disk: 2")
}

test "two rows that would draw the same name are refused, with both rows" {
  expect refusal("F,A,B\na,y,n\n\na,n,y") == `row 4: "a" is also drawn by row 2`
  expect refusal("F,A\nb,y\na\u{200b},\na,") == `row 4: "a" is also drawn by row 3`
  expect refusal("F,A,B\na,1,\na,,1") == `row 3: "a: 1" is also drawn by row 2`
  expect refusal("F,A\na: b,c\na,b: c") == `row 3: "a: b: c" is also drawn by row 2`
}

test "a mistake in a group is reported at the row that names the groups" {
  expect refusal("\nF,A,A\u{200b}\na,y,y") == "row 2: two groups are named \"A\u{200b}\""
  expect refusal("F,A,B\na,y,no") == `row 1: the group "B" has no items`
  expect refusal("F,A,B\na,y,") == `row 1: the group "B" has no items`
  expect refusal("F,A") == `row 1: the group "A" has no items`
  expect refusal("F,A,\na,y,\nb,y,no") == "row 1: a column has no name, but has content in row 3"
  expect refusal("F,A\u{1b}\na,y") == "row 1: a name holds a control character"
}

test "a mistake in a row is reported with that row" {
  expect refusal("F,A\na,y\n,{each("y", "no", "1")}") == "row 3: this row has content but no name"
  expect refusal("F,A\na\u{1b},y") == "row 2: a name holds a control character"
  expect refusal("F,A\na,1\u{1b}") == "row 2: a name holds a control character"
  expect refusal(concat(["F,A\na,", [0xe9]])) == "row 2: this isn't UTF-8 text"
  expect refusal("F,,A,B\na,,y,×")
    == `row 2: × under "B" may mean yes or no: say which with --yes × or --no ×`
}

test "a quoted line break in a name counts as a space" {
  end = each("\n", "\r\n", "\r", "\u{b}", "\u{c}", "\u{85}", "\u{2028}", "\u{2029}")
  expect read("F,\"A{end}B\"{end}\"c{end}d\",y") == list.parse("A B: c d")
}

test "bytes that aren't UTF-8 are refused in a name, but U+FFFD isn't" {
  expect refusal(concat(["a,b\nc,Jos", [0xe9]])) == "row 2: this isn't UTF-8 text"
  expect read("\u{fffd},\u{fffd}\n\u{fffd},y") == list.parse("\u{fffd}: \u{fffd}")
}

test "a sheet with nothing to draw is refused" {
  expect read(each("", ",,\n", "Feature\n")) fails Mistake {
    problem: :no_items,
    place: :whole_input,
  }
}

test "the names and content of the columns that aren't chosen can't cause a refusal" {
  name = each("", "Notes", "\u{1b}")
  cell = each("x", "no", "yes", "\u{1b}", "b")
  input = concat(["F,{name},A,{name},Empty\na,{cell},y,Jos", [0xe9], ",\na: b,,y,{cell},"])
  expect parse(input, Marks.of([], []), ["A"]) == list.parse("A: a, a: b")
}

test "nor can the name of a row that isn't drawn" {
  expect read("F,A,B\na,,\na,y,\na,no,y\n,no,y\n\u{1b},,", ["A"]) == list.parse("A: a")
}

// Side by side, the parts of U+FFFD can make a whole one.
const fragments: List<List<u8>> = [
  ['q'],
  [0xc3, 0xa9],
  [0xef, 0xbf, 0xbd],
  [0xf0, 0x9f, 0x9a, 0x80],
  [0xe9],
  [0xef],
  [0xbf, 0xbd],
  [0xf0, 0x9f],
  [0xed, 0xa0, 0x80],
]

test "each cell's bytes are judged alone, and only if it's used" {
  name = each(fragments) + each(fragments)
  for other in fragments {
    inputs = [
      concat([other, ",A,", other, "\n", name, ",y,", other]),
      concat(["F,", other, ",A\na,", other, ",", name, "\n", other, ",y,n"]),
    ]
    for index, input in inputs {
      // The file's very first bytes are checked, to refuse UTF-16.
      if input.decode_char(0) is none {
        expect refusal(input, ["A"]) == "row 1: this isn't UTF-8 text"
      } else if name.utf8() is some(text) {
        expect parse(input, Marks.of([], []), ["A"])
          == list.parse(if index == 0 { "A: {text}" } else { "A: a: {text}" })
      } else {
        expect refusal(input, ["A"]) == "row 2: this isn't UTF-8 text"
      }
    }
  }
}

test "what's chosen is still checked, and every row has to split" {
  expect refusal("F,A,B,A\na,y,y,y", ["A"]) == `row 1: two groups are named "A"`
  expect refusal("F,A,B\na,n,y", ["A"]) == `row 1: the group "A" has no items`
  expect refusal("F,A,B\n,y,y", ["A"]) == "row 2: this row has content but no name"
  expect refusal("F,A,B\na,y,\na,y,", ["A"]) == `row 3: "a" is also drawn by row 2`
  expect refusal("F,A,B\na,y,\n,,b,c", ["A"]) == "row 3: this row has 4 cells, but the first has 3"
  expect refusal("F,A,B\na,y,\"b\nc,y,", ["A"]) == "row 2: a quotation mark is never closed"
}

test "the first cell and a column with no name aren't groups that can be chosen" {
  name = each("Feature", "", " \u{200b}", "a")
  expect read("Feature,\" Pro\nplan\",,A\na,y,note,y", [name]) fails choice.UnknownGroup {
    groups,
    ..,
  } and groups == ["Pro plan", "A"]
}

test "a choice keeps the whole sheet's order and first spelling" {
  expect read("F,A,B,C\nSeats,10\u{200b},5,10", ["C", "B"])
    == list.parse(": Seats: 10\u{200b}\nB: Seats: 5\nC: Seats: 10")
}
