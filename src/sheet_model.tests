// Compares the reading of sheets with a slow, plain version that's written from the rules alone.
import random
import ./catalog { Catalog }
import ./choice
import ./list
import ./marks { Marks }
import ./mistakes { Mistake }
import ./sheet

// `lines` has a first row, and a name in each row's first cell. All are plain ASCII.
data Table { lines: List<List<Text>>, only: List<Text> }

// Returns the name that a cell gives its group.
fn Table.gift(self, row: Int, column: Int) -> Text? {
  (name, cell) = (@lines[row][0], @lines[row][column])
  if cell is "" | "no" | "-" | "x" { return none }
  if cell is "yes" | "Y" { name } else { "{name}: {cell}" }
}

fn Table.drawn_columns(self) -> List<Int> {
  List.filled_by(@lines[0].size - 1, at => at + 1).filter(column => {
    @lines.any(line => line[column] != "") and (@only.is_empty() or @only.has(@lines[0][column]))
  })
}

fn Table.drawn_names(self, row: Int) -> List<Text> {
  var names = List<Text>()
  for column in 1..@lines[row].size {
    name = @gift(row, column) else continue
    if @drawn_columns().any(drawn => @gift(row, drawn) == name) { names.push_unique(name) }
  }

  is_blank = @lines[row].all(cell => cell == "")
  if names.is_empty() and @only.is_empty() and not is_blank { [@lines[row][0]] } else { names }
}

// Returns the number of every row that has a mistake.
fn Table.wrong_rows(self) -> List<Int> {
  var wrong = List<Int>(), groups = List<Text>(), seen = List<Text>()
  for column in @drawn_columns() {
    name = @lines[0][column]
    var count = 0
    for row in 1..@lines.size {
      if @gift(row, column) is not none { count += 1 }
      if @lines[row][column] == "x" { wrong.push(row + 1) }
    }

    if name == "" or groups.has(name) or count == 0 { wrong.push(1) }
    groups.push(name)
  }

  for row in 1..@lines.size {
    for name in @drawn_names(row) {
      if @lines[row][0] == "" or seen.has(name) { wrong.push(row + 1) }
      seen.push(name)
    }
  }

  wrong
}

// Returns the list that has the same groups and items, in the same order.
fn Table.as_list(self) -> Text {
  var text = ""
  for row in 1..@lines.size {
    for name in @drawn_names(row) { text.add(": {name}\n") }
  }

  for column in @drawn_columns() {
    for row in 1..@lines.size {
      if @gift(row, column) is some(name) { text.add("{@lines[0][column]}: {name}\n") }
    }
  }

  text
}

fn Table.read(self, separator: Str) -> Catalog {
  input = @lines.map(line => line.join(separator)).join("\n")
  sheet.parse(input, Marks.of([], []), @only)
}

fn pick(words: [Text], edit rng: random.Rng) -> Text { words[rng.below(words.size)] }

// Mistakes are rare enough that many tables have none.
fn random_table(edit rng: random.Rng) -> Table {
  var header: List<Text> = ["Feature"]
  for column in 0..=rng.below(5) {
    header.push(if rng.below(8) == 0 { pick(["", "G0"], edit rng) } else { "G{column}" })
  }

  var lines = [header] + List<List<Text>>()
  for row in 0..=rng.below(6) {
    name = if rng.below(8) == 0 { pick(["", "f0", "f0: 1"], edit rng) } else { "f{row}" }
    var line: List<Text> = [name]
    for group in header[1..] {
      cell = pick(["yes", "Y", "no", "-", "", "1", "0", "1"], edit rng)
      is_empty = (name == "" or group == "") and rng.below(4) > 0
      line.push(if is_empty { "" } else if rng.below(50) == 0 { "x" } else { cell })
    }

    lines.push(line)
  }

  var only = header[1..].filter(group => group != "")
  rng.shuffle(edit only)
  only.truncate(rng.below(4))
  Table { lines, only }
}

test "a sheet is read as the model's list is, or refused at a row that has a mistake" (seed: u32) {
  var rng = random.new(Int(seed)), drawn = 0, refused = 0
  for _ in 0..200 {
    sample = random_table(edit rng)
    if sample.as_list().is_empty() { continue }
    found = sample.read(pick([",", ";", "\t"], edit rng)) catch Mistake(mistake) {
      expect mistake.place is :row(number) and sample.wrong_rows().has(number)
      refused += 1
      continue
    }

    expect sample.wrong_rows() == []
    expect found == list.parse(sample.as_list())
    drawn += 1
  }

  expect drawn >= 40 and refused >= 20
}

test "choosing from a sheet is the same as choosing from its list" (seed: u32) {
  var rng = random.new(Int(seed))
  for _ in 0..200 {
    sample = random_table(edit rng)
    whole = Table { ..sample, only: [] }
    if whole.as_list().is_empty() or whole.wrong_rows() != [] { continue }
    expect sample.read(",") == choice.apply(list.parse(whole.as_list()), sample.only)
  }
}
