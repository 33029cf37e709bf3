import random
import ./document { Document }
import ./kind_sets { first_kind }
import ./plain

fn table_in(document: Document) -> Tables {
  var read = Tables()
  read.begin(is_draft: false)
  document.each_line((number, line) => if number == 1 {
    read.add_header(document.bytes, number, line)
  } else {
    read.add_row(document.bytes, number, line)
  })

  read.finish(document.bytes)
  read
}

// Reads a header and rows, and shows each cell of each row in brackets.
fn rows_of(text: Str) -> List<Text> {
  document = Document.of(text)
  read = table_in(document)
  examples = read.examples(document.bytes, read.list[0])
  List.filled_by(read.rows.size, index => {
    var shown = List<u8>()
    for cell in examples.row(index) {
      shown.extend("[")
      cell.add_to(edit shown)
      shown.extend("]")
    }

    shown.utf8_lossy()
  })
}

test rows_of {
  "| a | b |\n| São  Paulo |2|\n||\t|"    => ["[São  Paulo][2]", "[][]"]
  "| a |\n| #1 | # a comment"             => ["[#1]"]
  "| a | b |\n" + `| x\|y\\| C:\temp\n |` => ["[x|y\\][C:\\temp\n]"]
  "| a |"                                 => []
}

expect rows_of("| a | b |\n| 1 |") fails Mistake {
  line: 2,
  message: "this row has 1 cell, and its header has 2",
}

expect rows_of("| a |\n| 1 | 2") fails Mistake {
  line: 2,
  message: "a table's row has to end with |",
}

expect rows_of("| a | a |") fails Mistake { line: 1, message: "two columns are named <a>" }
expect rows_of("| a | b") fails Mistake { line: 1, message: "a table's row has to end with |" }

test "a bar after an odd run of backslashes is escaped, wherever a window ends" {
  expect rows_of("|a|b|\n|" + " ".repeat(each(0..=64)) + ` a\| \\| \\\| |`) == [`[a| \][\|]`]
}

const prefixes = ["", "", "", "-", "R$", "R$ ", "-R$  ", "R$ -", "-R$ -", "R", "--", "a", "\t"]
const groups = ["", "0", "1", "12", "012", "123", "123", "1234"]
const joints = [".", ".", ".", ",", ",", "/", ":", "-", " ", "+", ";"]

fn random_cell(edit rng: random.Rng) -> Text {
  var cell = prefixes[rng.below(prefixes.size)] + groups[rng.below(groups.size)]
  for _ in 0..rng.below(4) {
    cell.add(joints[rng.below(joints.size)] + groups[rng.below(groups.size)])
  }

  cell
}

test "a row's cells have the kinds that the plain tokenizer gives them" (seed: u32) {
  var rng = random.new(seed)
  for _ in 0..100 {
    cells = List.filled_by(1 + rng.below(9), _ => random_cell(edit rng))
    space = " ".repeat(rng.below(3))
    header = List.filled_by(cells.size, column => "{column}").join("|")
    read = table_in(Document.of("|{header}|\n|{cells.join("{space}|{space}")}|"))
    for column, cell in cells {
      kind = first_kind(read.kinds[column])
      expect plain.tokenize("<a>", [("a", cell.trim())]) == [:value(kind.label, cell.trim())]
    }
  }
}
