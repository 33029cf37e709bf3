import ./document { Document }

// Reads a header and rows, and shows each cell of each row in brackets.
fn rows_of(text: Str) -> List<Text> {
  source = Source(text)
  var lines = List<(Int, Span)>()
  Document.of(text).each_line((number, line) => lines.push((number, line)))
  var examples = Table.from_header(source, lines[0].0, lines[0].1)
  for (number, line) in lines[1..] { examples.add_row(source, number, line) }

  List.filled_by(examples.row_lines.size, index => {
    var shown = List<u8>()
    for cell in examples.row(index) {
      shown.extend("[")
      cell.add_to(edit shown)
      shown.extend("]")
    }

    shown.utf8_lossy()
  })
}

test rows_of {
  "| a | b |\n| São  Paulo |2|\n||\t|"    => ["[São  Paulo][2]", "[][]"]
  "| a |\n| #1 | # a comment"             => ["[#1]"]
  "| a | b |\n" + `| x\|y\\| C:\temp\n |` => ["[x|y\\][C:\\temp\n]"]
  "| a |"                                 => []
}

expect rows_of("| a | b |\n| 1 |") fails Mistake {
  line: 2,
  message: "this row has 1 cell, and its header has 2",
}

expect rows_of("| a |\n| 1 | 2") fails Mistake {
  line: 2,
  message: "a table's row has to end with |",
}

expect rows_of("| a | a |") fails Mistake { line: 1, message: "two columns are named <a>" }
