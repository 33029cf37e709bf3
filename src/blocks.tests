// Draws one mask, with a ^ for each marked byte, after moving the text along by `shift` bytes.
fn drawn(text: Str, shift: Size, mask: fn(Block) -> u64) -> Text {
  blocks = scan(" ".repeat(shift) + text)
  var drawing = ""
  for at in shift..shift + text.size {
    drawing.push(if ((mask(blocks[at / 64]) >> (at % 64)) & 1) == 1 { '^' } else { '.' })
  }

  drawing
}

// Every text is tried with each of its bytes at the edge of a block.
fn expect_mask(mask: fn(Block) -> u64, lines: [Str; 2]) {
  for shift in 0..=64 { expect drawn(lines[0], shift, mask) == lines[1] }
}

test "a separator is part of a number only between digits" {
  expect_mask(block => block.numbers, ["1.234,56, 7/1 -2.", "^^^^^^^^..^^^..^."])
}

test "a value doesn't begin inside a word" {
  expect_mask(block => block.stops, ["P2P 12x R$ BR$ (-a a-b", "....^...^.......^....."])
  expect_mask(block => block.stops, ["é2 º2", "......^"])
}

test "only blanks other than a single space are stops" {
  expect_mask(block => block.stops, ["a b  c\td", "...^..^."])
}

test "an apostrophe inside a word isn't a quote" {
  expect_mask(block => block.stops, [`'d'a' "\""`, "^.....^..^"])
  expect_mask(block => block.closers, [`'d'a' "\""`, "....^.^..^"])
}

expect scan("").is_empty()
