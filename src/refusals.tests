// The messages that several files of tests expect. They're spelled out apart from the program's.

pub const like_a_step =
  "this looks like a step, but is in a description; if it's prose, make it a comment with #"

pub const like_a_heading =
  "this looks like a heading, but is in a description; if it's prose, make it a comment with #"

pub const needs_rows = "this scenario needs Exemplos: with at least one row below the header"

pub const hides_steps_below = "this has steps below it, but isn't a heading such as Cenário:"

pub const miscased_keyword = "a step's keyword is written as in Dado, Quando or Então"
