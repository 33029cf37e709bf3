// Writes the parts of `expand`'s lines of JSON straight into a buffer.
import json
import ./catalog { Catalog, Verdict }
import ./values { Kind, Value }

const needs_escape = ascii_set_where(char => char < ' ' or char is '"' | '\\')

// Appends the inside of a string.
pub fn add_escaped(edit out: List<u8>, text: [u8]) {
  if text.find_in(needs_escape) is none { return out.extend(text) }

  quoted = json.quote(text.utf8() else panic("text is only divided between its characters"))
  out.extend(quoted.bytes[1..quoted.size - 1])
}

// Appends a scenario as far as its line.
pub fn begin_scenario(edit out: List<u8>, file: Str) {
  out.extend(`{"file":"`)
  add_escaped(edit out, file)
  out.extend(`","line":`)
}

// Appends a step as far as its wording.
pub fn begin_step(edit out: List<u8>, line: Int, keyword: [u8]) {
  out.extend(`{"line":`)
  out.extend_number(line, 10)
  out.extend(`,"keyword":"`)
  out.extend(keyword)
  out.extend(`","wording":"`)
}

// Appends what comes between a step's wording and its values. Phrases are given by their lines.
pub fn add_verdict(edit out: List<u8>, catalog: Catalog, verdict: Verdict, fitting: [Size]) {
  out.extend(`","verdict":"`)
  out.extend(verdict.name)
  out.extend(`","phrases":[`)
  for index, id in fitting {
    if index > 0 { out.push(',') }
    out.extend_number(catalog.phrases[id].line, 10)
  }

  out.extend(`],"values":[`)
}

// Appends a value as far as its written form.
pub inline fn begin_value(edit out: List<u8>, kind: Kind) {
  out.extend(`{"kind":"`)
  out.extend(kind.label)
  out.extend(`","written":"`)
}

pub const before_lifted = `","value":"`
pub const after_lifted = `"}`

// A number is in a string, so that its reader doesn't round it.
pub fn add_value(edit out: List<u8>, value: Value) {
  begin_value(edit out, value.kind)
  add_escaped(edit out, value.written)
  out.extend(before_lifted)
  if value.kind.is_number() {
    value.lift_into(edit out)
  } else {
    add_escaped(edit out, value.written)
  }

  out.extend(after_lifted)
}
