// Writes the parts of `expand`'s lines of JSON straight into a buffer.
import json
import ./catalog { Catalog, Verdict }
import ./values { Value }

const needs_escape = ascii_set_where(char => char < ' ' or char is '"' | '\\')

// Appends the inside of a string.
pub fn add_escaped(edit out: List<u8>, text: [u8]) {
  if text.find_in(needs_escape) is none { return out.extend(text) }

  quoted = json.quote(text.utf8() else panic("text is only divided between its characters"))
  out.extend(quoted.bytes[1..quoted.size - 1])
}

// Appends a step as far as its wording.
pub fn begin_step(edit out: List<u8>, line: Int, keyword: [u8]) {
  out.extend(`{"line":`)
  out.extend_number(line, 10)
  out.extend(`,"keyword":"`)
  out.extend(keyword)
  out.extend(`","wording":"`)
}

// Appends what comes between a step's wording and its values. Phrases are given by their lines.
pub fn add_verdict(edit out: List<u8>, catalog: Catalog, verdict: Verdict, fitting: [Size]) {
  out.extend(`","verdict":"`)
  out.extend(verdict.name)
  out.extend(`","phrases":[`)
  for index, id in fitting {
    if index > 0 { out.push(',') }
    out.extend_number(catalog.phrases[id].line, 10)
  }

  out.extend(`],"values":[`)
}

// A number is in a string, so that its reader doesn't round it.
pub fn add_value(edit out: List<u8>, value: Value) {
  out.extend(`{"kind":"`)
  out.extend(value.kind.label)
  out.extend(`","written":"`)
  add_escaped(edit out, value.written)
  out.extend(`","value":"`)
  if value.kind.is_number() {
    value.lift_into(edit out)
  } else {
    add_escaped(edit out, value.written)
  }

  out.extend(`"}`)
}
