// Writes the parts of `expand`'s lines of JSON straight into a buffer. All of a line's punctuation
// is written here.
import json
import ./catalog { Catalog, Verdict }
import ./choices
import ./phrases { Form, Phrases }
import ./source { Span }
import ./templates { hole_mark }
import ./values { Kind, Value }
import ./windows

// A short constant text, padded so that it can be copied as a window.
data Snippet { bytes: [u8; windows.window_size], size: Size }

fn Snippet.of(text: Str) -> Snippet {
  var snippet = Snippet { bytes: [0; windows.window_size], size: text.size }
  snippet.bytes[..text.size].copy_from(text.bytes)
  snippet
}

inline fn Snippet.add_to(self, edit out: List<u8>) {
  windows.append_span(edit out, @bytes, Span { start: 0, end: @size })
}

inline fn is_escaped(byte: u8) -> Bool { (byte < ' ') | (byte == '"') | (byte == '\\') }

const needs_escape = ascii_set_where(char => is_escaped(char))

// Whether some lines of a padded buffer have nothing to escape, apart from their ends.
pub inline fn is_plain(bytes: [u8], lines: Span) -> Bool {
  windows.find_in(bytes, lines, byte => is_escaped(byte) & (byte != '\n') & (byte != '\r'))
    == lines.end
}

// Appends the inside of a string.
pub fn add_escaped(edit out: List<u8>, text: [u8]) {
  if text.find_in(needs_escape) is none { return out.extend(text) }

  quoted = json.quote(text.utf8() else panic("text is only divided between its characters"))
  out.extend(quoted.bytes[1..quoted.size - 1])
}

// Appends a scenario as far as its line.
pub fn begin_scenario(edit out: List<u8>, file: Str) {
  out.extend(`{"file":"`)
  add_escaped(edit out, file)
  out.extend(`","line":`)
}

pub inline fn begin_name(edit out: List<u8>) { out.extend(`,"name":"`) }

pub inline fn begin_steps(edit out: List<u8>) { out.extend(`","steps":[`) }

// Every step is followed by a comma, so that runs of them can be joined.
pub inline fn after_step(edit out: List<u8>) { out.push(',') }

// Drops the comma after the last step, and appends the rest of the line.
pub inline fn end_scenario(edit out: List<u8>, is_draft: Bool) {
  if out.ends_with(",") { out.pop() }
  out.push(']')
  if is_draft { out.extend(`,"draft":true`) }
  out.extend("}\n")
}

// Comes before each item of a step's lists.
pub inline fn begin_item(edit out: List<u8>, index: Int) {
  if index > 0 { out.push(',') }
}

// Appends a step as far as its wording.
pub inline fn begin_step(edit out: List<u8>, line: Int, keyword: [u8]) {
  out.extend(`{"line":`)
  out.extend_number(line, 10)
  out.extend(`,"keyword":"`)
  out.extend(keyword)
  out.extend(`","wording":"`)
}

const slots = Kind.all.map(kind => Snippet.of("\{{kind.label}}"))

// Like `templates.add_shape`, but quicker, for a wording in a padded buffer.
pub inline fn add_shape(edit out: List<u8>, bytes: [u8], wording: Span, kind_at: fn(Int) -> Kind) {
  var rest = wording, hole = 0
  loop {
    stop = windows.find_in(bytes, rest, byte => is_escaped(byte) | (byte == hole_mark))
    windows.append_span(edit out, bytes, Span { start: rest.start, end: stop })
    if stop == rest.end { return }

    if bytes[stop] == hole_mark {
      slots[Int(kind_at(hole))].add_to(edit out)
      hole += 1
    } else {
      add_escaped(edit out, bytes[stop..stop + 1])
    }

    rest.start = stop + 1
  }
}

const verdicts =
  Verdict.all.map(verdict => Snippet.of(`","verdict":"` + verdict.name + `","phrases":[`))

// Appends what comes between a step's wording and its values. Phrases are given by their lines.
pub inline fn add_verdict(edit out: List<u8>, catalog: Catalog, verdict: Verdict, fitting: [Size]) {
  verdicts[Int(verdict)].add_to(edit out)
  for index, id in fitting {
    begin_item(edit out, index)
    out.extend_number(catalog.phrases.list[id].line, 10)
  }

  out.extend(`],"values":[`)
}

// Appends all that follows a step's values.
pub inline fn end_step(edit out: List<u8>, known: Phrases, deciding: Size?) {
  out.push(']')
  if deciding is some(id) and not known.forms[id].options.is_empty() {
    add_choices(edit out, known, known.forms[id])
  }

  out.push('}')
}

inline fn add_choices(edit out: List<u8>, known: Phrases, form: Form) {
  out.extend(`,"choices":[`)
  for index, option in form.options {
    begin_item(edit out, index)
    out.push('"')
    add_escaped(edit out, option.of(known.list[form.phrase].text.bytes).trim_chars(choices.blanks))
    out.push('"')
  }

  out.push(']')
}

// Appends a value as far as its written form.
pub inline fn begin_value(edit out: List<u8>, kind: Kind) {
  value_openings[Int(kind)].add_to(edit out)
}

const value_openings = Kind.all.map(kind => Snippet.of(`{"kind":"` + kind.label + `","written":"`))

pub inline fn begin_lifted(edit out: List<u8>) { out.extend(`","value":"`) }

pub inline fn end_value(edit out: List<u8>) { out.extend(`"}`) }

// A number is in a string, so that its reader doesn't round it. One that stands for a code stays as
// it's written.
pub fn add_value(edit out: List<u8>, value: Value, is_code: Bool) {
  begin_value(edit out, value.kind)
  add_escaped(edit out, value.written)
  begin_lifted(edit out)
  if value.kind.is_number() and not is_code {
    value.lift_into(edit out)
  } else {
    add_escaped(edit out, value.written)
  }

  end_value(edit out)
}

// The same, for a value that has nothing to escape, and whose `R$` may be apart from the rest.
pub inline fn add_plain_value(
  edit out: List<u8>,
  kind: Kind,
  currency: [u8],
  rest: [u8],
  is_code: Bool,
) {
  begin_value(edit out, kind)
  out.extend(currency)
  out.extend(rest)
  begin_lifted(edit out)
  if not kind.is_number() { out.extend(currency) }
  if is_code { out.extend(rest) } else { Value { kind, written: rest }.lift_into(edit out) }
  end_value(edit out)
}
