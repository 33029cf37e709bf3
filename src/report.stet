// The output of `check` and `forms`, for people to read.
import masks { bitmask_x16 }
import printf
import ./catalog { Verdict }
import ./findings { Finding, Findings, Place }
import ./nearest { Finder, Search }
import ./phrases { Form, Phrases }
import ./source { Span }
import ./templates { add_shape }
import ./values { Kind }

// It's written in parts, which different cores can work on, and then its ending.
pub data Report {
  phrases: read Phrases,
  phrase_file: Str,
  files: [Str],
  findings: read Findings,
  finder: read Finder,
}

// The problems in the order that they're shown: ambiguous steps, and then unknown ones.
pub fn Report.order(self) -> List<Size> {
  claim result.size == @findings.problem_count()
  claim every index in 0..@findings.problem_count() { result.has(index) }

  var ambiguous = List<Size>(), unknown = List<Size>()
  for index in 0..@findings.problem_count() {
    if @findings.problem(index).is_unknown() { unknown.push(index) } else { ambiguous.push(index) }
  }

  ambiguous + unknown
}

// The problem's own wording, kinds and phrases have been written.
spec fn Report.has_entry(self, index: Size) -> Bool {
  every finding: Finding {
    if index < @findings.problem_count() and @findings.problem(index).says(finding) {
      any Report.add_verdict(_, _, wording, kinds, fitting) returned _ {
        finding == Finding { wording, kinds, fitting: fitting.map(id => Int(id)) }
      }
    }
  }
}

pub simd fn Report.part(self, problems: [Size]) -> List<u8> {
  claim every index in problems { @has_entry(index) }

  var out = List<u8>(), search = Search(@finder, @phrases.forms)
  var kinds = List<Kind>(), fitting = List<Size>(), runs = List<Span>()
  out.reserve(256 * problems.size)
  for index in problems {
    wording = @findings.problem(index).unpack(edit kinds, edit fitting)
    @add_verdict(edit out, wording, kinds, fitting)
    if fitting.is_empty() and search.nearest(wording, kinds) is some(form) {
      @add_suggestion(edit out, @phrases.forms[form])
    }

    @findings.each_place(index, edit runs, (place, rows) => @add_place(edit out, place, rows))
    out.push('\n')
  }

  out
}

inline fn Report.add_verdict(
  self,
  edit out: List<u8>,
  wording: [u8],
  kinds: [Kind],
  fitting: [Size],
) {
  claim if not fitting.is_empty() { (old out + "Ambiguous step: ").is_prefix_of(out) }
  claim every id in fitting { Report.add_phrase(id: id) called }

  out.extend(if fitting.is_empty() { "Unknown step: " } else { "Ambiguous step: " })
  add_shape(edit out, wording, hole => kinds[hole], add_safely)
  out.push('\n')
  for id in fitting { @add_phrase(edit out, "  fits ", id) }
}

pub fn Report.ending(self, unusable_files: Int) -> List<u8> {
  // A phrase is only called unused if it's unmarked, and every file was checked.
  claim before Report.add_phrase(_, _, _, id) {
    @findings.is_used.get(id) == false and unusable_files <= 0
  }

  var out = List<u8>()

  // A phrase may be used only in a file that couldn't be read, and then it mustn't be deleted.
  if unusable_files > 0 {
    files = unusable_files.with_noun("file", "files")
    out.extend("{files} couldn't be checked, so unused phrases aren't listed.\n")
  } else if @findings.is_used.has(false) {
    out.extend("Unused phrases:\n")
    for id, is_used in @findings.is_used {
      if not is_used { @add_phrase(edit out, "  ", id) }
    }

    out.push('\n')
  }

  out.extend(summary(@findings))
  out
}

fn summary(findings: Findings) -> Text {
  counts = findings.counts
  files = findings.files.with_noun("file", "files")
  scenarios = counts.scenarios.with_noun("scenario", "scenarios")
  steps = [Verdict.matched, :unknown, :ambiguous].map(
    verdict => "{counts.steps(verdict).with_commas()} {verdict.name}"
  )
  var line = "{scenarios} in {files}. Steps: {steps.join(", ")}."
  if counts.drafts > 0 { line.add(" Drafts: {counts.drafts.with_commas()}.") }
  if counts.ambiguous_in_drafts > 0 {
    line.add(" Ambiguous steps in drafts: {counts.ambiguous_in_drafts.with_commas()}.")
  }

  line + "\n"
}

pub simd fn list_forms(known: Phrases) -> List<u8> {
  var out = List<u8>()
  for form in known.forms {
    out.extend_number(known.list[form.phrase].line, 10)
    out.extend(": ")
    add_safely(edit out, form.text)
    out.push('\n')
  }

  out
}

// Steps and file names come from other people, and mustn't be able to control the terminal.
// Printable ASCII can't, and nor can the accented letters that begin with 0xC3.
inline fn may_be_unsafe(byte: u8) -> Bool {
  (byte < ' ') | (byte == 0x7F) | ((byte >= 0xC0) & (byte != 0xC3))
}

inline fn is_plainly_safe(text: [u8]) -> Bool {
  if text.size < 16 { return not text.any(may_be_unsafe) }

  // The last vector overlaps the one before it.
  for start in 0..text.size by 16 {
    at = min(start, text.size - 16)
    if bitmask_x16(k => may_be_unsafe(text[at + k])) != 0 { return false }
  }

  true
}

fn add_safely(edit out: List<u8>, text: [u8]) {
  if is_plainly_safe(text) { return out.extend(text) }
  out.extend(printf.replace_control_chars(text.utf8_lossy()))
}

fn Report.add_phrase(self, edit out: List<u8>, label: Str, id: Size) {
  out.extend(label)
  add_safely(edit out, @phrase_file)
  out.push(':')
  out.extend_number(@phrases.list[id].line, 10)
  out.extend(": ")
  add_safely(edit out, @phrases.list[id].text)
  out.push('\n')
}

fn Report.add_suggestion(self, edit out: List<u8>, form: Form) {
  @add_phrase(edit out, "  nearest ", form.phrase)
  if form.options.is_empty() { return }

  out.extend("  as ")
  add_safely(edit out, form.text)
  out.push('\n')
}

fn Report.add_place(self, edit out: List<u8>, place: Place, rows: [Span]) {
  out.extend("  at ")
  add_safely(edit out, @files[place.file])
  out.push(':')
  out.extend_number(place.line, 10)
  add_rows(edit out, rows)
  out.push('\n')
}

fn add_rows(edit out: List<u8>, runs: [Span]) {
  if runs.is_empty() { return }

  is_one = runs.size == 1 and runs[0].size() == 1
  out.extend(if is_one { ", with the row on line " } else { ", with the rows on lines " })
  for index, run in runs {
    if index > 0 { out.extend(", ") }
    out.extend_number(run.start, 10)
    if run.size() > 1 {
      out.push('-')
      out.extend_number(run.end - 1, 10)
    }
  }
}
