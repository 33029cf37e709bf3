import ./catalog { Catalog }
import ./document { Document }
import ./gherkin { Feature }
import ./shortcuts { Shortcuts }
import ./survey { Surveyor }

// The whole report on one file, which is named f. The file of phrases is named p.
pub fn reported(catalog: Catalog, document: Document) -> Text {
  (shortcuts, finder) = (Shortcuts(catalog), Finder(catalog.phrases.forms))
  var surveyor = Surveyor(shortcuts), found = Findings(catalog.phrases.list.size)
  found.add(0, surveyor.survey(document.bytes, Feature.of(document)))
  found.mark_used(surveyor.is_used)

  files: [Str] = ["f"]
  report = Report { phrases: catalog.phrases, phrase_file: "p", files, findings: found, finder }
  (report.part(report.order()) + report.ending(0)).utf8_lossy()
}

test "rows on neighboring lines are shown as a range" {
  document = Document.of(
    "Funcionalidade:\nCenário:\nE <a>\nExemplos:\n|a|\n|1|\n|1|\n|1|\n|a|\n|1|\n\n|1|\n|1|"
  )
  expect reported(Catalog(phrases.parse("")), document)
    .contains("with the rows on lines 6-8, 10, 12-13\n")
}

test "a control character is replaced wherever it is in a long text" {
  (before, control) = ("a".repeat(each(0..40)), each("\u{1b}", "\u{7f}", "\u{9b}"))
  after = "ç".repeat(each(0, 9))
  var out = List<u8>()
  add_safely(edit out, before + control + after)
  expect out.utf8_lossy() == "{before}\u{fffd}{after}"
}
