import ./document { Document }
import ./phrases

fn surveyed(file: Str, body: Str) -> Survey {
  catalog = Catalog(phrases.parse("em \{inteiro}\nem \{número}\nentro\nsaio"))
  document = Document.of("Funcionalidade:\n{body}")
  Survey.of(Shortcuts(catalog), file, document.bytes, Feature.of(document))
}

fn Survey.shown(self) -> List<Text> {
  @findings.map((problem, places) => {
    shown = places.map(place => "{place.file}:{place.line} {place.rows}")
    "{problem.shape} {problem.fitting} {shown.join(" ")}"
  })
}

test "one step may have a different verdict in each row" {
  survey = surveyed("a", "Cenário:\nE em <n>\nExemplos:\n|n|\n|1|\n|1,5|\n|x|\nExemplos:\n|n|\n|2|")
  expect survey.shown() == [`em {inteiro} [0, 1] a:3 [6, 11]`, `em {texto} [] a:3 [8]`]
  expect survey.scenarios == 4 and survey.steps_by_verdict == [1, 1, 2]
  expect survey.is_used == [true, true, false, false]
}

test "surveys of several files add up" {
  var survey = surveyed("a", "Contexto:\nE entro\nE pulo 1")
  survey.merge(surveyed("b", "Cenário:\nE pulo 2\nE saio\nE caio\nCenário:\nE voo\nExemplos:"))
  expect survey.shown() == [`pulo {inteiro} [] a:4 [] b:3 []`, "caio [] b:5 []"]
  expect survey.files == 2 and survey.scenarios == 1 and survey.steps(:matched) == 2
  expect survey.is_used == [false, false, true, true]
  expect survey.outlines_without_rows == [Place { file: "b", line: 6, rows: [] }]
}
