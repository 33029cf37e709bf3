import ./document { Document }
import ./catalog { Catalog }
import ./findings { Findings }
import ./phrases
import ./values { Kind }

fn surveyed(bodies: [Str]) -> Findings {
  shortcuts = Shortcuts(Catalog(phrases.parse("em \{inteiro}\nem \{número}\nentro\nsaio")))
  var surveyor = Surveyor(shortcuts), found = Findings(4)
  for file, body in bodies {
    document = Document.of("Funcionalidade:\n{body}")
    found.add(file, surveyor.survey(document.bytes, Feature.of(document)))
  }

  found.mark_used(surveyor.is_used)
  found
}

// The files are named a, b and so on.
fn shown(found: Findings) -> List<Text> {
  var kinds = List<Kind>(), fitting = List<Size>(), scratch = List<Span>()
  List.filled_by(found.problem_count(), index => {
    var text = List<u8>()
    wording = found.problem(index).unpack(edit kinds, edit fitting)
    templates.add_shape(
      edit text,
      wording,
      hole => kinds[hole],
      (edit out, words) => out.extend(words),
    )
    text.extend(" {fitting}")
    found.each_place(index, edit scratch, (place, runs) => {
      rows = runs.flat_map(run => List.filled_by(run.size(), row => run.start + row))
      text.extend(" {Char(u8(place.file) + 'a')}:{place.line} {rows}")
    })

    text.utf8_lossy()
  })
}

test "one step may have a different verdict in each row" {
  found = surveyed(["Cenário:\nE em <n>\nExemplos:\n|n|\n|1|\n|1,5|\n|x|\nExemplos:\n|n|\n|2|"])
  expect shown(found) == [`em {inteiro} [0, 1] a:3 [6, 11]`, `em {texto} [] a:3 [8]`]
  expect found.counts.scenarios == 4
    and Verdict.all.map(verdict => found.counts.steps(verdict)) == [1, 1, 2]
  expect found.is_used == [true, true, false, false]
}

test "surveys of several files add up" {
  found = surveyed(["Contexto:\nE entro\nE pulo 1", "Cenário:\nE pulo 2\nE saio\nE caio"])

  expect shown(found) == [`pulo {inteiro} [] a:4 [] b:3 []`, "caio [] b:5 []"]
  expect found.files == 2 and found.counts.scenarios == 1 and found.counts.steps(:matched) == 2
  expect found.is_used == [false, false, true, true]
}
