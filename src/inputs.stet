// Finds and reads the files that the command line names.
import cli
import io
import ./catalog { Catalog }
import ./document { Document }
import ./gherkin { Feature }
import ./phrases
import ./source { Mistake }

// A file that can't be read or understood. The message names it.
pub data Unusable { message: Text }

pub data Input { name: Text, path: Path }

fn Input.bytes(self) -> List<u8> {
  io.read(@path) catch e { fail Unusable { message: "{e.unquoted()}" } }
}

fn Input.unusable(self, mistake: Mistake) -> Unusable {
  Unusable { message: "{@name}:{mistake.line}: {mistake.message}" }
}

pub fn read_catalog(file: cli.File) -> Catalog {
  input = Input { name: file.text(), path: file.path() }
  bytes = input.bytes()
  Catalog(phrases.parse(bytes) catch mistake { fail input.unusable(mistake) })
}

pub fn Input.with_feature<T: Owned, E>(self, use: fn([u8], Feature) -> T fails E) -> T {
  bytes = @bytes()
  document = Document.of(bytes) catch mistake { fail @unusable(mistake) }
  feature = Feature.of(document) catch mistake { fail @unusable(mistake) }
  use(document.bytes, feature)
}

// Lists the named files, and the .feature files below the named folders. A file that's reached
// twice is listed once, or its rows would each yield two scenarios.
pub fn find_features(named: [cli.File]) -> List<Input> {
  var inputs = List<Input>(), seen = Set<(Int, Int)>()
  for file in named {
    found = features_in(file) catch e { fail Unusable { message: "{e.unquoted()}" } }
    if found.is_empty() {
      fail Unusable { message: "{file.text()}: it has no .feature files" }
    }

    for input in take found {
      // If the file can't be looked at, reading it will say why.
      stat = io.stat(input.path) catch _ { none }
      if stat is some(known) and not seen.add((known.device, known.inode)) { continue }
      inputs.push(input)
    }
  }

  inputs
}

fn features_in(file: cli.File) -> List<Input> {
  if io.stat(file.path())?.kind != :folder {
    return [Input { name: file.text(), path: file.path() }]
  }

  io
    .walk(file.path(), _ => true)
    .filter(entry => entry.name.ends_with(".feature") and entry.stat.kind is not :folder)
    .map(entry => Input {
      name: "{file.text().trim_end_chars("/")}/{entry.name}",
      path: entry.path,
    })
}
