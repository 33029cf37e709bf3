// Finds and reads the files that the command line names.
import cli
import io
import system
import unix { FileInfo }
import ./catalog { Catalog }
import ./descriptions
import ./document { Document }
import ./gherkin { Feature }
import ./phrases { Phrases }
import ./source { Mistake, Span }

// A file that can't be read or understood. The message names it.
pub data Unusable { message: Text }

pub fn Unusable.complain(self) { Log.line("stepmatch: {system.unquoted_line(@message)}") }

fn unreadable(e: io.Error) -> Unusable { Unusable { message: e.unquoted() } }

fn malformed(name: Str, mistake: Mistake) -> Unusable {
  Unusable { message: "{name}:{mistake.line}: {mistake.message}" }
}

pub fn read_phrases(file: cli.File) -> Phrases {
  bytes = io.read(file.path()) catch e { fail unreadable(e) }
  phrases.parse(bytes) catch mistake { fail malformed(file.text(), mistake) }
}

pub fn read_catalog(file: cli.File) -> Catalog { Catalog(read_phrases(file)) }

// A file's device and inode, which are the same by whatever name it's reached.
pub type Identity = (Int, Int)

fn identity_at(path: Path) -> Identity? {
  // If the file can't be looked at, reading it will say why.
  stat = try (io.stat(path) catch _ { none })
  (stat.device, stat.inode)
}

// `operand` is a position on the command line.
data Origin { operand: Size, is_regular: Bool }

pub type Files {
  operands: List<cli.File>,
  prefix_sizes: List<Size?> = [],  // For a folder, where the path below it begins in a file's name.
  pub readonly names: List<Text> = [],
  origins: List<Origin> = [],
}

fn Files.path(self, index: Int) -> Path {
  origin = @origins[index]
  named = @operands[origin.operand].path()
  below = @prefix_sizes[origin.operand] else return named
  named.inside(@names[index][below..]) else panic("the name came from a listing")
}

// Divides the files into runs of at most `most`, and shorter ones if there are few to go around.
pub fn Files.batches(self, most: Size) -> List<Span> {
  size = min(@names.size.ceil_div(64), most)
  List.filled_by(@names.size.ceil_div(size), batch => {
    Span { start: batch * size, end: min((batch + 1) * size, @names.size) }
  })
}

// Lists the named files, and the .feature files below the named folders.
pub fn find_features(operands: [cli.File]) -> Files {
  var files = Files { operands }, irregular = Seen()
  for operand, file in operands {
    (found, below) = features_in(file) catch e { fail unreadable(e) }
    if found.is_empty() {
      fail Unusable { message: "{file.text()}: it has no .feature files" }
    }

    files.prefix_sizes.push(below)
    files.names.reserve(found.size)
    files.origins.reserve(found.size)
    for Found { name, is_regular } in take found {
      files.names.push(name)
      files.origins.push(Origin { operand, is_regular })

      // A pipe can't be read twice, so its repeats have to go now.
      if not is_regular and not irregular.is_new(identity_at(files.path(files.names.size - 1))) {
        files.names.pop()
        files.origins.pop()
      }
    }
  }

  files
}

data Found { name: Text, is_regular: Bool }

fn features_in(file: cli.File) -> (List<Found>, Size?) {
  kind = io.stat(file.path())?.kind
  if kind != :folder {
    return ([Found { name: file.text(), is_regular: kind == :file }], none)
  }

  prefix = "{file.text().trim_end_chars("/")}/"
  (list_quickly(file.path(), prefix) else walk(file.path(), prefix), prefix.size)
}

fn is_feature_name(name: [u8]) -> Bool {
  name.last_items(".feature".size).equals_no_case_ascii(".feature")
}

fn walk(top: Path, prefix: Str) -> List<Found> {
  io
    .walk(top, _ => true)
    .filter(entry => is_feature_name(entry.name) and entry.stat.kind is not :folder)
    .map(entry => Found { name: prefix + entry.name, is_regular: entry.stat.kind is :file })
}

// Gives `walk`'s answer without looking up each file. It's none if a folder can't be listed, or
// doesn't say what its entries are.
fn list_quickly(top: Path, prefix: Str) -> List<Found>? {
  var found = List<Found>(), folders: List<Text> = [prefix]
  while folders.pop() is some(above) {
    path = if above == prefix { top } else { try top.inside(above[prefix.size..above.size - 1]) }
    folder = io.Folder.open_to_read(path) catch _ { return none }
    var is_start = true
    loop {
      :ok(entries) = FileInfo.read_names(folder.handle, is_start) else return none
      if entries.is_empty() { break }

      // A folder may let its names be read, and not its files be looked up.
      if is_start {
        _ = folder.stat(entries[0].text()) catch _ { return none }
      }

      is_start = false
      for entry in entries {
        match entry.kind {
          :unknown => return none
          :folder => folders.push("{above}{entry.text()}/")
          else => if is_feature_name(entry.name) {
            found.push(Found { name: above + entry.text(), is_regular: entry.kind is :file })
          }
        }
      }
    }
  }

  found.sort_by(file => file.name[..])
  found
}

// A file that's reached twice counts only once, or its rows would each yield two scenarios.
pub type Seen { identities: Set<Identity> }

pub fn Seen.new(expected: Size = 0) -> Seen {
  var identities = Set<Identity>()
  identities.reserve(expected)
  Seen { identities }
}

pub spec fn Seen.has(self, file: Identity) -> Bool { @identities.has(file) }

pub fn Seen.is_new(edit self, file: Identity?) -> Bool {
  if file is some(identity) { @identities.add(identity) } else { true }
}

pub data Reading { identity: Identity?, unusable: Unusable? }

// It's reused from file to file, to keep its memory. `folder` holds the last file that was found in
// one, and has the part of its name before the slash.
pub type Reader {
  pub readonly document: Document = Document(),
  pub readonly feature: Feature = Feature(),
  folder: (Text, io.Folder)? = none,
}

pub fn Reader.new() -> Reader { Reader {} }

// Unless the file is unusable, this reader then has its document and its feature.
pub fn Reader.read(edit self, catalog: Catalog, files: Files, index: Int) -> Reading {
  claim if result.unusable is none { @feature.is_parsed_from(@document.bytes) }
  claim if result.unusable is none {
    @feature.has_row_in_each_outline()
      and not descriptions.has_stray_step(catalog, @document.bytes, @feature)
  }

  path = files.path(index)
  identity = (@identity_in_folder(files, index) catch _ { none }) else identity_at(path)
  {
    @document.load(io.read(path))
    @feature.parse(@document)
    descriptions.refuse_stray_steps(catalog, @document.bytes, @feature)
  } catch e {
    unusable = match e {
      io.Error(reason) => unreadable(reason)
      Mistake(mistake) => malformed(files.names[index], mistake)
    }

    return Reading { identity, unusable }
  }

  Reading { identity, unusable: none }
}

// Asking an open folder takes one system call, where asking by a path takes three.
fn Reader.identity_in_folder(edit self, files: Files, index: Int) -> Identity? {
  origin = files.origins[index]
  below = try files.prefix_sizes[origin.operand]
  if not origin.is_regular { return none }

  (above, some(name)) = files.names[index].cut_last('/') else return none
  if not (@folder is some((known, _)) and known == above) {
    top = io.Folder.open_to_read(files.operands[origin.operand].path())
    @folder = (above, if above.size < below { top } else { top.subfolder(above[below..]) })
  }

  stat = try (try @folder).1.stat(name)
  (stat.device, stat.inode)
}
