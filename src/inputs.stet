// Finds and reads the files that the command line names.
import cli
import cores
import file_details
import io
import system
import unix { FileInfo }
import ./catalog { Catalog }
import ./stray_steps
import ./document { Document }
import ./gherkin { Feature }
import ./phrases { Phrases }
import ./repeats { Look }
import ./source { Mistake, Span }

// A file that can't be read or understood. The message names it.
pub data Unusable { message: Text }

pub fn Unusable.complain(self) { Log.line("stepmatch: {system.unquoted_line(@message)}") }

fn unreadable(e: io.Error) -> Unusable { Unusable { message: e.unquoted() } }

fn malformed(name: Str, mistake: Mistake) -> Unusable {
  Unusable { message: "{name}:{mistake.line}: {mistake.message}" }
}

pub fn read_phrases(file: cli.File) -> Phrases {
  bytes = io.read(file.path()) catch e { fail unreadable(e) }
  phrases.parse(bytes) catch mistake { fail malformed(file.text(), mistake) }
}

pub fn read_catalog(file: cli.File) -> Catalog { Catalog(read_phrases(file)) }

// `operand` is a position on the command line.
data Origin { operand: Size, is_regular: Bool, had_text: Bool = false }

pub type Files {
  operands: List<cli.File>,
  prefix_sizes: List<Size?> = [],  // For a folder, where the path below it begins in a file's name.
  pub readonly names: List<Text> = [],
  origins: List<Origin> = [],
  other_names: Map<Int, List<(Text, Origin)>> = Map(),  // For a file that was reached twice.
}

fn Files.path_of(self, name: Str, origin: Origin) -> Path {
  named = @operands[origin.operand].path()
  below = @prefix_sizes[origin.operand] else return named
  named.inside(name[below..]) else panic("the name came from a listing")
}

fn Files.path(self, index: Int) -> Path { @path_of(@names[index], @origins[index]) }

// Divides the files into runs of at most `most`, and shorter ones if there are few to go around.
pub fn Files.batches(self, most: Size) -> List<Span> {
  size = min(@names.size.ceil_div(64), most)
  List.filled_by(@names.size.ceil_div(size), batch => {
    Span { start: batch * size, end: min((batch + 1) * size, @names.size) }
  })
}

// Lists the named files, and the .feature files below the named folders.
pub fn find_features(operands: [cli.File]) -> Files {
  var files = Files { operands }
  for operand, file in operands {
    (found, below) = features_in(file) catch e { fail unreadable(e) }
    if found.is_empty() {
      fail Unusable { message: "{file.text()}: it has no .feature files" }
    }

    files.prefix_sizes.push(below)
    files.names.reserve(found.size)
    files.origins.reserve(found.size)
    for Found { name, is_regular } in take found {
      files.names.push(name)
      files.origins.push(Origin { operand, is_regular })
    }
  }

  files
}

data Found { name: Text, is_regular: Bool }

fn features_in(file: cli.File) -> (List<Found>, Size?) {
  is_regular = (file_details.metadata(file.path(), follow: false)?.kind == :file) catch _ { false }
  if is_regular or io.stat(file.path())?.kind != :folder {
    return ([Found { name: file.text(), is_regular }], none)
  }

  prefix = "{file.text().trim_end_chars("/")}/"
  (list_quickly(file.path(), prefix) else walk(file.path(), prefix), prefix.size)
}

fn is_feature_name(name: [u8]) -> Bool {
  name.last_items(".feature".size).equals_no_case_ascii(".feature")
}

fn walk(top: Path, prefix: Str) -> List<Found> {
  io
    .walk(top, _ => true)
    .filter(entry => is_feature_name(entry.name) and entry.stat.kind is not :folder)
    .map(entry => Found { name: prefix + entry.name, is_regular: entry.stat.kind is :file })
}

// Gives `walk`'s answer without looking up each file. It's none if a folder can't be listed, or
// doesn't say what its entries are.
fn list_quickly(top: Path, prefix: Str) -> List<Found>? {
  var found = List<Found>(), folders: List<Text> = [prefix]
  while folders.pop() is some(above) {
    path = if above == prefix { top } else { try top.inside(above[prefix.size..above.size - 1]) }
    folder = io.Folder.open_to_read(path) catch _ { return none }
    var is_start = true
    loop {
      :ok(entries) = FileInfo.read_names(folder.handle, is_start) else return none
      if entries.is_empty() { break }

      // A folder may let its names be read, and not its files be looked up.
      if is_start {
        _ = folder.stat(entries[0].text()) catch _ { return none }
      }

      is_start = false
      for entry in entries {
        match entry.kind {
          :unknown => return none
          :folder => folders.push("{above}{entry.text()}/")
          else => if is_feature_name(entry.name) {
            found.push(Found { name: above + entry.text(), is_regular: entry.kind is :file })
          }
        }
      }
    }
  }

  found.sort_by(file => file.name[..])
  found
}

const files_per_look = 256

// A file that's reached twice counts only once, or its rows would each yield two scenarios.
pub fn Files.without_repeats(take self) -> Files {
  resolves = @may_share_real_path()
  batches = cores.map(@batches(files_per_look), batch => @look_at(batch, resolves))
  var files = Files { operands: @operands, prefix_sizes: @prefix_sizes }
  var seen = repeats.Seen(@names.size)
  files.names.reserve(@names.size)
  files.origins.reserve(@names.size)
  for looks in take batches {
    for (index, look) in take looks {
      files.add(replace(edit @names[index], ""), @origins[index], look, edit seen)
    }
  }

  files
}

// Finding real paths is slow, and two can only be equal by a link, or if their last names are.
fn Files.may_share_real_path(self) -> Bool {
  var last_names = Set<Text>()
  last_names.reserve(@names.size)
  @origins.any(origin => not origin.is_regular)
    or @names.any(name => not last_names.add(name.cut_last('/').1 else name))
}

fn Files.add(edit self, take name: Text, origin: Origin, take look: Look, edit seen: repeats.Seen) {
  stat = look.stat
  first = seen.add(
    look,
    @names.size,
    earlier => repeats.are_one_file(@path(earlier), @path_of(name, origin)),
  )
  if first == @names.size {
    @names.push(name)
    @origins.push(Origin { ..origin, had_text: stat is some(found) and found.size > 0 })
  } else if stat?.kind is some(:file) | none {  // A pipe can't be read twice.
    @other_names.get_or_insert(first, []).push((name, origin))
  }
}

// Asking an open folder takes one system call, where asking by a path takes several.
fn Files.look_at(self, batch: Span, resolves: Bool) -> List<(Int, Look)> {
  var parent: Parent? = none
  List.filled_by(batch.size(), offset => {
    index = batch.start + offset
    look = @look_in_folder(index, resolves, edit parent) catch _ { none }
    (index, look else Look.at(@path(index), resolves))
  })
}

// `name` is the part of its files' names before the last slash.
data Parent { name: Text, real_path: Text, folder: io.Folder }

// `parent` stays open for the next file.
fn Files.look_in_folder(self, index: Int, resolves: Bool, edit parent: Parent?) -> Look? {
  origin = @origins[index]
  below = try @prefix_sizes[origin.operand]
  if not origin.is_regular { return none }

  (above, some(name)) = @names[index].cut_last('/') else return none
  if parent?.name != above {
    path = if above.size < below {
      @operands[origin.operand].path()
    } else {
      @path_of(above, origin)
    }

    parent = Parent {
      name: above,
      real_path: io.real_path(path),
      folder: io.Folder.open_to_read(path),
    }
  }

  open = try parent
  real_path: Text? = if resolves { "{open.real_path}/{name}" } else { none }
  Look { real_path, stat: open.folder.stat(name) }
}

// It's reused from file to file, to keep its memory.
pub type Reader {
  pub readonly document: Document = Document(),
  pub readonly feature: Feature = Feature(),
}

pub fn Reader.new() -> Reader { Reader {} }

// Unless the file is unusable, this reader then has its document and its feature.
pub fn Reader.read(edit self, catalog: Catalog, files: Files, index: Int) -> Unusable? {
  claim if result is none { @feature.is_parsed_from(@document.bytes) }
  claim if result is none {
    @feature.has_row_in_each_outline()
      and not stray_steps.has_stray_step(catalog, @document.bytes, @feature)
  }

  {
    @document.load(files.read(index))
    @feature.parse(@document)
    stray_steps.refuse_stray_steps(catalog, @document.bytes, @feature)
  } catch e {
    return match e {
      Unusable(unusable) => unusable
      io.Error(reason) => unreadable(reason)
      Mistake(mistake) => malformed(files.names[index], mistake)
    }
  }

  none
}

// A save may have emptied the file to write it again, or have parted it from its other names.
fn Files.read(self, index: Int) -> List<u8> {
  bytes = io.read(@path(index))
  if bytes.is_empty() and @origins[index].had_text {
    fail Unusable { message: "{@names[index]}: it was emptied during the run" }
  }

  for (name, origin) in @other_names.get(index) else [] {
    is_same = (io.read(@path_of(name, origin)) == bytes) catch _ { false }
    if not is_same {
      fail Unusable { message: "{@names[index]}: it's no longer the same as {name}" }
    }
  }

  bytes
}
