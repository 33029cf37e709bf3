// Lists the feature files that the command line names. Several of the names may lead to one file.
import cli
import file_details
import io
import unix { FileInfo }
import ./complaints { Unusable, unreadable }
import ./source { Span }

// For a folder, `below` is where the path below it begins in the names of its files.
data Operand { file: cli.File, below: Size? }

// `operand` is a position on the command line.
pub data FileName { text: Text, operand: Size, is_regular: Bool }

pub type FileNames { operands: List<Operand> = [], pub readonly list: List<FileName> = [] }

pub fn FileNames.path(self, index: Int) -> Path {
  @path_of(@list[index].text, @list[index].operand)
}

// `name` is that of one of the operand's files, or of a folder that one of them is in.
pub fn FileNames.path_of(self, name: Str, operand: Size) -> Path {
  named = @operands[operand].file.path()
  below = @operands[operand].below else return named
  if name.size < below { return named }

  named.inside(name[below..]) else panic("the name came from a listing")
}

pub fn FileNames.is_folder(self, operand: Size) -> Bool { @operands[operand].below is not none }

// Divides files into runs of at most `most`, and shorter ones if there are few to go around.
pub fn batches(count: Size, most: Size) -> List<Span> {
  size = min(count.ceil_div(64), most)
  List.filled_by(count.ceil_div(size), batch => {
    Span { start: batch * size, end: min((batch + 1) * size, count) }
  })
}

// Lists the named files, and the .feature files below the named folders.
pub fn find(operands: [cli.File]) -> FileNames {
  var names = FileNames {}
  names.operands.reserve(operands.size)
  for operand, file in operands {
    (found, below) = features_in(file) catch e { fail unreadable(e) }
    if found.is_empty() {
      fail Unusable { message: "{file.text()}: it has no .feature files" }
    }

    names.operands.push(Operand { file, below })
    names.list.reserve(found.size)
    for Found { name, is_regular } in take found {
      names.list.push(FileName { text: name, operand, is_regular })
    }
  }

  names
}

data Found { name: Text, is_regular: Bool }

fn features_in(file: cli.File) -> (List<Found>, Size?) {
  is_regular = (file_details.metadata(file.path(), follow: false)?.kind == :file) catch _ { false }
  if is_regular or io.stat(file.path())?.kind != :folder {
    return ([Found { name: file.text(), is_regular }], none)
  }

  prefix = "{file.text().trim_end_chars("/")}/"
  (list_quickly(file.path(), prefix) else walk(file.path(), prefix), prefix.size)
}

fn is_feature_name(name: [u8]) -> Bool {
  name.last_items(".feature".size).equals_no_case_ascii(".feature")
}

fn walk(top: Path, prefix: Str) -> List<Found> {
  io
    .walk(top, _ => true)
    .filter(entry => is_feature_name(entry.name) and entry.stat.kind is not :folder)
    .map(entry => Found { name: prefix + entry.name, is_regular: entry.stat.kind is :file })
}

// Gives `walk`'s answer without looking up each file. It's none if a folder can't be listed, or
// doesn't say what its entries are.
fn list_quickly(top: Path, prefix: Str) -> List<Found>? {
  var found = List<Found>(), folders: List<Text> = [prefix]
  while folders.pop() is some(above) {
    path = if above == prefix { top } else { try top.inside(above[prefix.size..above.size - 1]) }
    folder = io.Folder.open_to_read(path) catch _ { return none }
    var is_start = true
    loop {
      :ok(entries) = FileInfo.read_names(folder.handle, is_start) else return none
      if entries.is_empty() { break }

      // A folder may let its names be read, and not its files be looked up.
      if is_start {
        _ = folder.stat(entries[0].text()) catch _ { return none }
      }

      is_start = false
      for entry in entries {
        match entry.kind {
          :unknown => return none
          :folder => folders.push("{above}{entry.text()}/")
          else => if is_feature_name(entry.name) {
            found.push(Found { name: above + entry.text(), is_regular: entry.kind is :file })
          }
        }
      }
    }
  }

  found.sort_by(file => file.name[..])
  found
}
