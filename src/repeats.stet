// Finds which names lead to one file, even while files are being saved. A save may give a file
// a new inode, and its old one may then go to any other file.
import cores
import file_details
import io
import ./file_names { FileName, FileNames }
import ./source { Span }

// A file as it was when it was looked up. Its names are positions in the list of names, and
// `other_names` has the later ones that it can be read by again.
pub data File { name: Size, other_names: List<Size> = [], had_text: Bool }

const files_per_look = 256

// The files that the names lead to, in the order of their first names.
pub fn distinct_files(names: FileNames) -> List<File> {
  resolves = may_share_real_path(names)
  batches = file_names.batches(names.list.size, files_per_look)
  looked = cores.map(batches, batch => look_at(names, batch, resolves))
  var files = List<File>(), seen = Seen(names.list.size)
  files.reserve(names.list.size)
  for looks in take looked {
    for (name, look) in take looks {
      stat = look.stat
      number = seen.add(look, files.size, earlier => {
        are_one_file(names.path(files[earlier].name), names.path(name))
      })

      if number == files.size {
        files.push(File { name, had_text: stat is some(found) and found.size > 0 })
      } else if stat?.kind is some(:file) | none {  // A pipe can't be read twice.
        files[number].other_names.push(name)
      }
    }
  }

  files
}

// Finding real paths is slow, and two can only be equal by a link, or if their last names are.
fn may_share_real_path(names: FileNames) -> Bool {
  var last_names = Set<Text>()
  last_names.reserve(names.list.size)
  names.list.any(name => not name.is_regular)
    or names.list.any(name => not last_names.add(name.text.cut_last('/').1 else name.text))
}

// Where a name led at one moment. If that can't be found out, reading the file will say why.
data Look { real_path: Text?, stat: io.Stat? }

// It only has a real path if `resolves` is true.
fn Look.at(path: Path, resolves: Bool) -> Look {
  real_path: Text? = if resolves {
    io.real_path(path) catch _ { none }
  } else {
    none
  }

  Look { real_path, stat: io.stat(path) catch _ { none } }
}

// Asking an open folder takes one system call, where asking by a path takes several.
fn look_at(names: FileNames, batch: Span, resolves: Bool) -> List<(Size, Look)> {
  var parent: Parent? = none
  List.filled_by(batch.size(), offset => {
    index: Size = batch.start + offset
    look = look_in_folder(names, names.list[index], resolves, edit parent) catch _ { none }
    (index, look else Look.at(names.path(index), resolves))
  })
}

// `name` is the part of its files' names before the last slash.
data Parent { name: Text, real_path: Text, folder: io.Folder }

// `parent` stays open for the next file.
fn look_in_folder(names: FileNames, name: FileName, resolves: Bool, edit parent: Parent?) -> Look? {
  if not names.is_folder(name.operand) or not name.is_regular { return none }

  (above, some(last_name)) = name.text.cut_last('/') else return none
  if parent?.name != above {
    path = names.path_of(above, name.operand)
    parent = Parent {
      name: above,
      real_path: io.real_path(path),
      folder: io.Folder.open_to_read(path),
    }
  }

  open = try parent
  real_path: Text? = if resolves { "{open.real_path}/{last_name}" } else { none }
  Look { real_path, stat: open.folder.stat(last_name) }
}

fn are_one_file(first: Path, second: Path) -> Bool {
  {
    // While a file is open, no other can be given its inode.
    held = file_details.open_regular_file(first) catch _ { return io.is_same_file(first, second) }
    io.stat(second) is some(other) and held.stat().is_same_file(other)
  } catch _ {
    false
  }
}

// The number of each file so far, by its real path, and by its device and inode.
type Seen { by_path: Map<Text, Size> = Map(), by_inode: Map<(Int, Int), Size> = Map() }

fn Seen.new(expected: Size) -> Seen {
  var seen = Seen {}
  seen.by_path.reserve(expected)
  seen.by_inode.reserve(expected)
  seen
}

// Returns the file's number, which is `next` if it's new. An inode only suggests an earlier file,
// and `is_same_as` decides.
fn Seen.add(edit self, take look: Look, next: Size, is_same_as: fn(Size) -> Bool) -> Size {
  if look.real_path is some(path) and @by_path.get(path) is some(earlier) { return earlier }

  var number = next
  if look.stat is some(stat) {
    edit owner = @by_inode.get_or_insert((stat.device, stat.inode), next)
    if owner != next and not is_same_as(owner) { owner = next }
    number = owner
  }

  if take look.real_path is some(path) { @by_path[path] = number }
  number
}
