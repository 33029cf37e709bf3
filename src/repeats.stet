// Tells whether two names lead to one file, even while files are being saved. A save may give a
// file a new inode, and its old one may then go to any other file.
import file_details
import io

// Where a name led at one moment. If that can't be found out, reading the file will say why.
pub data Look { real_path: Text?, stat: io.Stat? }

// It only has a real path if `resolves` is true.
pub fn Look.at(path: Path, resolves: Bool) -> Look {
  real_path: Text? = if resolves {
    io.real_path(path) catch _ { none }
  } else {
    none
  }

  Look { real_path, stat: io.stat(path) catch _ { none } }
}

pub fn are_one_file(first: Path, second: Path) -> Bool {
  {
    // While a file is open, no other can be given its inode.
    held = file_details.open_regular_file(first) catch _ { return io.is_same_file(first, second) }
    io.stat(second) is some(other) and held.stat().is_same_file(other)
  } catch _ {
    false
  }
}

// The number of each file so far, by its real path, and by its device and inode.
pub type Seen { by_path: Map<Text, Size> = Map(), by_inode: Map<(Int, Int), Size> = Map() }

pub fn Seen.new(expected: Size) -> Seen {
  var seen = Seen {}
  seen.by_path.reserve(expected)
  seen.by_inode.reserve(expected)
  seen
}

// Returns the file's number, which is `next` if it's new. An inode only suggests an earlier file,
// and `is_same_as` decides.
pub fn Seen.add(edit self, take look: Look, next: Size, is_same_as: fn(Size) -> Bool) -> Size {
  if look.real_path is some(path) and @by_path.get(path) is some(earlier) { return earlier }

  var number = next
  if look.stat is some(stat) {
    edit owner = @by_inode.get_or_insert((stat.device, stat.inode), next)
    if owner != next and not is_same_as(owner) { owner = next }
    number = owner
  }

  if take look.real_path is some(path) { @by_path[path] = number }
  number
}
