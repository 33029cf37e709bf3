// The feature files of a run. Reading one notices a save that would otherwise lose it.
import io
import ./complaints { Unusable }
import ./file_names { FileNames }
import ./repeats { File }

// A file that's reached twice is here only once, or its rows would each yield two scenarios.
pub type Files { found: FileNames, list: List<File> }

pub fn Files.new(take found: FileNames) -> Files {
  list = repeats.distinct_files(found)
  Files { found, list }
}

pub fn Files.count(self) -> Size { @list.size }

pub fn Files.name(self, index: Int) -> Str { @found.list[@list[index].name].text }

pub fn Files.names(self) -> List<Str> { List.filled_by(@count(), index => @name(index)) }

// A save may have emptied the file to write it again, or have parted it from its other names.
pub fn Files.read(self, index: Int) -> List<u8> {
  file = @list[index]
  bytes = io.read(@found.path(file.name))
  if bytes.is_empty() and file.had_text {
    fail Unusable { message: "{@name(index)}: it was emptied during the run" }
  }

  for other in file.other_names {
    is_same = (io.read(@found.path(other)) == bytes) catch _ { false }
    if not is_same {
      other_name = @found.list[other].text
      fail Unusable { message: "{@name(index)}: it's no longer the same as {other_name}" }
    }
  }

  bytes
}
