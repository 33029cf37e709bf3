// The fake disk enforces its owner's permissions, whoever runs these tests.
import file_details
import system { FakeDisk }

fn disk_with_tree() -> FakeDisk {
  var disk = FakeDisk.new()
  for name in [
    "z.feature", "a/b/c.feature", "a.feature", "a-b/é.feature", "d.feature/e", "a/x.md",
  ] {
    disk.files["t/{name}"] = []
  }

  disk
}

with Fs, Disk, FileInfo, FileControl = disk_with_tree()

test "both ways of listing find the same files, in the same order" {
  io.make_folders("t/vazia")
  file_details.make_symlink("z.feature", "t/atalho.feature")
  file_details.make_symlink("a", "t/pasta")

  walked = walk("t", "t/")
  expect list_quickly("t", "t/") == walked
  expect walked == [
    Found { name: "t/a-b/é.feature", is_regular: true },
    Found { name: "t/a.feature", is_regular: true },
    Found { name: "t/a/b/c.feature", is_regular: true },
    Found { name: "t/atalho.feature", is_regular: false },
    Found { name: "t/z.feature", is_regular: true },
  ]
}

test "whatever a folder's permissions are, a listing is whole or it's refused" {
  whole = walk("t", "t/")
  folders: [Path] = ["t", "t/a", "t/a/b"]
  owner = each(0..8)
  file_details.chmod(folders[each(0..3)], owner << 6)

  if (owner & 0b101) == 0b101 {
    expect list_quickly("t", "t/") == whole and walk("t", "t/") == whole
  } else {
    expect list_quickly("t", "t/") is none
    expect walk("t", "t/") fails io.Error { reason: :denied, .. }
  }
}

test "the quick listing gives up if names can't be read, or come without their kinds" {
  untyped = unix.Entry { name: "a".bytes, kind: :unknown }
  FileInfo.read_names.answer_next(each(:failed(:denied), :ok([untyped])))
  expect list_quickly("t", "t/") is none
}

test "both listings take the ending in any case, and no other ending" {
  capitals = each(0..128)
  var ending = ""
  for at, letter in "feature".bytes {
    ending.push_char(Char(if ((capitals >> at) & 1) == 1 { letter.upper_ascii() } else { letter }))
  }

  wanted = [".{ending}", "B.{ending}", "a.{ending}", "d.{ending}/é.{ending}"]
  others = ["é{ending}", ending, "a.{ending}s", "a.{ending}.bak", "a.{ending[..6]}"]
  for name in wanted[..] + others { Fs.files["u/{name}"] = [] }

  found = wanted.map(name => Found { name: "u/{name}", is_regular: true })
  expect walk("u", "u/") == found and list_quickly("u", "u/") == found
}
