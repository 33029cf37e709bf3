// Files that are saved while a command runs.
import file_details
import sim
import server/scenarios { CommandResult, main_host, run_command, write_file }
import ./helpers { with_tool }

fn feature_with(step: Str) -> Text { "Funcionalidade:\nCenário:\nE {step}\n" }

// An editor may put a new file in the old one's place, or empty the old one before it writes.
type Change = replace(step: Text) | empty | link_to_b | hard_link_to_b

fn change_file(name: Str, change: Change) {
  path: Path = "s/{name}.feature"
  main_host().edit_disk(disk => with Fs, Disk, FileInfo, FileControl = edit disk {
    {
      match change {
        :replace(step) => {
          Fs.write_file("s/new", feature_with(step))
          expect Fs.rename(:path("s/new"), :path(path)) is :done
        }
        :empty => expect Disk.open(:path(path), :write, :default) is :ok(file)
          and Disk.resize(file, 0) is :done
        :link_to_b => file_details.make_symlink("b.feature", path)
        :hard_link_to_b => file_details.make_hard_link("s/b.feature", path)
      }
    } catch _ {
      panic("the test has made this folder")
    }
  })
}

const max_file_operations = 70

// The changes are made just before one of the command's file operations.
fn run_while_changing(command: Str, operation: Int, changes: [(Str, Change)]) -> CommandResult {
  (done, paused) = sim.pause_at_file_operation(
    operation,
    1m,
    () => run_command(command),
    _ => {
      for (name, change) in changes { change_file(name, change) }
    },
  )

  expect operation < max_file_operations or paused is none
  done
}

test "saving identical copies at any point of a run changes no answer" with scenarios {
  with_tool(() => {
    for name in ["a", "b", "c"] { write_file("s/{name}.feature", feature_with("voo")) }
    change_file("d", :link_to_b)

    command = "{each("check", "expand")} frases {each("s", "s/c.feature s ./s/")}"
    undisturbed = run_command(command)
    saved = each(["a", "c"], ["b", "c"], ["c", "a"])
    changes = saved.map(name => (name, Change.replace("voo")))
    expect run_while_changing(command, each(1..=max_file_operations), changes) == undisturbed
  })
}

test "whenever a file is saved, each is read in its old or new text, or named" with scenarios {
  with_tool(() => {
    write_file("s/b.feature", feature_with("velho_b"))
    write_file("s/c.feature", feature_with("velho_c"))
    link = each(Change.link_to_b, Change.hard_link_to_b)
    change_file("a", link)

    (command, saved) = ("{each("check", "expand")} frases s", each("a", "b", "c"))
    done = run_while_changing(command, each(1..=max_file_operations), [(saved, :replace("novo"))])
    for (name, old_step) in [("a", "velho_b"), ("b", "velho_b"), ("c", "velho_c")] {
      is_new = name == saved or (name, link, saved) is ("a", :link_to_b, "b")
      expect done.stdout.contains(old_step)
        or (is_new and done.stdout.contains("novo"))
        or (done.exit_code == 2 and done.stderr.contains("s/{name}.feature"))
    }
  })
}

// Until it's looked up, nothing tells it from a file that has always been empty.
test "a file that's emptied after it's looked up, and before it's read, is refused" with scenarios {
  with_tool(() => {
    command = "{each("check", "expand")} frases s"
    var outcomes = List<(Bool, Bool, Text)>()
    for operation in 1..=max_file_operations {
      write_file("s/a.feature", feature_with("voo"))
      done = run_while_changing(command, operation, [("a", :empty)])
      outcomes.push((done.stdout.contains("voo"), done.exit_code == 2, done.stderr))
    }

    outcomes.dedup()
    complaint = "stepmatch: s/a.feature: it was emptied during the run\n"
    expect outcomes == [(false, false, ""), (false, true, complaint), (true, false, "")]
  })
}
