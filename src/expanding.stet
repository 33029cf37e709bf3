// Runs `expand` on all cores. Each lists a run of files into its own buffer, and writes that when
// the files before them are done. So the output is still in the core's cache, and memory is bounded
// however many lines a file yields.
import cores
import io
import tasks
import ./complaints { Unusable }
import ./feature_files { Files }
import ./inputs { Reader }
import ./listing
import ./output { print }
import ./shortcuts { Matcher, Shortcuts }
import ./source { Span }

const buffer_size = 1 << 20
const wanted_size = buffer_size * 3 / 4

// `printed` and `dealt` count files.
type Progress {
  advanced: tasks.Notify,
  dealt: Size = 0,
  printed: Size = 0,
  are_all_usable: Bool = true,
}

fn Progress.deal(edit self, count: Size, total: Size) -> Span {
  run = Span { start: @dealt, end: min(@dealt + count, total) }
  @dealt = run.end
  run
}

fn Progress.is_turn_of(self, run: Span) -> Bool { @printed == run.start }

fn Progress.note_unusable(edit self) { @are_all_usable = false }

fn Progress.finish(edit self, run: Span) {
  @printed = run.end
  @advanced.wake_all()
}

fn Progress.succeeded(self) -> Bool { @are_all_usable }

locked port Turns = Progress { deal, is_turn_of, note_unusable, finish, succeeded }

// Writes one core's output. Each of its `complaints` has a position among the unwritten lines.
type Printer { advanced: tasks.Notify, complaints: List<(Size, Unusable)> = [] }

// Waking a core takes nearly as long as a write, so it looks this many times before it sleeps.
const polls = 20_000

fn Printer.wait_for_turn(self, run: Span) {
  for _ in 0..polls {
    if Turns.is_turn_of(run) { return }
  }

  // The wait only ends early if another core has failed.
  if not @advanced.wait_until(() => Turns.is_turn_of(run)) {
    fail io.Error { path: "standard output", reason: :canceled }
  }
}

fn Printer.flush(edit self, run: Span, edit out: List<u8>) {
  @wait_for_turn(run)
  var from: Size = 0
  for (at, unusable) in @complaints {
    print(out[from..at])
    unusable.complain()
    Turns.note_unusable()
    from = at
  }

  print(out[from..])
  @complaints.clear()
  out.clear()
}

fn list_runs(shortcuts: Shortcuts, files: Files, advanced: tasks.Notify) {
  var reader = Reader()
  var matcher = Matcher(shortcuts)
  var printer = Printer { advanced }
  var out = List<u8>()
  var run_size: Size = 1
  out.reserve_exact(buffer_size + buffer_size / 16)
  loop {
    run = Turns.deal(run_size, files.count())
    if run.is_empty() { return }

    var spilled = 0
    for index in run.start..run.end {
      if reader.read(shortcuts.catalog, files, index) is some(unusable) {
        printer.complaints.push((out.size, unusable))
        continue
      }

      listing.add_lines(
        edit matcher,
        files.name(index),
        reader.document.bytes,
        reader.feature,
        edit out,
        (edit lines) => {
          if lines.size >= buffer_size {
            spilled += lines.size
            printer.flush(run, edit lines)
          }
        },
      )
    }

    // The next files are probably about as long as these.
    run_size = (run_size * wanted_size).ceil_div(spilled + out.size + 1).clamp(1, 2 * run_size)
    printer.flush(run, edit out)
    Turns.finish(run)
  }
}

// Prints every file's scenarios, in order. Returns false if a file couldn't be used.
pub fn print_scenarios(shortcuts: Shortcuts, files: Files) -> Bool {
  advanced = tasks.Notify.new()
  with Turns = Progress { advanced } {
    cores.each(min(cores.count(), files.count()), _ => list_runs(shortcuts, files, advanced))
    Turns.succeeded()
  }
}
