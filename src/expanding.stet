// Runs `expand` on all cores. Each lists a run of files into its own buffer, and writes that when
// the files before them are done. So the output is still in the core's cache, and memory is bounded
// however many lines a file yields.
import cores
import io
import tasks
import ./inputs { Files, Identity, Reader, Reading, Seen }
import ./listing
import ./shortcuts { Matcher, Shortcuts }
import ./source { Span }

const buffer_size = 1 << 20
const wanted_size = buffer_size * 3 / 4

// `printed` and `dealt` count files.
type Progress {
  advanced: tasks.Notify,
  dealt: Size = 0,
  printed: Size = 0,
  seen: Seen,
  are_all_usable: Bool = true,
}

fn Progress.deal(edit self, count: Size, total: Size) -> Span {
  run = Span { start: @dealt, end: min(@dealt + count, total) }
  @dealt = run.end
  run
}

fn Progress.is_turn_of(self, run: Span) -> Bool { @printed == run.start }

fn Progress.is_new(edit self, identity: Identity?, is_usable: Bool) -> Bool {
  is_new = @seen.is_new(identity)
  if is_new and not is_usable { @are_all_usable = false }
  is_new
}

fn Progress.finish(edit self, run: Span) {
  @printed = run.end
  @advanced.wake_all()
}

fn Progress.succeeded(self) -> Bool { @are_all_usable }

locked port Turns = Progress { deal, is_turn_of, is_new, finish, succeeded }

// One core's unwritten output. `starts` says where each file's lines begin. Those before the first
// are the rest of a file that's partly written, or a repeat if `is_wanted` is false.
type Printer { advanced: tasks.Notify, starts: List<(Size, Reading)> = [], is_wanted: Bool = true }

// Waking a core takes nearly as long as a write, so it looks this many times before it sleeps.
const polls = 20_000

fn Printer.wait_for_turn(self, run: Span) {
  for _ in 0..polls {
    if Turns.is_turn_of(run) { return }
  }

  // The wait only ends early if another core has failed.
  if not @advanced.wait_until(() => Turns.is_turn_of(run)) {
    fail io.Error { path: "standard output", reason: :canceled }
  }
}

fn Printer.flush(edit self, run: Span, edit out: List<u8>) {
  @wait_for_turn(run)
  var from: Size = 0
  for (start, reading) in @starts {
    is_new = Turns.is_new(reading.identity, reading.unusable is none)
    if is_new and @is_wanted and reading.unusable is none { continue }

    if @is_wanted { print(out[from..start]) }
    if is_new and reading.unusable is some(unusable) { unusable.complain() }
    (from, @is_wanted) = (start, is_new)
  }

  if @is_wanted { print(out[from..]) }
  @starts.clear()
  out.clear()
}

fn print(bytes: [u8]) { io.with_stdout(add => add(bytes)) }

fn list_runs(shortcuts: Shortcuts, files: Files, advanced: tasks.Notify) {
  var reader = Reader()
  var matcher = Matcher(shortcuts)
  var printer = Printer { advanced }
  var out = List<u8>()
  var run_size: Size = 1
  out.reserve_exact(buffer_size + buffer_size / 16)
  loop {
    run = Turns.deal(run_size, files.names.size)
    if run.is_empty() { return }

    var spilled = 0
    for index in run.start..run.end {
      reading = reader.read(shortcuts.catalog, files, index)
      printer.starts.push((out.size, reading))
      if reading.unusable is not none { continue }

      listing.add_lines(
        edit matcher,
        files.names[index],
        reader.document.bytes,
        reader.feature,
        edit out,
        (edit lines) => {
          if lines.size >= buffer_size {
            spilled += lines.size
            printer.flush(run, edit lines)
          }
        },
      )
    }

    // The next files are probably about as long as these.
    run_size = (run_size * wanted_size).ceil_div(spilled + out.size + 1).clamp(1, 2 * run_size)
    printer.flush(run, edit out)
    Turns.finish(run)
  }
}

// Prints every file's scenarios, in order. Returns false if a file couldn't be used.
pub fn print_scenarios(shortcuts: Shortcuts, files: Files) -> Bool {
  advanced = tasks.Notify.new()
  with Turns = Progress { advanced, seen: Seen(files.names.size) } {
    cores.each(min(cores.count(), files.names.size), _ => list_runs(shortcuts, files, advanced))
    Turns.succeeded()
  }
}
