// Says why a file can't be used.
import io
import system
import ./source { Mistake }

// A file that can't be read or understood. The message names it.
pub data Unusable { message: Text }

pub fn Unusable.complain(self) { Log.line("stepmatch: {system.unquoted_line(@message)}") }

pub fn unreadable(e: io.Error) -> Unusable { Unusable { message: e.unquoted() } }

pub fn malformed(name: Str, mistake: Mistake) -> Unusable {
  Unusable { message: "{name}:{mistake.line}: {mistake.message}" }
}
