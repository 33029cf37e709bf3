// How every command writes to standard output.
import io

// Fails if any output has been lost.
pub fn print(bytes: [u8]) { io.with_stdout(add => add(bytes)) }
