// Prints whole lines. A signal that ended the program in the middle of a write would leave half a
// row, which may look like a purchase. So signals are held off while anything is being written.
import io
import sockets
import system { Stdout }

// After a signal, a pipe's reader has this long to take the rest of a write.
const reader_ms = 300

// The signal ends the program after this long, whatever it's doing.
const grace = 800ms

// A signal cancels `f`, so that it begins no further write. This then fails, and the program ends
// by that signal once main returns. Only main's own task may call it.
pub fn hold_signals<R, E>(f: fn() -> R fails E) -> R {
  (result, received) = sockets.until_signal([:int, :term, :hup], grace, f)
  if received is some(signal) {
    Signals.exit_with_signal(signal)
    fail interrupted()
  }

  result
}

// It's only for use inside `hold_signals`, where any core may call it.
pub fn print_held(lines: [u8]) fails io.Error {
  claim if succeeds { io.printed() == lines }

  match Stdout.write_unbuffered(lines, reader_ms) {
    :done => {}
    :failed(reason) => fail io.Error { path: "standard output", reason }
    else => fail interrupted()
  }
}

pub fn print(lines: [u8]) fails io.Error {
  claim if succeeds { io.printed() == lines }

  if not lines.is_empty() { hold_signals(() => print_held(lines)) }
}

pub fn interrupted() -> io.Error { io.Error { path: "standard output", reason: :canceled } }
