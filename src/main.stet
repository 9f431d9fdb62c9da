// The driver. It takes a data folder, and answers each line of standard input.
import io
import ./protocol
import ./store { Damaged, Store }

// The data folder is only reached by these calls, each of which claims what it does there.
claim never uses files except [
  files.read,
  Store.open,
  Store.put,
  Store.del,
  Store.rename,
  Store.retag,
  Store.compact,
]

// A standard stream failed, and not the storage.
type StreamError { cause: io.Error }

fn serve(folder: Path) {
  var store = Store.open(folder), input = io.stdin()
  while (protocol.read_line(edit input) catch cause { fail StreamError { cause } }) is some(line) {
    if line.is_empty() { continue }
    protocol.answer(edit store, line, bytes => Stdout.write(bytes))

    // Each answer goes out before the next operation, so a kill leaves at most one change in doubt.
    if Stdout.flush() is :failed(reason) {
      fail StreamError { cause: io.Error { path: "standard output", reason } }
    }
  }
}

fn main() -> u8 {
  [folder] = Env.args() else return io.report(2, "usage: labels FOLDER")
  serve("{folder}") catch e {
    return match e {
      Damaged(damage) => io.report(3, "{damage}")
      io.Error(cause) => io.report(1, "storage: {cause}")
      StreamError(stream) => io.report(1, "{stream.cause}")
    }
  }

  0
}
