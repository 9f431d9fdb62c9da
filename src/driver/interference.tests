// Helpers that play another program, which uses the files of a running driver.
import file_details
import io
import sim
import tasks
import server/scenarios { CommandResult, HostProcess, main_host, read_file }
import ../main { finish }

// What another program may do to labels.log.
pub type Restore = move_over(Text) | copy_over(Text) | add(Text)

pub fn Restore.perform(self) {
  _ = tasks.sleep(10ms)  // The disk's clock has to tick, or an overwrite may be missed.
  main_host().run_function(() => match self {
    :move_over(log) => {
      io.save("db/backup", log)
      io.rename("db/backup", "db/labels.log")
    }
    :copy_over(log) => {
      file = io.open_to_write("db/labels.log")
      file.resize(0)
      file.add(log)
    }
    :add(line) => io.open_to_write("db/labels.log").add(line)
  })
}

// What a backup tool may do to labels.log, without changing what it holds.
pub type Visit = read_log | hard_link | chmod(Int)

pub fn Visit.perform(self) {
  main_host().run_function(() => match self {
    :read_log => _ = io.read("db/labels.log")
    :hard_link => {
      io.remove("db/backup")
      file_details.make_hard_link("db/labels.log", "db/backup")
    }
    :chmod(mode) => file_details.chmod("db/labels.log", mode)
  })
}

// Which file the log is, and what it holds.
pub fn log_on_disk() -> (Int?, Text?) {
  (main_host().run_function(() => io.stat("db/labels.log"))?.inode, read_file("db/labels.log"))
}

// A driver that's about to make a file operation, and whether compact has replaced its log yet.
pub data Pause { stdout: Text, has_new_log: Bool }

// Runs a driver on the input once for each of its file operations. Each run is paused just before
// that operation for `interfere`, whose result goes to `check` when the driver has exited. Returns
// the result of one last run, which nothing interferes with.
pub fn at_each_file_operation<T: Owned>(
  start: fn() -> HostProcess,
  input: Str,
  interfere: concurrent fn(Pause) -> T,
  check: fn(CommandResult, T),
) -> CommandResult {
  var operation = 1
  loop {
    driver = start()
    (first_log, _) = log_on_disk()
    (result, outcome) = sim.pause_at_file_operation(
      operation,
      1m,
      () => finish(driver, input),
      _ => interfere(Pause { stdout: driver.stdout(), has_new_log: log_on_disk().0 != first_log }),
    )
    seen = outcome else {
      expect operation > 1  // Or else nothing was checked.
      return result
    }

    check(result, seen)
    operation += 1
  }
}
