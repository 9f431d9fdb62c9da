// Helpers that run the real main on a simulated machine. The tests are in driver/, by subject.
import system { FakeDisk, FakeStdin, FakeStdout }
import tasks
import server/scenarios { CommandResult, HostProcess, becomes_true, run_command, start_command }

// The log that `start_with_asset` leaves, another one, and what `list` answers for that other.
pub const own_log = "40cb0720 put|a|1|x|2|y|3|z\n"
pub const backup = "4aed0762 put|k1|1|h1|2|m|3|l\n4b280767 put|k2|4|h2|2|m|3|l\n"
pub const backup_list = "1|1|h1\n2|2|m\n3|2|l\n4|1|h2\nend\n"

pub fn with_driver(files: [(Str, [u8])] = [], scene: fn()) {
  scenarios.run(main, autostart: false, files: files, scene)
}

// Runs the driver on the folder db, and returns what it printed.
pub fn answers(input: [u8]) -> Text {
  result = run_command("db", input: input)
  expect result.exit_code == 0 and result.stderr == ""
  result.stdout
}

// Runs the driver with 1 MB of memory, and returns what it printed.
pub fn answers_in_little_memory(input: [u8]) -> Text {
  with Fs, Disk, FileInfo, FileControl = FakeDisk.new(),
      Stdin = FakeStdin.new(input),
      Stdout = FakeStdout.new() {
    tasks.isolated(limits: tasks.Limits { memory: 1 << 20 }, () => serve("db"))
    Stdout.out.utf8_lossy()
  }
}

// Starts the driver with no log, and leaves it running once it has written `own_log`.
pub fn start_with_asset() -> HostProcess {
  scenarios.remove_file("db/labels.log")
  driver = start_command("db")
  exchange(driver, "put|a|x|y|z\n", "ok 1 2 3\n")
  driver
}

// Sends a running driver some lines, and waits for their answers.
pub fn exchange(driver: HostProcess, input: Str, output: Str) {
  expected = driver.stdout() + output
  driver.type_text(input)
  expect becomes_true(1s, () => driver.stdout() == expected)
}

// Sends a running driver the rest of its input, and returns what it did from then on.
pub fn finish(driver: HostProcess, input: Str) -> CommandResult {
  earlier = driver.stdout().size
  driver.type_text(input)
  driver.close_input()
  exit_code = driver.wait_for_exit(1m) else panic("the driver didn't exit")
  CommandResult { exit_code, stdout: driver.stdout()[earlier..], stderr: driver.stderr() }
}
