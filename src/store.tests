import file_details
import system { FakeDisk }
import tasks

with Fs, Disk, FileInfo, FileControl = FakeDisk.new()

const put_a_line = "404506fc put|a|7|h|7|h|7|h\n"
const put_b_line = "40410702 put|b|1|n|7|h|2|r\n"
const del_a_line = "062a0213 del|a\n"

fn labels(host: Str, model: Str, location: Str) -> Labels { Labels { host, model, location } }

fn log_text() -> Text { io.read_text("db/labels.log") }

fn write_log(text: Str) { Fs.write_file("db/labels.log", text) }

// Writes a log of exactly this size, in which every field is "h".
fn write_log_of_size(size: Int) {
  tag = "t".repeat(1 + size % put_a_line.size)
  filler = records.encode(:put(tag, labels("h", "h", "h"), Ids { host: 7, model: 7, location: 7 }))
  Fs.write_file("db/labels.log", concat([put_a_line.repeat(size / put_a_line.size - 1), filler]))
}

type Write = put | del | rename | retag | compact

fn Write.perform(self, edit store: Store) {
  match self {
    :put => _ = store.put("b", labels("n", "h", "r"))
    :del => store.del("a")
    :rename => _ = store.rename(Selector { label: "h" }, "x")
    :retag => store.retag("a", "b")
    :compact => store.compact()
  }
}

// What a name may come to lead to, once the store's folder has been moved away.
type Successor =
  | nothing
  | file
  | own_folder
  | other_folder
  | link_to_nothing
  | link_to_itself
  | link_to_own_folder
  | link_to_other_folder

// Reopens the store after a failure. What it shows then, and a change after that, have to outlast a
// power cut. Returns the count of the label "h" that it showed.
fn check_goes_on(compacts_first: Bool) -> Int {
  Fs.failing_changes = []
  Fs.lose_added_bytes()  // Or else the next append would happen to save them, in the same block.
  var store = Store.open("db")
  if compacts_first { store.compact() }
  count = store.find("h").count
  _ = store.put("later", labels("h", "x", "y"))
  Disk.restart(each(0..3))
  _ = take store

  reopened = Store.open("db")
  expect reopened.get("a") == labels("h", "h", "h")
  expect reopened.get("later") == labels("h", "x", "y")
  expect reopened.find("h").count == count + 1
  count
}

// Cuts the power at each step of the change, or after it, and loses some of what wasn't synced.
// Returns the reopened store, and whether the change was answered.
fn cut_power_during(
  take store: Store,
  change: fn(edit Store) fails Refusal | io.Error,
) -> (Store, Bool) {
  Fs.power_loss_after = each(0..=4)
  is_answered = {
    change(edit store)
    true
  } catch io.Error(_) {
    false
  }

  Disk.restart(each(0..40))
  _ = take store
  (Store.open("db"), is_answered)
}

test "each change adds one record, and a refusal adds none" {
  write_log(put_a_line)
  var store = Store.open("db")
  expect store.put("b", labels("n", "h", "r")) == Ids { host: 1, model: 7, location: 2 }
  expect store.put("c", labels("", "h", "r")) fails :malformed
  expect store.del("c") fails :missing
  store.del("a")
  expect log_text() == "{put_a_line}{put_b_line}{del_a_line}"
}

test "a rename adds one record for all of its assets, which compact turns into puts" {
  write_log(put_a_line)
  var store = Store.open("db")
  _ = store.put("b", labels("n", "h", "r"))
  before = log_text()
  expect store.rename(Selector { label: "h", field: :model }, "m")
    == Renamed { old_id: 7, new_id: 3, count: 2 }
  expect log_text() == "{before}55e30835 rename|7|h|3|m|model\n"
  expect store.assets(Selector { label: "h" })
    == [Asset { tag: "a", labels: labels("h", "m", "h") }]
  store.compact()
  expect log_text() == "404206fd put|a|7|h|3|m|7|h\n403e0703 put|b|1|n|3|m|2|r\n"
}

test "a retag adds one record, which compact turns into a put" {
  write_log(put_a_line)
  var store = Store.open("db")
  store.retag("a", "b")
  expect log_text() == "{put_a_line}131503cf retag|a|b\n"
  store.compact()
  expect log_text() == "405206fd put|b|7|h|7|h|7|h\n"
}

test "what was answered survives a power cut" {
  var store = Store.open("new/db")
  _ = store.put("a", labels("x", "x", "y"))
  _ = store.put("b", labels("z", "z", "y"))
  store.del("a")
  Disk.restart(each(0..10))
  _ = take store

  reopened = Store.open("new/db")
  expect reopened.get("b") == labels("z", "z", "y")
  expect reopened.list()
    == [Symbol { id: 2, count: 1, label: "y" }, Symbol { id: 3, count: 2, label: "z" }]
}

test "a torn write is cut off, however whole it is" {
  torn = each("0", del_a_line.trim_end(), "x".repeat(1067))
  write_log("{put_a_line}{torn}")
  store = Store.open("db")
  expect store.get("a") == labels("h", "h", "h")
  expect log_text() == put_a_line
}

// The log is read in pieces, so the end starts at several places in one.
test "up to 1,067 bytes after the last LF are cut off, and more are a damaged line" {
  (count, size) = (each(0, 1, 112, 113, 151, 2387, 2388, 2427), each(1066, 1067, 1068, 200_000))
  lines = put_a_line.repeat(count)
  write_log(lines + "x".repeat(size))
  if size <= 1067 {
    _ = Store.open("db")
    expect log_text() == lines
  } else {
    expect Store.open("db") fails Damaged { line_number: count + 1 }
    expect log_text() == lines + "x".repeat(size)
  }
}

test "the first damaged line is reported, and nothing is cut" {
  damaged = each("", "062a0213 del|b", "062b0214 del|b", "x".repeat(200_000))
  text = "{put_a_line}{damaged}\nalso damaged\ntorn"
  write_log(text)
  expect Store.open("db") fails Damaged { line_number: 2 }
  expect log_text() == text
}

test "after a failed write, the store answers nothing until it's opened again" {
  write_log(put_a_line)
  var store = Store.open("db")
  Fs.failing_syncs = 1
  expect store.put("a", labels("x", "y", "z")) fails io.Error { .. }
  expect store.get("a") fails io.Error { reason: :closed, .. }
  expect store.find("x") fails io.Error { reason: :closed, .. }
  expect store.list() fails io.Error { reason: :closed, .. }
  expect store.assets() fails io.Error { reason: :closed, .. }
  expect store.rename(Selector { label: "h" }, "h") fails io.Error { reason: :closed, .. }
  expect store.retag("a", "a") fails io.Error { reason: :closed, .. }
  expect store.del("a") fails io.Error { reason: :closed, .. }
  expect store.put("", labels("x", "y", "z")) fails io.Error { reason: :closed, .. }

  _ = take store
  reopened = Store.open("db")
  expect reopened.get("a") == labels("h", "h", "h")
}

test "compact leaves one record for each asset, in bytewise tag order" {
  write_log(put_a_line)
  Fs.write_file("db/labels.tmp", "junk\n".repeat(100))
  var store = Store.open("db")
  for tag in ["é", "ab", "gone", "B", "ab"] { _ = store.put(tag, labels(tag, "h", "h")) }
  store.del("gone")
  store.compact()
  expect log_text().lines() == [
    "3d3b06b4 put|B|4|B|7|h|7|h",
    "404506fc put|a|7|h|7|h|7|h",
    "4e9607b4 put|ab|2|ab|7|h|7|h",
    "5e7d0905 put|é|1|é|7|h|7|h",
  ]
  expect io.list_names("db") == ["labels.log"]
}

test "a change after compact goes to the new log" {
  write_log(put_a_line.repeat(3))
  var store = Store.open("db")
  store.compact()
  store.del("a")
  expect log_text() == "{put_a_line}{del_a_line}"
  store.compact()
  expect log_text() == ""
}

test "a compact that fills the disk leaves the log as it was" {
  write_log(put_a_line.repeat(3))
  var store = Store.open("db")
  Fs.free_bytes = 0
  expect store.compact() fails io.Error { reason: :full, .. }
  expect store.compact() fails io.Error { reason: :closed, .. }
  expect log_text() == put_a_line.repeat(3) and io.list_names("db") == ["labels.log"]
}

// Each number is how many changes of the disk work before the next error.
test "of any three disk errors in a put, only the sync and both cuts call for compact" {
  write_log(put_a_line)
  var store = Store.open("db")
  errors: List<Int> = [each(0..=1), each(0..6), each(0..6)]
  Fs.failing_changes = errors
  expect store.put("b", labels("h", "h", "h")) fails io.Error { .. }
  _ = take store

  has_unsaved_record = errors == [1, 0, 0]
  expect Fs.has_lost_writes() == has_unsaved_record
  expect check_goes_on(compacts_first: has_unsaved_record) is 3 | 6
}

// This record crosses into the second sector, so it has two writes and two syncs.
test "of any three disk errors in a split put, only the LF's sync and both cuts call for compact" {
  write_log(put_a_line.repeat(18))
  var store = Store.open("db")
  errors: List<Int> = [each(0..=3), each(0..6), each(0..6)]
  Fs.failing_changes = errors
  expect store.put("b", labels("h", "h", "h")) fails io.Error { .. }
  expect check_goes_on(compacts_first: errors == [3, 0, 0]) is 3 | 6
}

test "no three disk errors in a compact lose anything" {
  write_log(put_a_line.repeat(3))
  var store = Store.open("db")
  errors: List<Int> = [each(0..=12), each(0..4), each(0..4)]
  Fs.failing_changes = errors
  store.compact() catch _ {}
  if errors[0] == 12 { expect Fs.failing_changes.size == 3 }  // So no change was left out.
  _ = take store

  expect check_goes_on(compacts_first: false) == 3
}

// This record spans several 512-byte sectors, which a disk may save in any order.
test "a power cut in a long put leaves it there wholly or not at all" {
  write_log(put_a_line)
  long = "x".repeat(255)
  var store = Store.open("db")
  Fs.power_loss_after = 1
  expect store.put(long, labels(long, long, long)) fails io.Error { .. }
  Disk.restart(each(0..40))
  _ = take store

  is_complete = (try log_text().strip_prefix(put_a_line)).ends_with("\n")
  reopened = Store.open("db")
  expect reopened.get("a") == labels("h", "h", "h")
  expect reopened.list().map(symbol => symbol.count) == if is_complete { [3, 3] } else { [3] }
}

// The record starts at every place from which it reaches the end of the first sector.
test "wherever a record lies in the log, a power cut leaves it there wholly or not at all" {
  set_time_limit(120s)
  start = each(480..=512)
  write_log_of_size(start)
  before = log_text()
  expect before.size == start

  (write, line) = each((Write.put, put_b_line), (Write.del, del_a_line))
  (_, is_answered) = cut_power_during(Store.open("db"), (edit store) => write.perform(edit store))
  expect log_text() == before + line or (log_text() == before and not is_answered)
}

// This record spans two sectors.
test "a power cut in a rename leaves it there for all of its assets or for none" {
  write_log(put_a_line)
  (long, other) = ("x".repeat(255), "y".repeat(255))
  var store = Store.open("db")
  for tag in ["a", "b", "c"] { _ = store.put(tag, labels("h", long, "h")) }
  (reopened, is_answered) = cut_power_during(store, (edit running) => {
    _ = running.rename(Selector { label: long }, other)
  })

  count = reopened.assets().count(asset => asset.labels == labels("h", other, "h"))
  expect count == 3 or (not is_answered and reopened.find(long).count == 3)
}

// With the long tag, the record spans two sectors.
test "a power cut in a retag leaves the asset with just one of its two tags" {
  write_log_of_size(400)
  var store = Store.open("db")
  symbols = store.list().map(symbol => (symbol.id, symbol.count))
  new_tag = "n".repeat(each(1, 255))
  (reopened, is_answered) = cut_power_during(store, (edit running) => running.retag("a", new_tag))

  is_retagged = is_answered or reopened.assets().any(asset => asset.tag == new_tag)
  expect reopened.get(if is_retagged { new_tag[..] } else { "a" }) == labels("h", "h", "h")
  expect reopened.get(if is_retagged { "a" } else { new_tag[..] }) fails :missing
  expect reopened.list().map(symbol => (symbol.id, symbol.count)) == symbols
}

test "every spelling of a folder opens the same store" {
  write_log(put_a_line)
  spellings: List<Path> = ["db/", "./db", "db/.", "db/../db"]
  var store = Store.open(spellings[each(0..spellings.size)])
  store.del("a")
  store.compact()
  expect log_text() == ""
}

test "a store keeps to its own folder when that's moved, until another takes its name" {
  var store = Store.open("db")
  _ = store.put("b", labels("x", "y", "z"))
  io.rename("db", "moved")
  store.compact()
  store.del("b")
  expect not io.exists("db")

  write_log(put_a_line)
  expect store.compact() fails io.Error { reason: :changed, .. }
  expect store.list() fails io.Error { reason: :closed, .. }
  expect log_text() == put_a_line
  expect io.read_text("moved/labels.log").lines().size == 2
}

// The name that changes is that of the folder, of the one above it, or of a link to either. The
// other folder's log is a copy, or even the same file.
test "a store writes unless its name leads to another folder, and only ever to its own" {
  (below, is_link, shares_log) = (each("", "/db"), each(false, true), each(false, true))
  (successor, write) = (each(Successor.all), each(Write.all))
  (path, own_log, other_log): (Path, Path, Path) = if below == "" {
    ("name", "own/labels.log", "other/labels.log")
  } else {
    ("name/db", "own/db/labels.log", "other/db/labels.log")
  }

  before = put_a_line.repeat(2)
  for folder in ["own", "other"] { Fs.write_file("{folder}{below}/labels.log", before) }
  if shares_log {
    io.remove(other_log)
    file_details.make_hard_link(own_log, other_log)
  }

  if is_link { file_details.make_symlink("own", "name") } else { io.rename("own", "name") }
  var store = Store.open(path)
  if is_link { io.remove("name") } else { io.rename("name", "own") }
  match successor {
    :nothing => {}
    :file => io.save("name", "")
    :own_folder => io.rename("own", "name")
    :other_folder => io.rename("other", "name")
    :link_to_nothing => file_details.make_symlink("absent", "name")
    :link_to_itself => file_details.make_symlink("name", "name")
    :link_to_own_folder => file_details.make_symlink("own", "name")
    :link_to_other_folder => file_details.make_symlink("other", "name")
  }

  is_swapped = successor is :other_folder | :link_to_other_folder
  expect store.get("a") == labels("h", "h", "h")
  if is_swapped {
    expect write.perform(edit store) fails io.Error { reason: :changed, .. }
  } else {
    write.perform(edit store)
  }

  if successor is :own_folder { io.rename("name", "own") }
  if successor is :other_folder { io.rename("name", "other") }
  expect (io.read_text(own_log) == before) == is_swapped
  if is_swapped or not shares_log { expect io.read_text(other_log) == before }
}

test "a store that can't tell where its name leads doesn't write" {
  Fs.write_file("top/db/labels.log", put_a_line.repeat(2))
  var store = Store.open("top/db")
  file_details.chmod("top", 0)
  expect each(Write.all).perform(edit store) fails io.Error { reason: :denied, .. }
  expect Fs.files["top/db/labels.log"] == put_a_line.repeat(2).bytes
}

// Time passes, so each write gives the log another modification time. The long put crosses a
// sector.
test "a store that nothing else touches never fails, whatever it writes" (writes: List<Write>) {
  write_log(put_a_line + each("", "torn"))
  _ = tasks.sleep(1s)
  var store = Store.open("db")
  long = "x".repeat(255)
  for write in writes {
    _ = tasks.sleep(1s)
    write.perform(edit store) catch Refusal(_) {}
    _ = tasks.sleep(1s)
    _ = store.put("a", labels("h", long, long))
  }

  expect store.get("a").host == "h"
}

// Compact removes labels.tmp first, which would be the only copy.
test "a log that's a link to labels.tmp isn't lost by a compact that fails" {
  Fs.write_file("db/labels.tmp", put_a_line)
  file_details.make_symlink("labels.tmp", "db/labels.log")
  {
    var store = Store.open("db")
    Fs.failing_changes = [each(0..6)]
    store.compact()
  } catch _ {}

  expect log_text() == put_a_line
}

test "a compact that finds the log added to closes the store" {
  write_log(put_a_line)
  var store = Store.open("db")
  io.open_to_write("db/labels.log").add(put_b_line)
  expect store.compact() fails io.Error { reason: :changed, .. }
  expect store.get("a") fails io.Error { reason: :closed, .. }
  store = Store.open("db")
  expect store.get("b") == labels("n", "h", "r")
}

test "compact doesn't remove a labels.tmp that the log has been replaced by a link to" {
  var store = Store.open("db")
  Fs.write_file("db/labels.tmp", put_a_line)
  io.remove("db/labels.log")
  file_details.make_symlink("labels.tmp", "db/labels.log")
  expect store.compact() fails io.Error { .. }
  expect log_text() == put_a_line
}

test "a log that its owner may no longer write or read is compacted, and keeps its permissions" {
  write_log(put_a_line.repeat(3))
  var store = Store.open("db")
  mode = each(0o444, 0o240, 0)
  file_details.chmod("db/labels.log", mode)
  store.compact()
  store.del("a")
  expect file_details.metadata("db/labels.log", follow: false)?.mode == mode
  expect Fs.files["db/labels.log"] == "{put_a_line}{del_a_line}".bytes
}

test "a removed log is written anew with its mode, owner and group, which outlast a power cut" {
  write_log(put_a_line)
  var store = Store.open("db")
  mode = each(0o600, 0o664, 0o440, 0)
  file_details.chown("db/labels.log", 7, 8)
  file_details.chmod("db/labels.log", mode)
  io.remove("db/labels.log")
  store.compact()
  Disk.restart(each(0..10))
  found = file_details.metadata("db/labels.log", follow: false)
  expect (found?.mode, found?.user, found?.group) == (mode, 7, 8)
}

// The log's group is one that this user isn't in, so the new log gets the user's own.
test "a log whose group can't be kept gives nobody more than it did" {
  write_log(put_a_line)
  file_details.chown("db", 7, 8)
  file_details.chown("db/labels.log", 7, 8)
  (Fs.user, Fs.group) = (7, 9)
  var store = Store.open("db")
  (mode, is_removed, expected) = each(
    (0o664, false, 0o644),
    (0o640, false, 0o600),
    (0o604, false, 0o600),
    (0o644, true, 0o644),
    (0o440, true, 0o400),
  )
  file_details.chmod("db/labels.log", mode)
  if is_removed { io.remove("db/labels.log") }
  store.compact()
  expect file_details.metadata("db/labels.log", follow: false)?.mode == expected
}

test "compact works on a disk that chooses each file's mode or owner" {
  (Fs.fixed_mode, Fs.mapped_user) = (each(none, some(0o755)), each(none, some(65534)))
  var store = Store.open("/tmp/db")
  _ = store.put("a", labels("x", "y", "z"))
  if each(false, true) { io.remove("/tmp/db/labels.log") }
  store.compact()
  expect io.read_text("/tmp/db/labels.log") == "40cb0720 put|a|1|x|2|y|3|z\n"
}

test "a store that has failed can be replaced by a new one" {
  write_log(put_a_line)
  var store = Store.open("db")
  Fs.failing_syncs = 1
  expect store.del("a") fails io.Error { .. }
  store = Store.open("db")  // The old store isn't dropped until this has returned.
  expect store.get("a") == labels("h", "h", "h")
}

test "a store keeps others out of its folder exactly as long as it answers" {
  write_log(put_a_line)
  var store = Store.open("db")
  Fs.failing_changes = [each(0..=12), each(0..2)]
  is_refused = each(false, true)
  {
    if is_refused { store.del("absent") } else { each(Write.all).perform(edit store) }
  } catch _ {}

  is_open = {
    _ = store.list()
    true
  } catch _ {
    false
  }

  is_locked = {
    _ = io.lock("db/", wait: 0s)
    false
  } catch io.Error { reason: :busy, .. } {
    true
  }

  expect is_locked == is_open
}

// A run was killed between its write and its sync, and the disk fails as the next one opens.
test "compact saves a killed run's record, if the next open fails to sync it" {
  write_log(put_a_line)
  io.sync_all(["db/labels.log", "db", "."])
  io.open_to_write("db/labels.log").add(put_b_line)
  Fs.failing_changes = [1]
  expect Store.open("db") fails io.Error { .. }
  Fs.lose_added_bytes()
  expect Fs.has_lost_writes()
  expect check_goes_on(compacts_first: true) == 4
}
