import system { FakeDisk }

with Fs, Disk, FileInfo, FileControl = FakeDisk.new()

const first_line = "404506fc put|a|7|h|7|h|7|h\n"

fn labels(host: Str, model: Str, location: Str) -> Labels { Labels { host, model, location } }

fn log_text() -> Text { io.read_text("db/labels.log") }

fn write_log(text: Str) { Fs.write_file("db/labels.log", text) }

test "each change adds one record, and a refusal adds none" {
  write_log(first_line)
  var store = Store.open("db")
  expect store.put("b", labels("n", "h", "r")) == Ids { host: 1, model: 7, location: 2 }
  expect store.put("c", labels("", "h", "r")) fails :malformed
  expect store.del("c") fails :missing
  store.del("a")
  expect log_text() == "{first_line}40410702 put|b|1|n|7|h|2|r\n062a0213 del|a\n"
}

test "what was answered survives a power cut" {
  var store = Store.open("new/db")
  _ = store.put("a", labels("x", "x", "y"))
  _ = store.put("b", labels("z", "z", "y"))
  store.del("a")
  Disk.restart(each(0..10))
  _ = take store

  reopened = Store.open("new/db")
  expect reopened.get("b") == labels("z", "z", "y")
  expect reopened.list()
    == [Symbol { id: 2, count: 1, label: "y" }, Symbol { id: 3, count: 2, label: "z" }]
}

test "a torn write is cut off, however whole or long it is" {
  torn = each("0", "062a0213 del|a", "x".repeat(200_000))
  write_log("{first_line}{torn}")
  store = Store.open("db")
  expect store.get("a") == labels("h", "h", "h")
  expect log_text() == first_line
}

test "the first damaged line is reported, and nothing is cut" {
  damaged = each("", "062a0213 del|b", "062b0214 del|b", "x".repeat(200_000))
  text = "{first_line}{damaged}\nalso damaged\ntorn"
  write_log(text)
  expect Store.open("db") fails Damaged { line_number: 2 }
  expect log_text() == text
}

test "after a failed write, the store answers nothing until it's opened again" {
  write_log(first_line)
  var store = Store.open("db")
  Fs.failing_syncs = 1
  expect store.put("a", labels("x", "y", "z")) fails io.Error { .. }
  expect store.get("a") fails io.Error { reason: :closed, .. }
  expect store.find("x") fails io.Error { reason: :closed, .. }
  expect store.list() fails io.Error { reason: :closed, .. }
  expect store.del("a") fails io.Error { reason: :closed, .. }
  expect store.put("", labels("x", "y", "z")) fails io.Error { reason: :closed, .. }

  _ = take store
  reopened = Store.open("db")
  expect reopened.get("a") == labels("h", "h", "h")
}

test "compact leaves one record for each asset, in bytewise tag order" {
  write_log(first_line)
  Fs.write_file("db/labels.tmp", "junk\n".repeat(100))
  var store = Store.open("db")
  for tag in ["é", "ab", "gone", "B", "ab"] { _ = store.put(tag, labels(tag, "h", "h")) }
  store.del("gone")
  store.compact()
  expect log_text().lines() == [
    "3d3b06b4 put|B|4|B|7|h|7|h",
    "404506fc put|a|7|h|7|h|7|h",
    "4e9607b4 put|ab|2|ab|7|h|7|h",
    "5e7d0905 put|é|1|é|7|h|7|h",
  ]
  expect io.list_names("db") == ["labels.log"]
}

test "a change after compact goes to the new log" {
  write_log(first_line.repeat(3))
  var store = Store.open("db")
  store.compact()
  store.del("a")
  expect log_text() == "{first_line}062a0213 del|a\n"
  store.compact()
  expect log_text() == ""
}

test "a compact that fills the disk leaves the log as it was" {
  write_log(first_line.repeat(3))
  var store = Store.open("db")
  Fs.free_bytes = 0
  expect store.compact() fails io.Error { reason: :full, .. }
  expect store.compact() fails io.Error { reason: :closed, .. }
  expect log_text() == first_line.repeat(3) and io.list_names("db") == ["labels.log"]
}
