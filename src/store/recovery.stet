// Opening a store, and recovering its table from the log (R4 to R6).
part of store

// Creates the folder if it's absent, waits until no other store has it open, and recovers.
pub fn Store.open(path: Path) -> Store {
  claim never uses files except [
    files.read,
    io.Folder.open_or_create,
    io.Folder.lock,
    io.Folder.open_appender,
    io.Appender.cut_to,
    io.Appender.sync,
  ]
  claim if fails Damaged(damage) {
    io.Appender.cut_to never called
      and any replay_log(_, _) failed found { found is Damaged(reported) and reported == damage }
  }

  claim before io.Folder.open_or_create(opened) { opened == path }
  claim if succeeds { identical(result.path, path) }
  claim before io.Folder.lock(_, _, is_shared) { not is_shared }
  claim before io.Folder.open_appender(_, _) { io.Folder.lock returned _ }
  claim replay_log.calls.size <= 1
  claim before replay_log(file, table) {
    table.is_empty() and any io.Folder.open_appender(_, name) returned opened {
      name == "labels.log" and file.name == opened.file.name
    }
  }

  claim before io.Appender.cut_to(_, size) { last replay_log returned end and size == end }

  // The harm to rule out: a start erases more than one interrupted write can have left.
  claim before io.Appender.cut_to(log, size) {
    every contents: List<u8> {
      if io.holds(log.file.name, contents) { contents.size - size <= 1067 }
    }
  }

  claim if succeeds {
    result.log is some(log)
      and log.appender.synced_size == log.appender.size
      and io.Appender.sync returned _
      and any replay_log(_, replayed) returned end {
        log.appender.size <= end and identical(result.inventory, replayed)
      }
  }

  folder = io.Folder.open_or_create(path)
  lock = folder.lock()
  var log = folder.open_appender(log_name)
  var inventory = Inventory.new(), modified = log.file.stat().modified
  end = replay_log(log.file, edit inventory)
  if end < log.size {
    log.cut_to(end)  // As the appender's first write, it fails if the log has been overwritten.
    modified = log.file.stat().modified
  }

  // An earlier run may have been killed before its sync, and our answers will rely on what it
  // wrote.
  log.sync()
  Store { path, folder, inventory, log: LockedLog { appender: log, lock, modified } }
}

// Returns the offset at which the last complete line ends.
fn replay_log(file: io.File, edit inventory: Inventory) -> Int {
  claim never uses files except [files.read]

  // R4: the complete lines are replayed in order, each as the record that it spells.
  claim before Inventory.replay(_, record) {
    every contents: List<u8> {
      if io.holds(file.name, contents) {
        is_line(contents, Inventory.replay.calls.size + 1, records.line_of(record))
      }
    }
  }

  // R5: all of them are accepted, and only what follows the last LF is left over, which is short.
  claim every contents: List<u8> {
    if succeeds and io.holds(file.name, contents) {
      lines = contents.parts('\n')
      Inventory.replay.calls.size == lines.size - 1
        and result == contents.size - lines[lines.size - 1].size
        and contents.size - result <= 1067
    }
  }

  claim if succeeds { Inventory.replay never returned false }
  claim before Inventory.replay(_, _) { Inventory.replay never returned false }

  // R5 and R6: a line is only called damaged if it spells no record that could follow, or if it has
  // no LF and is too long for a torn write.
  claim every contents: List<u8> {
    if fails Damaged(damage) and io.holds(file.name, contents) {
      is_damaged(contents, damage.line_number, inventory)
        and Inventory.replay.calls.size
          == damage.line_number - 1 + Int(Inventory.replay returned false)
    }
  }

  // Each record is replayed on the table that the one before it left, and nothing else changes it.
  claim before Inventory.replay(table, _) { is_as_replayed(table, old inventory) }
  claim is_as_replayed(inventory, old inventory)

  var reader = file.reader(), line_number = 1
  loop {
    invariant reader.name == file.name and reader.end == system.no_limit
    invariant Inventory.replay.calls.size == line_number - 1
      and Inventory.replay never returned false
    invariant is_as_replayed(inventory, old inventory)
    invariant every contents: List<u8> {
      if io.holds(file.name, contents) { starts_line(contents, reader.position(), line_number) }
    }

    _ = reader.fill(records.max_line_bytes + 1)
    line_size = reader.buffered().find('\n') else break
    prove every contents: List<u8> {
      if io.holds(file.name, contents) {
        is_line(contents, line_number, reader.buffered()[..line_size])
          and starts_line(contents, reader.position() + line_size + 1, line_number + 1)
      }
    } by {
      next_line(contents, reader.position(), line_number, reader.buffered()[..line_size])
    }

    record = records.decode(reader.buffered()[..line_size]) else fail Damaged { line_number }
    if not inventory.replay(record) { fail Damaged { line_number } }
    reader.skip(line_size + 1)
    line_number += 1
  }

  // What's left is a torn write, unless it's longer than any record.
  if reader.buffered().size > records.max_line_bytes {
    prove every contents: List<u8> {
      if io.holds(file.name, contents) { is_damaged(contents, line_number, inventory) }
    } by {
      long_line(contents, reader.position(), line_number, inventory)
    }

    fail Damaged { line_number }
  }

  reader.position()
}

// True if the table is as the latest replay left it, or before any, as it began.
spec fn is_as_replayed(table: Inventory, start: Inventory) -> Bool {
  if Inventory.replay called {
    last Inventory.replay(left, _) returned _ and identical(table, left)
  } else {
    identical(table, start)
  }
}

// True if the log's complete line with this number, counting from 1, is `line` and an LF.
spec fn is_line(log: [u8], number: Int, line: [u8]) -> Bool {
  1 <= number < log.parts('\n').size and log.parts('\n')[number - 1] == line
}

spec fn is_damaged(log: [u8], number: Int, before: Inventory) -> Bool {
  lines = log.parts('\n')
  if number == lines.size { return lines[number - 1].size > 1067 }
  1 <= number < lines.size and every record: Record {
    not (can_follow(before, record) and is_line(log, number, records.line_of(record)))
  }
}
