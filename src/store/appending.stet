// Adding a change's record to the log (R3).
part of store

const sector_bytes = 512  // The least that a disk writes at once.

fn Store.append(edit self, record: Record) {
  proved require record.is_valid()
  claim never uses files except [files.read, io.Appender.add, io.Appender.sync, io.Appender.cut_to]
  claim before io.Appender.add(log, bytes) {
    old @log is some(earlier)
      and (log.added + bytes).is_prefix_of(earlier.appender.added + records.line_of(record) + "\n")
  }

  // The harm to rule out: a power cut keeps an LF, and loses a sector of the line before it.
  claim before io.Appender.add(log, bytes) {
    if bytes.has('\n') { (log.size + bytes.size - 1) / 512 == log.synced_size / 512 }
  }

  // The harm to rule out: a record goes into a log that has been overwritten since the last one.
  claim before io.Appender.add(_, _) {
    old @log is some(earlier) and any io.File.stat(file) returned seen {
      identical(file, earlier.appender.file) and seen.modified == earlier.modified
    }
  }

  // The harm to rule out: a change is saved in a folder that the next start won't open.
  claim before io.Appender.add(_, _) { saw_no_other_folder(old @path, old @folder) }

  // No sync comes before the first write. Unlike `has_saved`, which only sees how a successful
  // change ends, this gives the order, and covers one that fails.
  claim before io.Appender.sync(_) { io.Appender.add returned _ }

  // Only what a failed sync was to save is ever cut off.
  claim before io.Appender.cut_to(log, size) {
    io.Appender.sync failed _ and size == log.synced_size
  }

  claim if fails {
    old @log is none
      or check_no_other_folder failed _
      or LockedLog.check_same_time failed _
      or io.File.stat failed _
      or io.Appender.add failed _
      or io.Appender.sync failed _
  }

  var log = @log.take() else fail @closed()
  line = records.encode(record)
  check_no_other_folder(@path, @folder)
  log.check_same_time()
  if (log.appender.size + line.size - 1) / sector_bytes == log.appender.synced_size / sector_bytes {
    log.add_and_sync(line)
  } else {
    // A disk saves sectors in any order. Until it has its LF, a line with a hole is a torn write.
    log.add_and_sync(line[..line.size - 1])
    log.add_and_sync("\n")
  }

  @log = log
}

fn LockedLog.add_and_sync(edit self, bytes: [u8]) {
  @appender.add(bytes)

  // The time is noted before the sync, which is slow. Otherwise a backup that's copied over the log
  // during the sync would pass for this write, and a change that it lacks would be answered.
  @modified = @appender.file.stat().modified
  @appender.sync() catch cause {
    // The bytes would read back in the next run without being on the disk. A failed sync tries to
    // cut them off, but doesn't say if that failed too.
    @appender.cut_to(@appender.synced_size)
    fail cause
  }

  @check_same_time()
}
