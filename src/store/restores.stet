// Noticing that something else has restored the log or the folder (R8 and R13).
part of store

// Fails if the path now leads to another folder, which is where the next start would look.
fn check_not_swapped(path: Path, folder: io.Folder) {
  // A loop of links is `invalid`, and leads nowhere.
  found = (io.stat(path) catch io.Error { reason: :invalid, .. } { none }) else return
  own = folder.stat() else fail io.error(path, :missing)
  if found.kind is :folder and not found.is_same_file(own) { fail io.error(path, :changed) }
}

// True if the path has been looked up, and didn't lead to any folder but this one.
spec fn was_not_swapped(path: Path, folder: io.Folder) -> Bool {
  io.stat called and every io.stat(name) returned found {
    name == path
      and if found is some(seen) and seen.kind is :folder {
        any io.Folder.stat(opened, below) returned some(own) {
          identical(opened, folder)
            and below == ""
            and (seen.device, seen.inode) == (own.device, own.inode)
        }
      }
  }
}

// The appender itself notices a log that's been replaced or removed, or has another length.
fn LockedLog.check_not_overwritten(self) {
  if @appender.file.stat().modified != @modified { fail @appender.file.error(:changed) }
}

// Fails if something else has replaced the log or written to it. It may have been removed.
fn check_unchanged(folder: io.Folder, log: LockedLog) {
  own = log.appender.file.stat()
  found = folder.stat(log_name) else return
  if not found.is_same_file(own)
      or found.size != log.appender.size
      or found.modified != log.modified {
    fail folder.error(log_name, :changed)
  }
}

// True if the latest look in the folder was at labels.log, and found this log or nothing.
spec fn was_unchanged(log: LockedLog) -> Bool {
  last io.Folder.stat(_, name) returned found
    and name == "labels.log"
    and if found is some(seen) { describes(seen, log) }
}

// True if what was seen is this log's open file, with the length and time that the store knows.
spec fn describes(seen: io.Stat, log: LockedLog) -> Bool {
  seen.size == log.appender.size
    and seen.modified == log.modified
    and any io.File.stat(file) returned opened {
      identical(file, log.appender.file)
        and (seen.device, seen.inode) == (opened.device, opened.inode)
    }
}
