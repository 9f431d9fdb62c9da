// Is this still the store's own log? A restore ignores the lock, so each write asks first (R8 and
// R13). These checks fail with `changed`, and none of them reads the log.
//
// What someone did                    What stops a change      What stops a compact
// put another folder in its place     check_no_other_folder    check_no_other_folder
// put another log in its place        io.Appender.add          check_same_or_removed
// changed the log's length            io.Appender.add          check_same_or_removed
// overwrote it at the same length     check_same_time          check_same_or_removed
// removed it                          io.Appender.add          nothing: it's written anew
//
// After compact has replaced the log, `check_is_draft` asks the same of the new one.
part of store

// Fails if the path now leads to another folder, which is where the next start would look.
fn check_no_other_folder(path: Path, folder: io.Folder) {
  // A loop of links is `invalid`, and leads nowhere.
  found = (io.stat(path) catch io.Error { reason: :invalid, .. } { none }) else return
  own = folder.stat() else fail io.error(path, :missing)
  if found.kind is :folder and not found.is_same_file(own) { fail io.error(path, :changed) }
}

// True if the path has been looked up, and didn't lead to any folder but this one.
spec fn saw_no_other_folder(path: Path, folder: io.Folder) -> Bool {
  io.stat called and every io.stat(name) returned found {
    name == path
      and if found is some(seen) and seen.kind is :folder {
        any io.Folder.stat(opened, below) returned some(own) {
          identical(opened, folder)
            and below == ""
            and (seen.device, seen.inode) == (own.device, own.inode)
        }
      }
  }
}

// Fails if the open log's modification time isn't the one that this store last left. The appender
// only notices that before its first write.
fn LockedLog.check_same_time(self) {
  if @appender.file.stat().modified != @modified { fail @appender.file.error(:changed) }
}

// Fails unless labels.log is absent, or is still the open log, with the same length and time.
fn LockedLog.check_same_or_removed(self, folder: io.Folder) {
  own = @appender.file.stat()
  found = folder.stat(log_name) else return
  if not found.is_same_file(own) or found.size != @appender.size or found.modified != @modified {
    fail folder.error(log_name, :changed)
  }
}

// True if the latest look in the folder was at labels.log, and found this log or nothing.
spec fn saw_same_or_removed(log: LockedLog) -> Bool {
  last io.Folder.stat(_, name) returned found
    and name == "labels.log"
    and if found is some(seen) { describes(seen, log) }
}

// Fails unless the log that compact has just opened is the draft, as it was written. It's opened by
// name, so a restore could otherwise be taken for the store's own log, and later overwritten.
fn LockedLog.check_is_draft(self, folder: io.Folder, draft: io.Stat) {
  if draft != @appender.file.stat() or draft.size != @appender.size {
    fail folder.error(log_name, :changed)
  }
}

// True if what was seen is this log's open file, with the length and time that the store knows.
spec fn describes(seen: io.Stat, log: LockedLog) -> Bool {
  seen.size == log.appender.size
    and seen.modified == log.modified
    and any io.File.stat(file) returned opened {
      identical(file, log.appender.file)
        and (seen.device, seen.inode) == (opened.device, opened.inode)
    }
}
