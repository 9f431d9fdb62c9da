// Giving compact's new log the old one's permissions, even ones that shut its owner out (R7).
part of store

// The draft has the log's permissions, which may not let its owner read it.
fn open_draft(folder: io.Folder) -> io.File {
  folder.open(draft_name) catch io.Error { reason: :denied, .. } {
    file_details.set_metadata(folder, draft_name, mode: 0o600)
    folder.open(draft_name)
  }
}

// They're taken from the open log, which still has them if it's been removed.
fn pass_on_permissions(log: io.File, draft: io.File) {
  if file_details.copy_permissions(log, draft) { return }

  // This user can't give the draft the log's group. So its own group and everyone else get only
  // what both have on the log, and no more than they had on the draft.
  mode = file_details.metadata_of(log).mode
  common = mode & (mode >> 3) & file_details.metadata_of(draft).mode & 0o7
  file_details.set_metadata(draft, mode: (mode & 0o700) | (common << 3) | common)
}

// True if permissions have been copied from this log's open file, as far as this user may.
spec fn has_copied_permissions(log: LockedLog) -> Bool {
  any file_details.copy_permissions<io.File, io.File>(from, _, _) returned _ {
    identical(from, log.appender.file)
  }
}

// The new log has the old one's permissions, which may have been taken away while that was open.
// Its owner gets to read and write it for just as long as it takes to open it.
fn open_despite_permissions(folder: io.Folder, draft: io.Stat) -> io.Appender {
  found = file_details.metadata_in(folder, log_name) else fail folder.error(log_name, :missing)
  if (found.device, found.inode) != (draft.device, draft.inode) {
    fail folder.error(log_name, :changed)
  }

  lent_mode = found.mode | 0o600
  file_details.set_metadata(folder, log_name, mode: lent_mode)
  log = folder.open_appender(log_name)

  // Any other mode is someone's change since, which has to last.
  if file_details.metadata_of(log.file).mode == lent_mode {
    file_details.set_metadata(log.file, mode: found.mode)
  }

  log
}
