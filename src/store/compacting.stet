// Replacing the log with a shorter one, which is first written as a draft, labels.tmp (R7).
part of store

// Replaces the log with one record for each asset. Identifiers stay as they are. It fails with
// `changed` if something else has replaced the log or the folder, or has written to the log, and
// leaves that file alone.
pub fn Store.compact(edit self) {
  spec assets = (old @inventory).assets_by_tag()
  claim identical(@inventory, old @inventory)
  claim never uses files except [
    files.read,
    io.Folder.remove,
    io.Folder.stage_with,
    io.Folder.rename,
    io.Folder.open_appender,
    io.Folder.sync,
    io.File.sync,
    file_details.copy_permissions,
    file_details.set_metadata,
  ]

  // The claims below follow the steps, one for each. First a leftover draft is removed, but only in
  // a folder that the next start will open, and whose log hasn't been restored.
  claim before io.Folder.remove(_, name, _) {
    name == "labels.tmp"
      and saw_no_other_folder(old @path, old @folder)
      and old @log is some(log)
      and saw_same_or_removed(log)
  }

  // One draft is written there, and synced.
  claim before io.Folder.stage_with(_, _, at, _, is_synced, _) {
    at == "labels.tmp"
      and is_synced
      and not io.Folder.stage_with called
      and saw_no_other_folder(old @path, old @folder)
  }

  // Each of its records is the next asset's, as it is now.
  claim before records.encode(record) {
    has_record(old @inventory, record)
      and record.is_valid()
      and record is :put(tag, _, _)
      and assets.get(records.encode.calls.size)?.0 == tag
  }

  // It replaces the log. The harms to rule out: the only copy of the data goes before a whole new
  // one is synced, or a restore or a change of permissions made during the writing is undone.
  claim before io.Folder.rename(_, from, to, _, _) {
    from == "labels.tmp"
      and to == "labels.log"
      and io.Folder.stage_with returned _
      and records.encode.calls.size == assets.size
      and old @log is some(log)
      and after io.Folder.stage_with(_, _, _, _, _, _) returned _ {
        saw_same_or_removed(log) and has_copied_permissions(log)
      }
  }

  // Only then is the new log opened.
  claim before io.Folder.open_appender(_, name) {
    name == "labels.log" and io.Folder.rename returned _
  }

  // The folder is synced, so that the replacement outlasts a power cut.
  claim if succeeds {
    io.Folder.rename returned _
      and after io.Folder.rename(_, _, _, _, _) returned _ { io.Folder.sync(path: "") returned _ }
  }

  // Later changes go to the log that was opened, which is the draft. Or else the store is closed.
  claim if succeeds {
    @log is some(log)
      and (any io.Folder.open_appender(_, _) returned opened { identical(log.appender, opened) })
      and any io.Folder.stat(_, name) returned some(draft) {
        name == "labels.tmp" and describes(draft, log)
      }
  } else {
    @log is none
  }

  // The open log is about to be the wrong file, so a failure from here on closes the store.
  var log = @log.take() else fail @closed()
  check_no_other_folder(@path, @folder)

  // If labels.log were now a link to labels.tmp, removing that would delete the only copy.
  log.check_same_or_removed(@folder)
  @folder.remove(draft_name, durable: false)
  @folder.stage_with(
    log_name,
    at: draft_name,
    mode: 0o600,  // for when the log has been removed, until its permissions are copied
    add => @inventory.each_record(record => add(records.encode(record))),
  )
  draft = @folder.stat(draft_name) else fail @folder.error(draft_name, :missing)

  // Writing takes a while, so the permissions that the draft began with may be out of date.
  draft_file = open_draft(@folder)
  pass_on_permissions(log.appender.file, draft_file)

  // A restore between these two calls is lost. A durable rename would leave more time for one,
  // since it first syncs the draft again.
  log.check_same_or_removed(@folder)
  @folder.rename(draft_name, log_name, durable: false)

  log.appender = @folder.open_appender(log_name) catch io.Error { reason: :denied, .. } {
    open_despite_permissions(@folder, draft)
  }

  log.check_is_draft(@folder, draft)
  log.modified = draft.modified
  draft_file.sync()  // for its permissions
  @folder.sync()
  @log = log
}
