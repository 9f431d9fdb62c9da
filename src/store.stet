// The library: an inventory that's kept in a data folder.
part proofs/recovery

import file_details
import io
import system
import ./inventory {
  Asset, Ids, Inventory, Labels, Record, Refusal, Rename, Renamed, Selector, can_follow, has_record,
  is_right_del, is_right_put, is_right_rename, is_right_retag,
}
import ./records
import ./symbols { Symbol }

const log_name = "labels.log"
const draft_name = "labels.tmp"
const sector_bytes = 512  // The least that a disk writes at once.

// The first line of the log that breaks R5 or R6, counting from 1.
pub data Damaged { line_number: Int }

Damaged is Shown {
  fn text(self) -> LogLine { "damaged line {@line_number}" }
}

// A call fails with a `Refusal`, which changes nothing, or with an `io.Error`. After an `io.Error`,
// memory may be ahead of the disk, so the store lets go of its folder, and every call fails with
// `closed`. Open a new one to go on.
pub unique type Store {
  path: Path,
  folder: io.Folder,  // It's held open, since its path may come to name another folder.
  inventory: Inventory,
  log: LockedLog?,  // It's taken out for each write, and put back only if that succeeds.
}

// The lock is on the folder, since compacting replaces the log.
type LockedLog {
  appender: io.Appender,
  lock: io.Lock,
  modified: system.FileTime,  // as this store last left it, so another time means an overwrite
}

// Creates the folder if it's absent, waits until no other store has it open, and recovers.
pub fn Store.open(path: Path) -> Store {
  claim never uses files except [
    files.read,
    io.Folder.open_or_create,
    io.Folder.lock,
    io.Folder.open_appender,
    io.Appender.cut_to,
    io.Appender.sync,
  ]
  claim if fails Damaged(damage) {
    io.Appender.cut_to never called
      and any replay_log(_, _) failed found { found is Damaged(reported) and reported == damage }
  }

  claim before io.Folder.open_or_create(opened) { opened == path }
  claim if succeeds { identical(result.path, path) }
  claim before io.Folder.lock(_, _, is_shared) { not is_shared }
  claim before io.Folder.open_appender(_, _) { io.Folder.lock returned _ }
  claim replay_log.calls.size <= 1
  claim before replay_log(file, table) {
    table.is_empty() and any io.Folder.open_appender(_, name) returned opened {
      name == "labels.log" and file.name == opened.file.name
    }
  }

  claim before io.Appender.cut_to(_, size) { last replay_log returned end and size == end }

  // The harm to rule out: a start erases more than one interrupted write can have left.
  claim before io.Appender.cut_to(log, size) {
    every contents: List<u8> {
      if io.holds(log.file.name, contents) { contents.size - size <= 1067 }
    }
  }

  claim if succeeds {
    result.log is some(log)
      and log.appender.synced_size == log.appender.size
      and io.Appender.sync returned _
      and any replay_log(_, replayed) returned end {
        log.appender.size <= end and identical(result.inventory, replayed)
      }
  }

  folder = io.Folder.open_or_create(path)
  lock = folder.lock()
  var log = folder.open_appender(log_name)
  var inventory = Inventory.new(), modified = log.file.stat().modified
  end = replay_log(log.file, edit inventory)
  if end < log.size {
    log.cut_to(end)  // As the appender's first write, it fails if the log has been overwritten.
    modified = log.file.stat().modified
  }

  // An earlier run may have been killed before its sync, and our answers will rely on what it
  // wrote.
  log.sync()
  Store { path, folder, inventory, log: LockedLog { appender: log, lock, modified } }
}

// Returns the offset at which the last complete line ends.
fn replay_log(file: io.File, edit inventory: Inventory) -> Int {
  claim never uses files except [files.read]

  // R4: the complete lines are replayed in order, each as the record that it spells.
  claim before Inventory.replay(_, record) {
    every contents: List<u8> {
      if io.holds(file.name, contents) {
        is_line(contents, Inventory.replay.calls.size + 1, records.line_of(record))
      }
    }
  }

  // R5: all of them are accepted, and only what follows the last LF is left over, which is short.
  claim every contents: List<u8> {
    if succeeds and io.holds(file.name, contents) {
      lines = contents.parts('\n')
      Inventory.replay.calls.size == lines.size - 1
        and result == contents.size - lines[lines.size - 1].size
        and contents.size - result <= 1067
    }
  }

  claim if succeeds { Inventory.replay never returned false }
  claim before Inventory.replay(_, _) { Inventory.replay never returned false }

  // R5 and R6: a line is only called damaged if it spells no record that could follow, or if it has
  // no LF and is too long for a torn write.
  claim every contents: List<u8> {
    if fails Damaged(damage) and io.holds(file.name, contents) {
      is_damaged(contents, damage.line_number, inventory)
        and Inventory.replay.calls.size
          == damage.line_number - 1 + Int(Inventory.replay returned false)
    }
  }

  // Each record is replayed on the table that the one before it left, and nothing else changes it.
  claim before Inventory.replay(table, _) { is_as_replayed(table, old inventory) }
  claim is_as_replayed(inventory, old inventory)

  var reader = file.reader(), line_number = 1
  loop {
    invariant reader.name == file.name and reader.end == system.no_limit
    invariant Inventory.replay.calls.size == line_number - 1
      and Inventory.replay never returned false
    invariant is_as_replayed(inventory, old inventory)
    invariant every contents: List<u8> {
      if io.holds(file.name, contents) { starts_line(contents, reader.position(), line_number) }
    }

    _ = reader.fill(records.max_line_bytes + 1)
    line_size = reader.buffered().find('\n') else break
    prove every contents: List<u8> {
      if io.holds(file.name, contents) {
        is_line(contents, line_number, reader.buffered()[..line_size])
          and starts_line(contents, reader.position() + line_size + 1, line_number + 1)
      }
    } by {
      next_line(contents, reader.position(), line_number, reader.buffered()[..line_size])
    }

    record = records.decode(reader.buffered()[..line_size]) else fail Damaged { line_number }
    if not inventory.replay(record) { fail Damaged { line_number } }
    reader.skip(line_size + 1)
    line_number += 1
  }

  // What's left is a torn write, unless it's longer than any record.
  if reader.buffered().size > records.max_line_bytes {
    prove every contents: List<u8> {
      if io.holds(file.name, contents) { is_damaged(contents, line_number, inventory) }
    } by {
      long_line(contents, reader.position(), line_number, inventory)
    }

    fail Damaged { line_number }
  }

  reader.position()
}

// True if the table is as the latest replay left it, or before any, as it began.
spec fn is_as_replayed(table: Inventory, start: Inventory) -> Bool {
  if Inventory.replay called {
    last Inventory.replay(left, _) returned _ and identical(table, left)
  } else {
    identical(table, start)
  }
}

// True if the log's complete line with this number, counting from 1, is `line` and an LF.
spec fn is_line(log: [u8], number: Int, line: [u8]) -> Bool {
  1 <= number < log.parts('\n').size and log.parts('\n')[number - 1] == line
}

spec fn is_damaged(log: [u8], number: Int, before: Inventory) -> Bool {
  lines = log.parts('\n')
  if number == lines.size { return lines[number - 1].size > 1067 }
  1 <= number < lines.size and every record: Record {
    not (can_follow(before, record) and is_line(log, number, records.line_of(record)))
  }
}

// Creates or replaces an asset, and returns its identifiers once the change is on the disk.
pub fn Store.put(edit self, tag: [u8], labels: Labels) -> Ids {
  claim if succeeds { io.Appender.sync returned _ }
  claim before io.Appender.sync(_) { io.Appender.add returned _ }
  claim never uses files except [Store.append]
  claim if succeeds {
    is_right_put(old @inventory, @inventory, tag, labels, :stored(result))
      and has_saved(old self, self, :put(tag, labels, result))
  }

  claim if fails Refusal(reason) {
    is_right_put(old @inventory, @inventory, tag, labels, :refused(reason))
      and identical(self, old self)
      and Store.append never called
  }

  claim if fails io.Error { @log is none and (old @log is none or Store.append failed _) }

  @check_open()
  match @inventory.step(:put(tag, labels)) {
    :stored(ids) => {
      @append(:put(tag, labels, ids))
      ids
    }
    :refused(reason) => fail reason
    :deleted | :renamed(_) | :retagged => panic("a put only stores")
  }
}

// Deletes an asset, and returns once the change is on the disk.
pub fn Store.del(edit self, tag: [u8]) {
  claim if succeeds { io.Appender.sync returned _ }
  claim before io.Appender.sync(_) { io.Appender.add returned _ }
  claim never uses files except [Store.append]
  claim if succeeds {
    is_right_del(old @inventory, @inventory, tag, :deleted) and has_saved(old self, self, :del(tag))
  }

  claim if fails Refusal(reason) {
    is_right_del(old @inventory, @inventory, tag, :refused(reason))
      and identical(self, old self)
      and Store.append never called
  }

  claim if fails io.Error { @log is none and (old @log is none or Store.append failed _) }

  @check_open()
  if @inventory.step(:del(tag)) is :refused(reason) { fail reason }
  @append(:del(tag))
}

// Makes the selected fields name another label, and returns once the change is on the disk. If the
// two labels are the same, it writes nothing.
pub fn Store.rename(edit self, selector: Selector, new_label: [u8]) -> Renamed {
  spec asked = Rename { selector, new_label }
  claim if succeeds and new_label != selector.label {
    io.Appender.sync returned _
      and has_saved(old self, self, :rename(asked, result.old_id, result.new_id))
  }

  claim before io.Appender.sync(_) { io.Appender.add returned _ }
  claim never uses files except [Store.append]
  claim if succeeds {
    old @log is not none and is_right_rename(old @inventory, @inventory, asked, :renamed(result))
  }

  claim if fails Refusal(reason) {
    is_right_rename(old @inventory, @inventory, asked, :refused(reason))
  }

  claim if fails Refusal or new_label == selector.label {
    identical(self, old self) and Store.append never called
  }

  claim if fails io.Error { @log is none and (old @log is none or Store.append failed _) }

  @check_open()
  rename = Rename { selector, new_label }
  match @inventory.step(:rename(rename)) {
    :renamed(renamed) => {
      if renamed.count > 0 { @append(:rename(rename, renamed.old_id, renamed.new_id)) }
      renamed
    }
    :refused(reason) => fail reason
    :stored(_) | :deleted | :retagged => panic("a rename only renames")
  }
}

// Gives an asset a tag that no other has, and returns once the change is on the disk. If the two
// tags are the same, it writes nothing.
pub fn Store.retag(edit self, tag: [u8], new_tag: [u8]) {
  claim if succeeds and new_tag != tag {
    io.Appender.sync returned _ and has_saved(old self, self, :retag(tag, new_tag))
  }

  claim before io.Appender.sync(_) { io.Appender.add returned _ }
  claim never uses files except [Store.append]
  claim if succeeds {
    old @log is not none and is_right_retag(old @inventory, @inventory, tag, new_tag, :retagged)
  }

  claim if fails Refusal(reason) {
    is_right_retag(old @inventory, @inventory, tag, new_tag, :refused(reason))
  }

  claim if fails Refusal or new_tag == tag {
    identical(self, old self) and Store.append never called
  }

  claim if fails io.Error { @log is none and (old @log is none or Store.append failed _) }

  @check_open()
  if @inventory.step(:retag(tag, new_tag)) is :refused(reason) { fail reason }
  if new_tag != tag { @append(:retag(tag, new_tag)) }
}

// R3: the log has gained this record's line and nothing else, and all of it is synced.
spec fn has_saved(before: Store, after: Store, record: Record) -> Bool {
  line = records.line_of(record) + "\n"
  before.log is some(LockedLog { appender: earlier, .. })
    and after.log is some(LockedLog { appender: log, .. })
    and log.added == earlier.added + line
    and log.size == earlier.size + line.size
    and log.synced_size == log.size
}

pub fn Store.get(self, tag: [u8]) -> Labels {
  from self
  claim (fails io.Error) == (@log is none)
  claim if succeeds { @inventory.get(tag) returns result }
  claim if fails Refusal(reason) { @inventory.get(tag) fails reason }

  @check_open()
  @inventory.get(tag)
}

pub fn Store.find(self, label: [u8]) -> Symbol {
  from self
  claim (fails io.Error) == (@log is none)
  claim if succeeds { @inventory.find(label) returns result }
  claim if fails Refusal(reason) { @inventory.find(label) fails reason }

  @check_open()
  @inventory.find(label)
}

// Returns every symbol, by ascending identifier.
pub fn Store.list(self) -> List<Symbol> {
  claim if @log is none { fails } else { succeeds and result == @inventory.list() }

  @check_open()
  @inventory.list()
}

// Returns the assets that have a selected field, or with no selector all, in bytewise tag order.
pub fn Store.assets(self, selector: Selector? = none) -> List<Asset> {
  from self
  claim never uses files
  claim (fails io.Error) == (@log is none)
  claim if succeeds { @inventory.list_assets(selector) returns result }
  claim if fails Refusal(reason) { @inventory.list_assets(selector) fails reason }

  @check_open()
  @inventory.list_assets(selector)
}

// Replaces the log with one record for each asset. Identifiers stay as they are. It fails with
// `changed` if something else has replaced the log or the folder, or has written to the log, and
// leaves that file alone.
pub fn Store.compact(edit self) {
  spec assets = (old @inventory).assets_by_tag()
  claim identical(@inventory, old @inventory)

  // Each record that's written is the next asset's, as it is now.
  claim before records.encode(record) {
    has_record(old @inventory, record)
      and record.is_valid()
      and record is :put(tag, _, _)
      and assets.get(records.encode.calls.size)?.0 == tag
  }

  // The harm to rule out: the only copy of the data is touched before a whole new one is synced.
  claim never uses files except [
    files.read,
    io.Folder.remove,
    io.Folder.stage_with,
    io.Folder.rename,
    io.Folder.open_appender,
    io.Folder.sync,
    io.File.sync,
    file_details.copy_permissions,
    file_details.set_metadata,
  ]
  claim before io.Folder.remove(_, name, _) { name == "labels.tmp" }
  claim before io.Folder.stage_with(_, _, at, _, is_synced, _) {
    at == "labels.tmp" and is_synced and not io.Folder.stage_with called
  }

  claim before io.Folder.rename(_, from, to, _, _) {
    from == "labels.tmp"
      and to == "labels.log"
      and io.Folder.stage_with returned _
      and records.encode.calls.size == assets.size
  }

  claim if succeeds {
    io.Folder.rename returned _
      and after io.Folder.rename(_, _, _, _, _) returned _ { io.Folder.sync(path: "") returned _ }
  }

  // The harm to rule out: a log that someone else has put in place or written to is overwritten.
  claim before io.Folder.remove(_, _, _) { old @log is some(log) and was_unchanged(log) }
  claim before io.Folder.rename(_, _, _, _, _) {
    old @log is some(log)
      and after io.Folder.stage_with(_, _, _, _, _, _) returned _ { was_unchanged(log) }
  }

  // Nor is such a log taken for the new one, which the next compact could then overwrite.
  claim if succeeds {
    @log is some(log) and any io.Folder.stat(_, name) returned some(draft) {
      name == "labels.tmp" and describes(draft, log)
    }
  }

  // Nothing is touched in a folder that the next start won't open.
  claim before io.Folder.remove(_, _, _) { was_not_swapped(old @path, old @folder) }
  claim before io.Folder.stage_with(_, _, _, _, _, _) { was_not_swapped(old @path, old @folder) }

  // The harm to rule out: the new log gets permissions that the old one no longer has.
  claim before io.Folder.rename(_, _, _, _, _) {
    old @log is some(log) and after io.Folder.stage_with(_, _, _, _, _, _) returned _ {
      any file_details.copy_permissions<io.File, io.File>(from, _, _) returned _ {
        identical(from, log.appender.file)
      }
    }
  }

  // Later changes go to the new log, or else the store is closed.
  claim before io.Folder.open_appender(_, name) {
    name == "labels.log" and io.Folder.rename returned _
  }

  claim if succeeds {
    @log is some(log)
      and any io.Folder.open_appender(_, _) returned opened { identical(log.appender, opened) }
  } else {
    @log is none
  }

  // The open log is about to be the wrong file, so a failure from here on closes the store.
  var log = @log.take() else fail @closed()
  check_not_swapped(@path, @folder)
  check_unchanged(@folder, log)  // Someone may have put a link to labels.tmp there.
  @folder.remove(draft_name, durable: false)
  @folder.stage_with(
    log_name,
    at: draft_name,
    mode: 0o600,  // for when the log has been removed, until its permissions are copied
    add => @inventory.each_record(record => add(records.encode(record))),
  )
  draft = @folder.stat(draft_name) else fail @folder.error(draft_name, :missing)

  // Writing takes a while, so the permissions that the draft began with may be out of date.
  draft_file = open_draft(@folder)
  pass_on_permissions(log.appender.file, draft_file)

  // A durable rename would first sync the draft again, and a restore could come in that time.
  check_unchanged(@folder, log)
  @folder.rename(draft_name, log_name, durable: false)

  // The log is opened by its name, which another file may have taken since the rename.
  log.appender = @folder.open_appender(log_name) catch io.Error { reason: :denied, .. } {
    open_despite_permissions(@folder, draft)
  }

  if draft != log.appender.file.stat() or draft.size != log.appender.size {
    fail @folder.error(log_name, :changed)
  }

  log.modified = draft.modified
  draft_file.sync()  // for its permissions
  @folder.sync()
  @log = log
}

// Fails if the path now leads to another folder, which is where the next start would look.
fn check_not_swapped(path: Path, folder: io.Folder) {
  // A loop of links is `invalid`, and leads nowhere.
  found = (io.stat(path) catch io.Error { reason: :invalid, .. } { none }) else return
  own = folder.stat() else fail io.error(path, :missing)
  if found.kind is :folder and not found.is_same_file(own) { fail io.error(path, :changed) }
}

// True if the path has been looked up, and didn't lead to any folder but this one.
spec fn was_not_swapped(path: Path, folder: io.Folder) -> Bool {
  io.stat called and every io.stat(name) returned found {
    name == path
      and if found is some(seen) and seen.kind is :folder {
        any io.Folder.stat(opened, below) returned some(own) {
          identical(opened, folder)
            and below == ""
            and (seen.device, seen.inode) == (own.device, own.inode)
        }
      }
  }
}

// Fails if something else has replaced the log or written to it. It may have been removed.
fn check_unchanged(folder: io.Folder, log: LockedLog) {
  own = log.appender.file.stat()
  found = folder.stat(log_name) else return
  if not found.is_same_file(own)
      or found.size != log.appender.size
      or found.modified != log.modified {
    fail folder.error(log_name, :changed)
  }
}

// The draft has the log's permissions, which may not let its owner read it.
fn open_draft(folder: io.Folder) -> io.File {
  folder.open(draft_name) catch io.Error { reason: :denied, .. } {
    file_details.set_metadata(folder, draft_name, mode: 0o600)
    folder.open(draft_name)
  }
}

// They're taken from the open log, which still has them if it's been removed.
fn pass_on_permissions(log: io.File, draft: io.File) {
  if file_details.copy_permissions(log, draft) { return }

  // This user can't give the draft the log's group. So its own group and everyone else get only
  // what both have on the log, and no more than they had on the draft.
  mode = file_details.metadata_of(log).mode
  common = mode & (mode >> 3) & file_details.metadata_of(draft).mode & 0o7
  file_details.set_metadata(draft, mode: (mode & 0o700) | (common << 3) | common)
}

// The new log has the old one's permissions, which may have been taken away while that was open.
// Its owner gets to read and write it for just as long as it takes to open it.
fn open_despite_permissions(folder: io.Folder, draft: io.Stat) -> io.Appender {
  found = file_details.metadata_in(folder, log_name) else fail folder.error(log_name, :missing)
  if (found.device, found.inode) != (draft.device, draft.inode) {
    fail folder.error(log_name, :changed)
  }

  lent_mode = found.mode | 0o600
  file_details.set_metadata(folder, log_name, mode: lent_mode)
  log = folder.open_appender(log_name)

  // Any other mode is someone's change since, which has to last.
  if file_details.metadata_of(log.file).mode == lent_mode {
    file_details.set_metadata(log.file, mode: found.mode)
  }

  log
}

// True if the latest look in the folder was at labels.log, and found this log or nothing.
spec fn was_unchanged(log: LockedLog) -> Bool {
  last io.Folder.stat(_, name) returned found
    and name == "labels.log"
    and if found is some(seen) { describes(seen, log) }
}

// True if what was seen is this log's open file, with the length and time that the store knows.
spec fn describes(seen: io.Stat, log: LockedLog) -> Bool {
  seen.size == log.appender.size
    and seen.modified == log.modified
    and any io.File.stat(file) returned opened {
      identical(file, log.appender.file)
        and (seen.device, seen.inode) == (opened.device, opened.inode)
    }
}

fn Store.append(edit self, record: Record) {
  proved require record.is_valid()
  claim never uses files except [files.read, io.Appender.add, io.Appender.sync, io.Appender.cut_to]
  claim before io.Appender.add(log, bytes) {
    old @log is some(earlier)
      and (log.added + bytes).is_prefix_of(earlier.appender.added + records.line_of(record) + "\n")
  }

  // The harm to rule out: a power cut keeps an LF, and loses a sector of the line before it.
  claim before io.Appender.add(log, bytes) {
    if bytes.has('\n') { (log.size + bytes.size - 1) / 512 == log.synced_size / 512 }
  }

  // The harm to rule out: a record goes into a log that has been overwritten since the last one.
  claim before io.Appender.add(_, _) {
    old @log is some(earlier) and any io.File.stat(file) returned seen {
      identical(file, earlier.appender.file) and seen.modified == earlier.modified
    }
  }

  // The harm to rule out: a change is saved in a folder that the next start won't open.
  claim before io.Appender.add(_, _) { was_not_swapped(old @path, old @folder) }

  // Only what a failed sync was to save is ever cut off.
  claim before io.Appender.cut_to(log, size) {
    io.Appender.sync failed _ and size == log.synced_size
  }

  claim if fails {
    old @log is none
      or check_not_swapped failed _
      or LockedLog.check_not_overwritten failed _
      or io.File.stat failed _
      or io.Appender.add failed _
      or io.Appender.sync failed _
  }

  var log = @log.take() else fail @closed()
  line = records.encode(record)
  check_not_swapped(@path, @folder)
  log.check_not_overwritten()
  if (log.appender.size + line.size - 1) / sector_bytes == log.appender.synced_size / sector_bytes {
    log.add_and_sync(line)
  } else {
    // A disk saves sectors in any order. Until it has its LF, a line with a hole is a torn write.
    log.add_and_sync(line[..line.size - 1])
    log.add_and_sync("\n")
  }

  @log = log
}

fn LockedLog.add_and_sync(edit self, bytes: [u8]) {
  @appender.add(bytes)
  @modified = @appender.file.stat().modified  // After the sync, it could be a restore's time.
  @appender.sync() catch cause {
    // The bytes would read back in the next run without being on the disk. A failed sync tries to
    // cut them off, but doesn't say if that failed too.
    @appender.cut_to(@appender.synced_size)
    fail cause
  }

  @check_not_overwritten()
}

// The appender itself notices a log that's been replaced or removed, or has another length.
fn LockedLog.check_not_overwritten(self) {
  if @appender.file.stat().modified != @modified { fail @appender.file.error(:changed) }
}

fn Store.check_open(self) {
  if @log is none { fail @closed() }
}

fn Store.closed(self) -> io.Error { @folder.error(log_name, :closed) }
