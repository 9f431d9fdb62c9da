// The library: an inventory that's kept in a data folder.
part store/recovery, store/appending, store/compacting, store/permissions, store/restores
part proofs/recovery

import file_details
import io
import system
import ./inventory {
  Asset, Ids, Inventory, Labels, Record, Refusal, Rename, Renamed, Selector, can_follow, has_record,
  is_right_del, is_right_put, is_right_rename, is_right_retag,
}
import ./records
import ./symbols { Symbol }

const log_name = "labels.log"
const draft_name = "labels.tmp"

// The first line of the log that breaks R5 or R6, counting from 1.
pub data Damaged { line_number: Int }

Damaged is Shown {
  fn text(self) -> LogLine { "damaged line {@line_number}" }
}

// A call fails with a `Refusal`, which changes nothing, or with an `io.Error`. After an `io.Error`,
// memory may be ahead of the disk, so the store lets go of its folder, and every call fails with
// `closed`. Open a new one to go on.
pub unique type Store {
  path: Path,
  folder: io.Folder,  // It's held open, since its path may come to name another folder.
  inventory: Inventory,
  log: LockedLog?,  // It's taken out for each write, and put back only if that succeeds.
}

// The lock is on the folder, since compacting replaces the log.
type LockedLog {
  appender: io.Appender,
  lock: io.Lock,
  modified: system.FileTime,  // as this store last left it, so another time means an overwrite
}

// Put, del, rename and retag each make the same six claims: two that the answer is the table's,
// three in the terms below, and one that the files are left to `Store.append`, whose own claims
// give the order of the writes. They differ only in that a rename or a retag may write nothing.

// R3: the log has gained this record's line and nothing else, and all of it is synced. The sizes
// are only the appender's own account, so the last part adds that a sync was really made.
spec fn has_saved(before: Store, after: Store, record: Record) -> Bool {
  line = records.line_of(record) + "\n"
  before.log is some(LockedLog { appender: earlier, .. })
    and after.log is some(LockedLog { appender: log, .. })
    and log.added == earlier.added + line
    and log.size == earlier.size + line.size
    and log.synced_size == log.size
    and io.Appender.sync returned _
}

// The store is as it was, and hasn't tried to write.
spec fn has_done_nothing(before: Store, after: Store) -> Bool {
  identical(after, before) and Store.append never called
}

// The store is closed, and only because it already was or an append has failed.
spec fn has_closed(before: Store, after: Store) -> Bool {
  after.log is none and (before.log is none or Store.append failed _)
}

// Creates or replaces an asset, and returns its identifiers once the change is on the disk.
pub fn Store.put(edit self, tag: [u8], labels: Labels) -> Ids {
  claim if succeeds {
    old @log is not none and is_right_put(old @inventory, @inventory, tag, labels, :stored(result))
  }

  claim if fails Refusal(reason) {
    is_right_put(old @inventory, @inventory, tag, labels, :refused(reason))
  }

  claim if succeeds { has_saved(old self, self, :put(tag, labels, result)) }
  claim if fails Refusal(_) { has_done_nothing(old self, self) }
  claim if fails io.Error(_) { has_closed(old self, self) }
  claim never uses files except [Store.append]

  @check_open()
  match @inventory.step(:put(tag, labels)) {
    :stored(ids) => {
      @append(:put(tag, labels, ids))
      ids
    }
    :refused(reason) => fail reason
    :deleted | :renamed(_) | :retagged => panic("a put only stores")
  }
}

// Deletes an asset, and returns once the change is on the disk.
pub fn Store.del(edit self, tag: [u8]) {
  claim if succeeds {
    old @log is not none and is_right_del(old @inventory, @inventory, tag, :deleted)
  }

  claim if fails Refusal(reason) {
    is_right_del(old @inventory, @inventory, tag, :refused(reason))
  }

  claim if succeeds { has_saved(old self, self, :del(tag)) }
  claim if fails Refusal(_) { has_done_nothing(old self, self) }
  claim if fails io.Error(_) { has_closed(old self, self) }
  claim never uses files except [Store.append]

  @check_open()
  if @inventory.step(:del(tag)) is :refused(reason) { fail reason }
  @append(:del(tag))
}

// Makes the selected fields name another label, and returns once the change is on the disk. If the
// two labels are the same, it writes nothing.
pub fn Store.rename(edit self, selector: Selector, new_label: [u8]) -> Renamed {
  spec asked = Rename { selector, new_label }
  claim if succeeds {
    old @log is not none and is_right_rename(old @inventory, @inventory, asked, :renamed(result))
  }

  claim if fails Refusal(reason) {
    is_right_rename(old @inventory, @inventory, asked, :refused(reason))
  }

  claim if succeeds and new_label != selector.label {
    has_saved(old self, self, :rename(asked, result.old_id, result.new_id))
  }

  claim if fails Refusal(_) or new_label == selector.label { has_done_nothing(old self, self) }
  claim if fails io.Error(_) { has_closed(old self, self) }
  claim never uses files except [Store.append]

  @check_open()
  rename = Rename { selector, new_label }
  match @inventory.step(:rename(rename)) {
    :renamed(renamed) => {
      if renamed.count > 0 { @append(:rename(rename, renamed.old_id, renamed.new_id)) }
      renamed
    }
    :refused(reason) => fail reason
    :stored(_) | :deleted | :retagged => panic("a rename only renames")
  }
}

// Gives an asset a tag that no other has, and returns once the change is on the disk. If the two
// tags are the same, it writes nothing.
pub fn Store.retag(edit self, tag: [u8], new_tag: [u8]) {
  claim if succeeds {
    old @log is not none and is_right_retag(old @inventory, @inventory, tag, new_tag, :retagged)
  }

  claim if fails Refusal(reason) {
    is_right_retag(old @inventory, @inventory, tag, new_tag, :refused(reason))
  }

  claim if succeeds and new_tag != tag { has_saved(old self, self, :retag(tag, new_tag)) }
  claim if fails Refusal(_) or new_tag == tag { has_done_nothing(old self, self) }
  claim if fails io.Error(_) { has_closed(old self, self) }
  claim never uses files except [Store.append]

  @check_open()
  if @inventory.step(:retag(tag, new_tag)) is :refused(reason) { fail reason }
  if new_tag != tag { @append(:retag(tag, new_tag)) }
}

pub fn Store.get(self, tag: [u8]) -> Labels {
  from self
  claim (fails io.Error) == (@log is none)
  claim if succeeds { @inventory.get(tag) returns result }
  claim if fails Refusal(reason) { @inventory.get(tag) fails reason }

  @check_open()
  @inventory.get(tag)
}

pub fn Store.find(self, label: [u8]) -> Symbol {
  from self
  claim (fails io.Error) == (@log is none)
  claim if succeeds { @inventory.find(label) returns result }
  claim if fails Refusal(reason) { @inventory.find(label) fails reason }

  @check_open()
  @inventory.find(label)
}

// Returns every symbol, by ascending identifier.
pub fn Store.list(self) -> List<Symbol> {
  claim if @log is none { fails } else { succeeds and result == @inventory.list() }

  @check_open()
  @inventory.list()
}

// Returns the assets that have a selected field, or with no selector all, in bytewise tag order.
pub fn Store.assets(self, selector: Selector? = none) -> List<Asset> {
  from self
  claim never uses files
  claim (fails io.Error) == (@log is none)
  claim if succeeds { @inventory.list_assets(selector) returns result }
  claim if fails Refusal(reason) { @inventory.list_assets(selector) fails reason }

  @check_open()
  @inventory.list_assets(selector)
}

fn Store.check_open(self) {
  if @log is none { fail @closed() }
}

fn Store.closed(self) -> io.Error { @folder.error(log_name, :closed) }
