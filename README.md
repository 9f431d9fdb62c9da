# Asset label symbol table

A library that stores the hostnames, models and locations of an inventory's assets as small identifiers, in a log that survives crashes, and a driver for it. SPEC.md has the details, and NOTES.md has what it leaves open.

## The driver
`stet build` writes tmp/main, which takes a data folder and answers each line of standard input.

    $ printf 'put|a|x|x|y\nput|a|z|z|y\nget|a\nlist\n' | tmp/main data
    ok 1 1 2
    ok 3 3 2
    z|z|y
    2|1|y
    3|2|z
    end

`assets` shows which machines name a label, and `rename` corrects it in all of them at once. Either can end with `|host`, `|model` or `|location`, to look at that field alone.

    $ printf 'put|b|y|t14|y\nassets|y|location\nrename|y|Berlin|location\nassets\n' | tmp/main data
    ok 2 1 2
    a|z|z|y
    b|y|t14|y
    end
    ok 4 2
    a|z|z|Berlin
    b|y|t14|Berlin
    end

`retag` gives an asset a new tag in one step. It's refused with `error taken` if another asset has that tag, so to replace that one, `del` it first.

    $ printf 'retag|a|b\nretag|a|c\nassets\n' | tmp/main data
    error taken
    ok
    b|y|t14|Berlin
    c|z|z|Berlin
    end

A driver from before `retag` calls its record damaged, so run `compact` before you go back to one.

## A damaged log
A start cuts off up to 1,067 bytes after the log's last LF, since a crash can leave that much of a record. **Damage at the end that's so short passes for a torn write,** and the changes in it are lost with no warning. If there's more, or a complete line is damaged, the driver prints `damaged line N`, exits with 3 and changes nothing.

## Restoring a backup
**Stop the driver before you restore `labels.log` or the whole folder.** If you don't, the next put, del, rename, retag or compact that would write stops with `storage` and leaves the restored log alone, and the next start recovers from it. Until then, operations that write nothing answer from memory. That check has limits:
- It looks at which file the log is, its length and its modification time, and doesn't read it. So **an overwrite that leaves both the length and the modification time as they were may be missed,** as one can within a tick of the disk's clock after the driver's last write.
- For the same reason, **a mere `touch` of the log may stop the driver.** Nothing that was answered is lost, so just start it again.
- It misses a change in the instant before compact's rename. In the same way, a copy over the log can be spoiled if it comes in the instant in which a put, a del, a rename or a retag writes, or the start cuts off a torn write.
- A swap of the folder during an operation may go unnoticed until the next, so that one change can be answered and go to the old folder. A folder that was only moved isn't a restore, and the driver keeps to it.

If the log has been removed, compact writes it anew from the table. But if that happens in the instant after its rename, it stops with `storage`, and the log is empty or absent. Reading the log, changing its permissions or making a hard link to it does no harm to a running driver. Compact's new log has the old one's last permissions, even if that was removed. Only a change in the instant when the log is replaced can be undone.

## The library
The library is for this project's modules, and isn't a package. Other tools run the driver.

`Store`, in src/store.stet, has `put`, `del`, `get`, `find`, `list`, `assets`, `rename`, `retag` and `compact`. From a module in src/:

```stet
import ./inventory { Labels, Selector }
import ./store { Store }

fn main() {
  var store = Store.open("data")
  ids = store.put("pc1", Labels { host: "web1", model: "T14", location: "HQ" })
  Console.print("T14 is {ids.model}, and its count is {store.find("T14").count}")

  at_hq = Selector { label: "HQ", field: :location }  // With no field, it selects any of the three.
  Console.print("{store.assets(at_hq).size} of {store.assets().size} assets are at HQ")
  renamed = store.rename(at_hq, "Berlin")
  Console.print("Berlin is {renamed.new_id}, in {renamed.count} more fields")

  store.retag("pc1", "pc9")
}
```

A call fails with a `Refusal` or an `io.Error`, and `open` with `Damaged` or an `io.Error`. After an `io.Error` the store is closed, so open a new one. The step function is `Inventory.step`, in src/inventory.stet, and uses no files.

## What's proved
The proofs are about the library. The driver's reading and printing, and what a crash leaves, are only tested. R1, P1 and so on are SPEC.md's rules and promises.

**The table in memory** (src/inventory/promises.stet)
- A label's count is always the number of fields that name it, and its identifier is in use exactly as long as a field does (P1). No label has two identifiers, and every tag and label is a valid field.
- A put of valid fields is accepted exactly when its tag exists or there are fewer than 1,000,000 assets (P2).
- A refusal changes nothing, and gives the first reason that applies: `malformed`, `long`, `missing`, and then `taken` or `full`.
- In a put, each new label gets the least identifier that's free, as R2 says, and an existing label keeps its own (P3).
- A change to the table always gets an answer, given enough memory. Identifiers never run out, and reusing one doesn't make the list of free ones grow.
- After a put, get returns its labels, and after a del the asset is gone. Neither changes another asset.
- Find gives a label's identifier and true count. List gives those for every label, once each, by ascending identifier.
- Assets gives just the assets that were asked for, once each, in bytewise tag order, with their labels (R9). It refuses a valid label only if no asset matches.
- A rename of valid labels is accepted exactly when it matches a field, however full the table is. It changes every field that it matches and nothing else of any asset, and answers with R11's identifier and the number of fields changed. A rename of a label to itself changes nothing (R10).
- A rename to another label changes exactly the assets that `assets` listed for the same label and field (P6, in src/inventory/harms.stet).
- A retag of valid tags is accepted exactly when an asset has the old tag and no other has the new one, however full the table is. The asset keeps its labels and identifiers, and the old tag is free (P7). No other asset changes, and list and find answer as before. A retag to the same tag changes nothing (R12).
- Recovery accepts a record exactly when R6 allows it, and uses the identifiers that were recorded.

**The log's lines** (src/format.stet)
- A change is written as the one line that SPEC.md gives, with its checksum, and reads back as the same change.
- No other line is read as that change, and no line makes decoding or replaying panic.

**The store** (src/store.stet)
- An open store gives the table's answers.
- A change succeeds only after its line, and nothing else, has been appended and synced (R3). The LF is written only once every earlier 512-byte sector of the line is synced. A failed write or sync closes the store.
- A refusal, a listing, a rename of a label to itself or a retag to the same tag writes nothing.
- Opening takes the folder's lock, and then replays the complete lines of labels.log in order, from an empty table. Only if all are accepted does it cut anything off, and then just what follows the last LF, which is at most 1,067 bytes. In `damaged line N`, N is the first line that breaks R6, or else a longer end than that (R4 to R6).
- Compact makes one record for each asset, in bytewise tag order, and leaves the table alone. It then syncs labels.tmp, renames it over the log and syncs the folder, in that order (R7). Later changes go to the new log. That the records reach labels.tmp is only tested.
- After it has written labels.tmp, compact looks at labels.log again, and renames only if that's absent, or is still the store's own file with the same length and modification time (R8). After the rename, it succeeds only if the log is the file that it saw as labels.tmp, with the same length and time. Neither check looks at the contents.
- A change is written only after the open log was seen to have the modification time that the store last noted (R8). That the store notes the right time is only tested.
- A change or a compact writes only after it has looked up the store's name, and found no other folder there (R13). That it stops if the lookup fails, and goes on if the folder was only moved, is only tested.

**Reopening and compacting** (src/inventory/reopening.stet)
- Replaying a change's record has the same effect as the change.
- Replaying the records that compact makes gives back the same assets, labels and identifiers.
- Two tables with the same assets, labels and identifiers give the same answers, now and after any change.

These are the steps of P5, that reopening or compacting never changes a later answer. They're proved of small functions that make the same calls to the table as the store does. No proof joins them through the file, from one run to the next, so P5 as a whole is only tested.

**Where the proofs stop.** Each is about one call, and none is about a crash or a second program. They trust Stet's `io` library, and suppose that nothing else changes the log while it's read. A change is proved to be appended to the file that the store has open, but not that this is still labels.log, or still holds what the store left there. So it isn't proved that a put, a del, a rename or a retag notices every restored log.

## What's only tested
- A kill, also during compact or recovery, keeps every answered change, and the one under way wholly or not at all, even a rename of many assets (P4). It leaves a retagged asset with just one of its two tags (P8). The same goes for a power cut or a disk failure, with one exception that NOTES.md explains. If a record's sync fails and it isn't cut off, which takes a kill or a second failure too, the log needs `compact`. The tests show that the log is safe again after that.
- Reopening and compacting never change later answers (P5). The driver is compared with a plain model.
- That the lines which compact encodes reach labels.tmp, and that opening and compacting succeed on a disk that works, also after the log was read, linked to, given other permissions or removed.
- That a store which nothing else touches never stops with `storage`.
- That the new log has the old one's last mode, owner and group. It's proved only that compact asks for them to be copied from the open log, between writing labels.tmp and renaming it.
- That a restored log stays as it was, whichever of compact's file operations the restore comes before, except the rename itself. Also that a put, a del, a rename or a retag stops with `storage` after a restore, or after an overwrite of the same length at any of its file operations but those around a write.
- The driver: splitting its input, shortening a huge line (it's proved only that shortening one field keeps its verdict), refusing an unknown operation, a wrong field count or a wrong FIELD, printing answers, and exit codes.
- Two drivers on one folder take turns. A store that has failed lets go of its folder, and one whose folder is only moved keeps to it. One that was waiting while the folder was swapped stops at its first change.

## Size
test/large.py runs a full table of 1,000,000 assets and 3,000,000 labels. Recovering it takes about a second with short fields. With 255 bytes in every field, it takes about 4 seconds and 2.2 GB. The log and standard input are read in pieces, so a line of any length takes little memory.

A rename passes over all the assets, unless it has no FIELD and its new label isn't live. On a full table, a hundred renames, most of which change every asset, take about 2 seconds. Each start takes as long again to replay them, until the next `compact`.

A retag takes about as long as a put, however full the table is. test/large_retags.py gives all 1,000,000 assets new tags.
