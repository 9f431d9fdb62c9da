# Asset label symbol table

A library that stores the hostnames, models and locations of an inventory's assets as small identifiers, in a log that survives crashes, and a driver for it. SPEC.md has the details, and NOTES.md has what it leaves open.

## The driver
`stet build` writes tmp/main, which takes a data folder and answers each line of standard input.

    $ printf 'put|a|x|x|y\nput|a|z|z|y\nget|a\nlist\n' | tmp/main data
    ok 1 1 2
    ok 3 3 2
    z|z|y
    2|1|y
    3|2|z
    end

`assets` shows which machines name a label, and `rename` corrects it in all of them at once. Either can end with `|host`, `|model` or `|location`, to look at that field alone.

    $ printf 'put|b|y|t14|y\nassets|y|location\nrename|y|Berlin|location\nassets\n' | tmp/main data
    ok 2 1 2
    a|z|z|y
    b|y|t14|y
    end
    ok 4 2
    a|z|z|Berlin
    b|y|t14|Berlin
    end

`retag` gives an asset a new tag in one step. It's refused with `error taken` if another asset has that tag, so to replace that one, `del` it first.

    $ printf 'retag|a|b\nretag|a|c\nassets\n' | tmp/main data
    error taken
    ok
    b|y|t14|Berlin
    c|z|z|Berlin
    end

A driver from before `retag` calls its record damaged, so run `compact` before you go back to one.

## Restoring a backup
**Stop the driver before you restore `labels.log`.** If you don't, the next put, del, rename, retag or compact that would write stops with `storage` and leaves the restored log alone, and the next start recovers from it. That check has limits:
- Compact looks at which file the log is and how long it is, and doesn't read it. So it misses an overwrite in place that keeps the length.
- It misses a change in the instant before its rename. In the same way, a copy over the log can be spoiled if it comes in the instant before a put, a del, a rename or a retag writes, or before the start cuts off a torn write.

If the log has been removed, compact writes it anew from the table. But if that happens in the instant after its rename, it stops with `storage`, and the log is empty or absent. Reading the log, changing its permissions or making a hard link to it does no harm to a running driver.

## The library
The library is for this project's modules, and isn't a package. Other tools run the driver.

`Store`, in src/store.stet, has `put`, `del`, `get`, `find`, `list`, `assets`, `rename`, `retag` and `compact`. From a module in src/:

```stet
import ./inventory { Labels, Selector }
import ./store { Store }

fn main() {
  var store = Store.open("data")
  ids = store.put("pc1", Labels { host: "web1", model: "T14", location: "HQ" })
  Console.print("T14 is {ids.model}, and its count is {store.find("T14").count}")

  at_hq = Selector { label: "HQ", field: :location }  // With no field, it selects any of the three.
  Console.print("{store.assets(at_hq).size} of {store.assets().size} assets are at HQ")
  renamed = store.rename(at_hq, "Berlin")
  Console.print("Berlin is {renamed.new_id}, in {renamed.count} more fields")

  store.retag("pc1", "pc9")
}
```

A call fails with a `Refusal` or an `io.Error`, and `open` with `Damaged` or an `io.Error`. After an `io.Error` the store is closed, so open a new one. The step function is `Inventory.step`, in src/inventory.stet, and uses no files.

## What's proved
**The table in memory** (src/promises.stet)
- After any step or replayed record, each count equals the number of fields that name its identifier, and each named identifier has a symbol (P1). No symbol has a count of zero, no label has two identifiers, and every tag and label is a valid field.
- Step accepts a well-formed put within the field limit exactly when its tag exists or there are fewer than 1,000,000 assets. A refusal changes nothing (P2).
- A refused put, del, get, find, assets, rename or retag gives the first reason that applies: `malformed`, `long`, `missing`, and then `taken` or `full`.
- Each new label of a put gets exactly R2's identifier, never a live one, and an existing label keeps its own (P3).
- Step always answers, given enough memory, so identifiers never run out. The table remembers a free identifier at most once, however often it's reused.
- After a put, get returns its labels, and after a del the asset is gone. Neither changes what another asset reads back. Find returns a label's identifier and true count.
- List gives every symbol once, by ascending identifier, with its label and its true count.
- Assets gives each asset that's asked for once, in bytewise tag order, with its labels, and no other (R9). With a valid label, it's refused only if there's no such asset.
- A rename of valid labels is accepted exactly when it matches a field, however full the table is. It makes each of those fields name the new label, and leaves every tag, and every other field's label and identifier, as they were. It answers with R11's identifier and the number of fields changed. A rename of a label to itself changes nothing (R10).
- The assets that read back differently after a rename to another label are exactly those that assets listed for the same label and field (P6, in src/renaming.stet).
- A retag of valid tags is accepted exactly when an asset has the old tag and no other has the new one, however full the table is. The asset then reads back under the new tag with the same labels and identifiers, and the old tag is free (P7). Every other asset stays as it was, and list and find answer as before. A retag to the same tag changes nothing (R12).
- Replay accepts a decoded record exactly when R6 allows it, and then stores the identifiers that it has.

**The log's lines** (src/format.stet)
- A record is written as SPEC.md says, with its Adler-32. A valid one is a single line of at most `max_line_bytes`, and reads back as the same record.
- A line is read as a record only if it's exactly that record's line. No line makes decoding or replaying panic.

**The store** (src/store.stet)
- An open store gives the table's answers. A put, a del, a rename to another label or a retag to another tag succeeds only after it has appended the line of that change, and nothing else, and then synced (R3). It writes the LF only once every earlier 512-byte sector of the line is synced. A refusal, a listing, a rename of a label to itself or a retag to the same tag writes nothing, and a failed write or sync closes the store.
- Opening takes the folder's lock, and then replays the complete lines of labels.log in order, from an empty table. It cuts only what follows the last LF, and only once every line is accepted. `damaged line N` means that line N is the first that breaks R6, and then nothing is cut (R4 to R6).
- Compact encodes one valid record for each asset, in bytewise tag order, and leaves the table alone. It renames labels.tmp over the log only once all of them are encoded and that file is synced, and succeeds only after it has then synced the folder (R7). Later changes go to the new log.
- Compact renames only if its last look at labels.log, taken after it wrote labels.tmp, found nothing, or the file that the store has open with the length that the store left (R8). It succeeds only if the log that it then opens is the file that it saw as labels.tmp, with the same length.

**Reopening and compacting** (src/reopening.stet)
- Replaying the record of a change has the same effect as the change. Replaying the records that compact encodes gives the same assets and symbols, and none is rejected.
- Two tables with the same assets and symbols give the same answers, and are still the same after any change.

**Where the proofs stop.** Each is about one call, and none is about a crash. They end at the calls of Stet's `io` library, and suppose that nothing else changes the log while it's read. No claim joins them across runs, by saying that opening gives back the table that the last run had. So the steps of P5 are proved, but P5 as a whole is only tested. Those steps are claims on small functions that make the real calls, so they only mean something as long as those functions do.

## What's only tested
- A kill, also during compact or recovery, keeps every answered change, and the one under way wholly or not at all, even a rename of many assets (P4). It leaves a retagged asset with just one of its two tags (P8). The same goes for a power cut or a disk failure, with one exception that NOTES.md explains. If a record's sync fails and it isn't cut off, which takes a kill or a second failure too, the log needs `compact`. The tests show that the log is safe again after that.
- Reopening and compacting never change later answers (P5). The driver is compared with a plain model.
- That the lines which compact encodes reach labels.tmp, and that opening and compacting succeed on a disk that works, also after the log was read, linked to, given other permissions or removed.
- That a restored log stays as it was, whichever of compact's file operations the restore comes before, except the rename itself.
- The driver: splitting its input, shortening a huge line (it's proved only that shortening one field keeps its verdict), refusing an unknown operation, a wrong field count or a wrong FIELD, printing answers, and exit codes.
- That a put, a rename or a retag stops with `storage` once the log has been restored.
- Two drivers on one folder take turns. A store that has failed lets go of its folder, and one whose folder is moved keeps to it.

## Size
test/large.py runs a full table of 1,000,000 assets and 3,000,000 labels. Recovering it takes about a second with short fields. With 255 bytes in every field, it takes about 4 seconds and 2.2 GB. The log and standard input are read in pieces, so a line of any length takes little memory.

A rename passes over all the assets, unless it has no FIELD and its new label isn't live. On a full table, a hundred renames, most of which change every asset, take about 2 seconds. Each start takes as long again to replay them, until the next `compact`.

A retag takes about as long as a put, however full the table is. test/large_retags.py gives all 1,000,000 assets new tags.
