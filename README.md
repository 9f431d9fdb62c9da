# Asset label symbol table

This program keeps an inventory of computers. Each computer is an *asset*, which is known by its *tag* and has three *fields*: a host, a model and a location. The text in a field is a *label*. Since many assets share a label, the program gives each label a small number, its *identifier*, and counts the fields that name it. Every change is saved in a log before it's answered, so it survives a crash.

There is a library, and a command that runs it, called the *driver*. SPEC.md has the exact rules, and NOTES.md has those that must always hold and some finer points.

## Running the driver
Run `stet build`, which writes the driver to tmp/main. It takes a data folder, which it creates if needed, and answers each line of standard input.

`put|TAG|HOST|MODEL|LOCATION` creates or replaces an asset. It answers with the identifiers of the host, the model and the location. These two assets share T14 and HQ, so both answers end with 2 and 3.

    $ printf 'put|pc1|web1|T14|HQ\nput|pc2|web2|T14|HQ\n' | tmp/main data
    ok 1 2 3
    ok 4 2 3

`get` shows an asset's three labels. `find` shows one label as `IDENTIFIER|COUNT|LABEL`, so `3|2|HQ` means that HQ has identifier 3, and that two fields name it. `list` shows every label in that way.

    $ printf 'get|pc1\nfind|HQ\nlist\n' | tmp/main data
    web1|T14|HQ
    3|2|HQ
    1|1|web1
    2|2|T14
    3|2|HQ
    4|1|web2
    end

`rename` changes a label in all the assets at once, and answers with the new label's identifier and the number of fields that changed. `assets` shows the assets that name a label, or all of them if it's given none. After its labels, either can take `|host`, `|model` or `|location`, to look at that field alone.

    $ printf 'rename|HQ|Berlin\nassets|Berlin|location\n' | tmp/main data
    ok 3 2
    pc1|web1|T14|Berlin
    pc2|web2|T14|Berlin
    end

`retag` gives an asset a new tag, and `del` deletes an asset. A retag is refused if another asset has the new tag, so to replace that one, delete it first. `compact` replaces the log, data/labels.log, with one that has a single line for each asset.

    $ printf 'retag|pc1|pc2\ndel|pc2\nretag|pc1|pc2\ncompact\nassets\n' | tmp/main data
    error taken
    ok
    ok
    ok
    pc2|web1|T14|Berlin
    end

Below, a *change* is a put, a del, a rename or a retag.

## What's proved
`stet prove` proves these of the library, for every input.
- **Counts and identifiers are right.** A label's count is always the number of fields that name it, and it has one identifier of its own for exactly as long as a field does. A new label gets the identifier that SPEC.md says, and identifiers never run out.
- **A change does just what was asked.** It gives the answer that SPEC.md says, and touches no other asset. A rename to another label changes exactly the assets that `assets` listed for the same label and field. A refusal gives the first reason that applies, and changes nothing.
- **Get, find, list and assets show just what the table holds,** in the right order.
- **A change is saved before it succeeds.** Its line is appended to the open log and synced, and reads back as the same change. A rename or a retag to the same text writes nothing.
- **A start that can read the log replays all of it in order, or reports its first damaged line.** It cuts off at most 1,067 bytes, and nothing if the log is damaged.
- **Compact makes one record for each asset, and syncs the new log before it replaces the old one.** Replaying those records gives a table with the same answers. That the records reach the file is only tested.
- **Before a change is written or the log is replaced, the folder and the log's modification time are checked.** That this is enough to notice a restored backup is only tested.

Each proof is about one call, and none is about a crash, a second program, or what the file keeps from one run to the next. They trust Stet's `io` library, and suppose that there's enough memory and that nothing else changes the log while it's read. `stet prove --list-claims` prints exactly what they say.

## What's only tested
`stet test --scripts` tests these, on a simulated disk or with the built driver.
- A kill, a power cut or a disk failure keeps every answered change, and the one under way wholly or not at all. NOTES.md has the one exception, which is why you should run `compact` after a disk failure.
- Restarting or compacting never changes a later answer. The driver is compared with a slow, plain model.
- The driver stops after a restore and leaves the restored log alone, within the limits below.
- On a working disk, the driver doesn't stop if its files are left alone, if the log is only read or linked to, or if the folder is only moved.
- Compact's new log has the old one's last mode, owner and group.
- Two drivers on one folder take turns.
- The driver reads its lines, refuses those of the wrong form, prints its answers and exits as SPEC.md says.

## Limits

### Input and folders
- **A last line that was cut short is carried out,** since it needs no line feed (LF). If the sender of `del|pc10` dies after `del|pc1`, the driver deletes pc1.
- A second program on a folder waits until the first has closed it. So **a driver that's piped into another on the same folder can hang** on a long listing. Save the listing in a file first.
- A snapshot made of hard links, as by `cp -al`, shares the original's log, so it isn't a backup.
- A folder such as `new/../db` isn't created if `new` is absent.
- A driver from before `retag` calls its record damaged, so run `compact` before you go back to one.

### A damaged log
A crash can leave part of a record, so a start cuts off up to 1,067 bytes after the log's last LF. **Damage at the end that's so short is cut off too,** and the changes in it are lost with no warning. If there's more, or a complete line is damaged, the driver prints `damaged line N`, exits with 3 and changes nothing.

### Restoring a backup
**Stop the driver before you restore `labels.log` or the whole folder, and start none until that's done.** A driver that starts while a backup is being copied in can spoil it, and so can a busy one. It's safer to copy the backup beside the log, and then move the copy into place.

If a driver is still running, its next change or compact that would write stops with `storage` and leaves the restored log alone, and the next start recovers from it. Until then, operations that write nothing answer from memory. That check has limits:
- It looks at which file the log is, its length and its modification time, and doesn't read it. So **an overwrite that leaves both the length and the modification time as they were may be missed,** as one can within a tick of the disk's clock after the driver's last write.
- For the same reason, **a mere `touch` of the log may stop the driver.** Nothing that was answered is lost, so just start it again.
- It misses a restore in the instant before compact replaces the log. In the same way, a copy over the log can be spoiled if it comes in the instant in which a change is written, or a start cuts off the log's end.
- A swap of the folder during an operation may go unnoticed until the next, so that one change can be answered and go to the old folder. A folder that was only moved isn't a restore, and the driver keeps to it.

If the log has been removed, a change stops with `storage`, but compact writes the log anew from the table. If it's removed in the instant after compact has replaced it, compact stops with `storage` too, and the log is empty or absent.

Reading the log, changing its permissions or making a hard link to it does no harm to a running driver. Compact's new log has the old one's last permissions, even if that was removed. Only permissions that are set in the instant when the log is replaced can be undone.

### Size and speed
- A tag or a label holds at most 255 bytes, and a full table has 1,000,000 assets. The log and standard input are read in pieces, so a line of any length takes little memory.
- With a full table and 3,000,000 short labels, a start takes about a second. With 255 bytes in every field, it takes about 4 seconds and 2.2 GB.
- A rename passes over all the assets if it's confined to a field, or if its new label is already in use. On a full table, a hundred of those take about 2 seconds, and **thousands take tens of seconds. So does each start, until the next `compact`.**
- A retag takes about as long as a put, however full the table is.

## The library
The library is for this project's modules, and isn't a package. Other tools run the driver.

`Store`, in src/store.stet, has `put`, `del`, `get`, `find`, `list`, `assets`, `rename`, `retag` and `compact`. From a module in src/:

```stet
import ./inventory { Labels, Selector }
import ./store { Store }

fn main() {
  var store = Store.open("data")
  ids = store.put("pc1", Labels { host: "web1", model: "T14", location: "HQ" })
  Console.print("T14 is {ids.model}, and its count is {store.find("T14").count}")

  at_hq = Selector { label: "HQ", field: :location }  // With no field, it selects any of the three.
  Console.print("{store.assets(at_hq).size} of {store.assets().size} assets are at HQ")
  renamed = store.rename(at_hq, "Berlin")
  Console.print("Berlin is {renamed.new_id}, in {renamed.count} more fields")

  store.retag("pc1", "pc9")
}
```

A call fails with a `Refusal` or an `io.Error`, and `open` with `Damaged` or an `io.Error`. After an `io.Error`, the store lets go of its folder and fails every later call, so open a new one. The step function is `Inventory.step`, in src/inventory.stet, and uses no files.
