# Asset label symbol table

A library that stores the hostnames, models and locations of an inventory's assets as small identifiers, in a log that survives crashes, and a driver for it. SPEC.md has the details, and NOTES.md has what it leaves open.

## The driver
`stet build` writes tmp/main, which takes a data folder and answers each line of standard input.

    $ printf 'put|a|x|x|y\nput|a|z|z|y\nget|a\nlist\n' | tmp/main data
    ok 1 1 2
    ok 3 3 2
    z|z|y
    2|1|y
    3|2|z
    end

## The library
`Store`, in src/store.stet, has `put`, `del`, `get`, `find`, `list` and `compact`. From a module in src/:

```stet
import ./inventory { Labels }
import ./store { Store }

fn main() {
  var store = Store.open("data")
  ids = store.put("pc1", Labels { host: "web1", model: "T14", location: "HQ" })
  Console.print("T14 is {ids.model}, and its count is {store.find("T14").count}")
}
```

A call fails with a `Refusal` or an `io.Error`, and `open` with `Damaged` or an `io.Error`. The step function is `Inventory.step`, in src/inventory.stet, and uses no files.

## What's proved
These are about the table in memory. src/promises.stet spells most of them out.
- After any step or replayed record, each count equals the number of fields that name its identifier, and each named identifier has a symbol (P1). No symbol has a count of zero, and no label has two identifiers.
- Step accepts a well-formed put within the field limit exactly when its tag exists or there are fewer than 1,000,000 assets. A refusal changes nothing (P2).
- Each new label gets exactly R2's identifier, never a live one, and an existing label keeps its own (P3).
- Step always answers, given enough memory, so identifiers never run out.
- After a put, get returns its labels, and after a del the asset is gone. Neither changes what another asset reads back. Find returns a label's identifier and true count.
- Replay accepts a decoded record exactly when R6 allows it, and then stores the identifiers that it has.

Two more are about the store's calls: a put or a del succeeds only after one append and then a sync, and a log that's reported as damaged isn't cut.

## What's only tested
- A kill, a power cut or a disk failure, also during compact or recovery, keeps every answered change, and the one under way wholly or not at all (P4). NOTES.md has two exceptions: a chain of faults after which the log needs `compact`, and a power cut that leaves the unanswered line damaged.
- Reopening and compacting never change later answers (P5). The driver is compared with a plain model.
- The log's bytes: checksums, form, torn writes, and what put, del and compact write.
- Parsing input, printing answers, the order of list, and whether a bad field is `malformed` or `long`.
- Two drivers on one folder take turns.

## Size
test/large.py runs a full table of 1,000,000 assets and 3,000,000 labels. Recovering it takes about a second with short fields. With 255 bytes in every field, it takes about 4 seconds and 2.2 GB. The log is read in pieces, but a line of standard input is held whole.
