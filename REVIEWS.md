# Reviews

## 2027-01-06, of 973aab6

### What I tried
All of it was on the built driver. Power cuts and failed syncs weren't tried.
- 177,000 random operations over 2,950 runs, against a model written from SPEC.md, comparing the answers and the log's bytes. They had odd bytes, fields of 255 bytes and more, sparse identifiers and torn writes. Also 4,800 damaged logs. Nothing differed.
- 400 kills among puts, dels, renames, retags and compacts, and 16 drivers that retagged one asset at once. Nothing was lost or doubled.
- A full table: its refusals, 3,000,000 replayed retags, a hundred renames, 255-byte tags with a common start, and a line of 300 MB. Each took under 7 seconds.
- The log restored, emptied, removed, moved, linked, touched and given other permissions or another owner under a running driver. Odd things named labels.tmp, odd folder names, closed and full streams, and the driver piped into itself.

### Bugs
Both need something else to change the log while a driver runs.

**1. After a backup of the same length is copied over the log, a change is answered `ok` and spoils the restored log.** Keep one driver running on an empty `db`, and wait for each answer:

    put|pc1|web1|T14|HQ
    retag|pc1|pc2
        (in a shell: cp db/labels.log backup)
    compact
    retag|pc2|pc3
        (in a shell: cp backup db/labels.log)
    retag|pc3|pc4

- Right: the last retag stops with `storage` and exit 1, and the next start has pc2. README.md's "Restoring a backup" says so of a put, a del, a rename and a retag, and excepts an overwrite that keeps the length only for compact, as R8 does. (NOTES.md promises less: "replaced or removed the log, or changed its length".)
- Seen: it answers `ok` and exits 0. The next start prints `damaged line 3` and exits 3, so the store can't be opened until its log is mended by hand.
- With `put|pc3|web1|T14|HQ` as the last line, the answer is `ok 1 2 3`, and the next start lists the one machine twice, as pc2 and pc3, with no warning. A del in that place can damage the log too.
- Such a copy is noticed if the driver has appended nothing since it started or compacted.

**2. A private log becomes readable by all when compact writes it anew (minor).** With umask 022, send `put|a|x|y|z` to a running driver, run `chmod 600 db/labels.log; rm db/labels.log`, and send `compact`.
- Right: mode 600. NOTES.md says "Compact's new log has the old one's permissions", with no exception for a removed log.
- Seen: `ok`, and mode 644.

### Gaps for the owner to decide
The documents allow each of these, or don't rule it out.
1. **Compact undoes a restore of the same length** (R8). Put pc1, copy the log, `retag|pc1|pc2`, `compact`, copy the backup back, and `compact` again. The answer is `ok`, and the next start has pc2. Equal lengths aren't rare: a compacted log keeps its length through any retag to a tag of the same length.
2. **Restoring the whole folder isn't noticed** (NOTES.md: a store keeps to the folder that it opened). After `mv db db.old; mv backup db`, a running driver answers puts with `ok`, but they go to db.old, and the next start on db doesn't have them. "Restoring a backup" doesn't mention this.
3. **A pipeline from the driver into itself hangs once the listing outgrows the pipe** (NOTES.md: a second program waits). `echo assets | tmp/main db | sed -n 's/^\([^|]*\)|.*/retag|\1|new-\1/p' | tmp/main db` works with 100 assets. With 10,000, it printed `waiting for the lock on db`, and had done nothing when I stopped it after 19 seconds. That's a natural way to retag in bulk.
4. **Renaming many hosts one at a time is slow with FIELD, and slows every start until compact** (README.md, "Size"). On a full table, 2,000 of `rename|OLD|NEW|host`, each changing one asset, take 10 seconds, and add 9 to each start. Without FIELD they take under half a second. At that rate, moving 100,000 hosts to a new domain takes 8 minutes, and each start nearly as long. `assets|TEXT` costs about as much for each call.
5. **`touch db/labels.log` can stop a running driver.** If it has appended nothing since it started or compacted, its next retag stops with `storage`, though the log holds the same bytes. Nothing is lost.
6. **A snapshot made by `cp -al db snap` shares its log with db.** A driver on snap waits while one runs on db, though they're different folders.
