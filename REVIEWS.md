# Reviews

## 2027-01-06, of 973aab6

### What I tried
All of it was on the built driver. Power cuts and failed syncs weren't tried.
- 177,000 random operations over 2,950 runs, against a model written from SPEC.md, comparing the answers and the log's bytes. They had odd bytes, fields of 255 bytes and more, sparse identifiers and torn writes. Also 4,800 damaged logs. Nothing differed.
- 400 kills among puts, dels, renames, retags and compacts, and 16 drivers that retagged one asset at once. Nothing was lost or doubled.
- A full table: its refusals, 3,000,000 replayed retags, a hundred renames, 255-byte tags with a common start, and a line of 300 MB. Each took under 7 seconds.
- The log restored, emptied, removed, moved, linked, touched and given other permissions or another owner under a running driver. Odd things named labels.tmp, odd folder names, closed and full streams, and the driver piped into itself.

### Bugs
Both need something else to change the log while a driver runs.

**1. After a backup of the same length is copied over the log, a change is answered `ok` and spoils the restored log.** Keep one driver running on an empty `db`, and wait for each answer:

    put|pc1|web1|T14|HQ
    retag|pc1|pc2
        (in a shell: cp db/labels.log backup)
    compact
    retag|pc2|pc3
        (in a shell: cp backup db/labels.log)
    retag|pc3|pc4

- Right: the last retag stops with `storage` and exit 1, and the next start has pc2. README.md's "Restoring a backup" says so of a put, a del, a rename and a retag, and excepts an overwrite that keeps the length only for compact, as R8 does. (NOTES.md promises less: "replaced or removed the log, or changed its length".)
- Seen: it answers `ok` and exits 0. The next start prints `damaged line 3` and exits 3, so the store can't be opened until its log is mended by hand.
- With `put|pc3|web1|T14|HQ` as the last line, the answer is `ok 1 2 3`, and the next start lists the one machine twice, as pc2 and pc3, with no warning. A del in that place can damage the log too.
- Such a copy is noticed if the driver has appended nothing since it started or compacted.

**2. A private log becomes readable by all when compact writes it anew (minor).** With umask 022, send `put|a|x|y|z` to a running driver, run `chmod 600 db/labels.log; rm db/labels.log`, and send `compact`.
- Right: mode 600. NOTES.md says "Compact's new log has the old one's permissions", with no exception for a removed log.
- Seen: `ok`, and mode 644.

### Gaps for the owner to decide
The documents allow each of these, or don't rule it out.
1. **Compact undoes a restore of the same length** (R8). Put pc1, copy the log, `retag|pc1|pc2`, `compact`, copy the backup back, and `compact` again. The answer is `ok`, and the next start has pc2. Equal lengths aren't rare: a compacted log keeps its length through any retag to a tag of the same length.
2. **Restoring the whole folder isn't noticed** (NOTES.md: a store keeps to the folder that it opened). After `mv db db.old; mv backup db`, a running driver answers puts with `ok`, but they go to db.old, and the next start on db doesn't have them. "Restoring a backup" doesn't mention this.
3. **A pipeline from the driver into itself hangs once the listing outgrows the pipe** (NOTES.md: a second program waits). `echo assets | tmp/main db | sed -n 's/^\([^|]*\)|.*/retag|\1|new-\1/p' | tmp/main db` works with 100 assets. With 10,000, it printed `waiting for the lock on db`, and had done nothing when I stopped it after 19 seconds. That's a natural way to retag in bulk.
4. **Renaming many hosts one at a time is slow with FIELD, and slows every start until compact** (README.md, "Size"). On a full table, 2,000 of `rename|OLD|NEW|host`, each changing one asset, take 10 seconds, and add 9 to each start. Without FIELD they take under half a second. At that rate, moving 100,000 hosts to a new domain takes 8 minutes, and each start nearly as long. `assets|TEXT` costs about as much for each call.
5. **`touch db/labels.log` can stop a running driver.** If it has appended nothing since it started or compacted, its next retag stops with `storage`, though the log holds the same bytes. Nothing is lost.
6. **A snapshot made by `cp -al db snap` shares its log with db.** A driver on snap waits while one runs on db, though they're different folders.

## 2027-01-06, second review, of 89a5af2
The code is the same as in the review above, so its two bugs and six gaps still stand. I looked where it didn't.

### What I tried
Apart from the bug and the gaps below, nothing went wrong.
- Failed syncs and other disk errors, on the built driver: 1,242 runs under strace, each with an error or a kill at one file call of a run that cuts a torn write, makes every kind of change and compacts twice. Every answered change was kept, and no failed sync was answered. Also limits on file size and on open files, and 3,000 compacts in one run.
- The library, in tests that I didn't commit, on Stet's simulated disk: a power cut at each step of such a run and another in the recovery after it, deadlines, and four tasks on one folder. That was 12,472 runs. No real power was cut.
- A longer or a shorter backup, copied or moved into place after each of 78 file calls, and during the recovery of a full table. It was spoiled or lost only in the instants that README.md names.
- Slow readers, sockets, terminals and non-blocking pipes, and a signal or a reset connection in the middle of a line.
- A log of 4.5 GB (14 seconds to open), a torn write of 5 GB, and full tables with tags in awkward orders, widely spaced identifiers, or 3,000,000 assets deleted and replaced.
- ACLs, owners and odd modes through compact, a store inside another, and paths with links and `..`.

### Bugs
**1. Compact undoes a change of permissions that's made while it runs (minor).** With 1,000,000 assets in `db`, and a log of mode 644:

    echo compact | tmp/main db &
    until [ -s db/labels.tmp ]; do :; done
    chmod 600 db/labels.log
    wait
    stat -c %a db/labels.log

- Right: 600. NOTES.md says "Compact's new log has the old one's permissions", and R8 and README.md allow a change of permissions under a running driver.
- Seen: `ok`, and 644, every time. So a log that was just made private is readable by all again, with no warning. Permissions that were just granted are lost too: 600 changed to 660 comes back as 600.
- It isn't just an instant: with short fields, there's about a third of a second in which to hit it.

### Gaps for the owner to decide
The documents allow each of these, or don't rule it out.
1. **Damage at the end of the log erases answered changes, with no warning and no copy** (R5). I zeroed the last 4,096 bytes of a log of 1,000 puts. The next start, for a mere `find`, had 863 assets, cut the rest off and exited 0. No record is that long, so it wasn't one torn write. One flipped bit in the last LF loses the last change in the same way, and a log whose LFs were turned into CRs is emptied.
2. **A driver that starts while a backup is still being copied in spoils it.** I wrote the first 64 KB of a backup to labels.log, ran a `get`, and then wrote the rest. The `get` answered `error missing` for an asset in the backup, and its start cut off the half line as a torn write. The next start said `damaged line 1653`. "Restoring a backup" says to stop the driver, but not that none may start, or that it's safer to copy beside the log and then `mv`.
3. **The "instant" in "Restoring a backup" can be hit on a busy driver.** Of 1,000 plain `cp backup db/labels.log` under a driver that was taking puts, 8 left the restored log changed. The driver stopped with `storage`, as it does when the log is unharmed. In 7, the next start had an asset that wasn't in the backup, with no warning.
4. **Input that's cut short can change the wrong asset** (SPEC.md: the last line may lack its LF). If the sender of `del|pc10` dies after `del|pc1`, the driver deletes pc1, answers `ok` and exits 0.
5. **A driver that's waiting for the lock keeps to the old folder too.** This widens gap 2 above. After `mv db db.old; mv backup db`, the waiting driver opened the old inventory and answered a put with `ok`, and db doesn't have it.
6. **A folder named through one that's absent isn't created.** With no `new`, `tmp/main new/../db` stops with `storage` and "access is denied", and blames package.stet. It works after `mkdir -p new/../db`.
