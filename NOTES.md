# Notes

## Rules that must always hold
1. A label's count is the number of asset fields that name it, so an identifier that an asset still names is never freed. No identifier stands for two labels, and no label has two identifiers.
2. An asset reads back under its latest tag, with the labels and identifiers that a put or a rename last gave it. So a retag changes nothing but one asset's tag: no other asset, and no symbol.
3. A new label gets the least identifier that wasn't live before its put or rename, and a label that's live keeps its own. The one exception is a rename to a new label that leaves no field naming the old one, whose identifier the new one takes over.
4. A well-formed put is refused only when it's for a new asset and the table is full, and a full table never refuses a rename or a retag. A refusal changes nothing.
5. A change that was answered is never lost, and one that was interrupted, by a crash or a disk failure, is there wholly or not at all. So a rename is there for all of its assets or for none, and a retagged asset has its old tag or its new one, never both or neither.
6. Reopening or compacting never changes a later answer.
7. A damaged log is reported, and never repaired, cut or guessed at. A start never cuts more than 1,067 bytes off the log.
8. Within the limits that README.md gives, a running store never writes to or replaces a log that someone else has put in place or written to, and never answers a change that a restored folder lacks.
9. On a working disk, a store whose folder and log nothing else changes never stops with `storage`, in a compact or anywhere else.
10. A rename changes every field that it matches, and no other. Beforehand, `assets` with the same label and field lists exactly the assets that it matches.

## Other rules
- If a write or a sync fails, the driver doesn't answer that operation, prints `storage` and exits with 1.
- A start doesn't copy the log, so two chains of faults can leave a record that the next run can't tell from a saved one. In one, its sync fails, and the driver is killed or the disk fails again before it's cut off. In the other, the driver is killed before the sync, and the next start's own sync fails. A later power cut can then lose that record along with the changes just after it, or leave the log damaged. So after a disk failure, run `compact` first, which rewrites the log. A driver that's killed just then prints nothing, so on a failing disk, do that after a kill too.
- If the log's permissions don't let its owner read and write it, compact allows that on the new log for as long as it takes to open it. A kill just then leaves it allowed, and a change of permissions in that instant can be undone.
- If the driver's user can't give the new log the old one's group, the new group and everyone else get at most what both had.
- A record that crosses a 512-byte sector of the log is synced before its LF is written, so that a power cut can only leave a torn write. That change takes two syncs. A disk that leaves stray bytes in an unsynced sector could still leave an LF there, and so a damaged line.
- Fields are bytes, and needn't be UTF-8.
- The one argument is always the folder, even if it looks like an option.
- Opening a folder creates an empty `labels.log` if there's none, so the folder and the log have to be writable even for get, find, list and assets.
- The folder may be a symbolic link, but a `labels.log` that's one is refused with `storage`.
- If a store can't tell where its folder's name leads, as when a folder above it may no longer be searched, a change or a compact stops with `storage`. A name that leads to a file, or into a loop of links, leads to no other folder, so the store goes on.
- If standard input or output fails, the driver says so on standard error and exits with 1. A closed output pipe ends it quietly with 141.
