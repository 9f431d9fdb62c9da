# Notes

## Open questions
- **What should happen when a write or a sync fails?** SPEC.md only covers opening and reading. The driver doesn't answer that operation, prints `storage` and exits with 1. The change is then in the log wholly or not at all. In the library, the store lets go of the folder and fails every later call, and the caller opens a new one.
- **Should every start copy the log, to survive one more chain of faults?** If a sync fails, and the driver is killed or the disk fails again before that record is cut off, the next run can't tell it from a saved one. The same goes if the driver is killed before a sync, and the next start's own sync fails. A later power cut can then lose it along with the changes just after it, or leave the log damaged. Only rewriting the whole log at each start would prevent that, and SPEC.md only promises to survive a kill, so it isn't done. After a `storage` failure, run `compact` first, which rewrites the log. A driver that's killed just then prints nothing, so on a failing disk, do that after a kill too.
- **May two programs use one folder at once?** SPEC.md doesn't say. They would hand out the same identifier twice, so the second one waits until the first has closed the folder.
- **Should compact refuse if someone has replaced `labels.log` while the store is open,** as when restoring a backup? SPEC.md doesn't say. A put or a del then fails with `storage`, but compact writes the table in memory over that file. Refusing would protect the backup, but would no longer bring back a log that was removed by mistake. Stop the driver before restoring.
- **How will other tools call the library?** SPEC.md names no language. Today only a module of this project can, since `stet add` doesn't take it as a package, and nothing is exported to other languages. Other tools can run the driver. The alternative is to make it a package, with the driver as its command.

## Rules that must always hold
1. A label's count is the number of asset fields that name it, so an identifier that an asset still names is never freed.
2. An asset reads back with the labels that it was last given. No identifier stands for two labels, and no label has two identifiers.
3. A new label gets the least identifier that wasn't live before its put, and a label that's live keeps its own.
4. A well-formed put is refused only when it's for a new asset and the table is full. A refusal changes nothing.
5. A change that was answered is never lost, and one that was interrupted is there wholly or not at all.
6. Reopening or compacting never changes a later answer.
7. A damaged log is reported, and never repaired, cut or guessed at.

## Other rules
- A record that crosses a 512-byte sector of the log is synced before its LF is written, so that a power cut can only leave a torn write. That put or del takes two syncs. A disk that leaves stray bytes in an unsynced sector could still leave an LF there, and so a damaged line.
- Fields are bytes, and needn't be UTF-8. A CR before the LF is part of the last field, so that line is malformed.
- The one argument is always the folder, even if it looks like an option.
- Opening a folder creates an empty `labels.log` if there's none, so the folder and the log have to be writable even for get, find and list.
- The folder may be a symbolic link, but a `labels.log` that's one is refused with `storage`.
- An open store keeps to the folder that it opened, even if that's moved or its name is given to another.
- If standard input or output fails, the driver says so on standard error and exits with 1. A closed output pipe ends it quietly with 141.
