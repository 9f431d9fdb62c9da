// Compact's new log has the old one's last permissions (R7).
import file_details
import server/scenarios { CommandResult, HostProcess, main_host, read_file }
import ../main { finish, own_log, start_with_asset, with_driver }
import ./interference { Visit, at_each_file_operation }

const compacted = CommandResult { stdout: "ok\n" }

fn mode_of(path: Path) -> Int? {
  main_host().run_function(() => file_details.metadata(path, follow: false))?.mode
}

fn start_with_mode(mode: Int) -> HostProcess {
  driver = start_with_asset()
  Visit.chmod(mode).perform()
  driver
}

test "a private log that was removed is written anew as private" with scenarios {
  with_driver(() => {
    driver = start_with_asset()
    expect mode_of("db/labels.log") == 0o644
    Visit.chmod(0o600).perform()
    scenarios.remove_file("db/labels.log")
    expect finish(driver, "compact\n") == compacted
    expect mode_of("db/labels.log") == 0o600
  })
}

test "a change of permissions while compact is writing lasts" with scenarios {
  (before, after) = each((0o644, 0o600), (0o600, 0o660))
  with_driver(() => {
    var modes = List<Int?>()
    _ = at_each_file_operation(
      () => start_with_mode(before),
      "compact\n",
      interfere: _ => {
        Visit.chmod(after).perform()
        read_file("db/labels.tmp") == own_log
      },
      check: (result, was_written) => {
        expect result == compacted
        if was_written { modes.push(mode_of("db/labels.log")) }
      },
    )

    expect modes[0] == after  // The first time, labels.tmp had yet to be synced.
  })
}

// The permissions are changed before each file operation in turn, and the old log may be removed
// then too. The change is lost once compact has read the log's mode, which is before these seven:
// - the four that finish copying the permissions, by reading the log's ACL, setting the owner of
//   labels.tmp, and reading that file's ACL and its mode
// - the two that check for a restore, by looking at the open log and at labels.log
// - the rename
//
// If the owner can't read the log, there's an eighth, which makes labels.tmp unreadable again. If
// the owner can't both read and write it, two more come after the rename: the chmod that lends
// those rights, and the one that takes them back.
test "whenever the log's permissions are changed, that lasts, unless it's just before the rename"
    with scenarios {
  (before, after, lost_up_to_rename, lost_later) = each(
    (0o644, 0o600, 7, 0),
    (0o600, 0o660, 7, 0),
    (0o644, 0, 7, 0),
    (0o444, 0o640, 7, 2),
    (0, 0o660, 8, 2),
  )
  is_removed = each(false, true)
  with_driver(() => {
    var up_to_rename = List<Int?>(), later = List<Int?>()  // the mode that each run left
    undisturbed = at_each_file_operation(
      () => start_with_mode(before),
      "compact\n",
      interfere: pause => {
        Visit.chmod(after).perform()
        if is_removed and not pause.has_new_log { scenarios.remove_file("db/labels.log") }
        pause.has_new_log
      },
      check: (result, had_new_log) => {
        expect result == compacted
        mode = mode_of("db/labels.log")
        expect mode == after or mode == before
        if had_new_log { later.push(mode) } else { up_to_rename.push(mode) }
      },
    )

    expect undisturbed == compacted
    expect up_to_rename.count(mode => mode == before) == lost_up_to_rename
    expect up_to_rename.last_items(lost_up_to_rename).all(mode => mode == before)
    expect later.count(mode => mode == before) == lost_later
  })
}

test "nobody else can open labels.tmp while a removed private log is written anew" with scenarios {
  with_driver(() => {
    _ = at_each_file_operation(
      () => {
        driver = start_with_mode(0o600)
        scenarios.remove_file("db/labels.log")
        driver
      },
      "compact\n",
      interfere: _ => [mode_of("db/labels.tmp"), mode_of("db/labels.log")],
      check: (_, modes) => { expect modes.all(mode => mode is none | some(0o600)) },
    )
  })
}
