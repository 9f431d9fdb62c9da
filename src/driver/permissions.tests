// Compact's new log has the old one's last permissions (R7).
import file_details
import sim
import server/scenarios { CommandResult, main_host, read_file }
import ../main { finish, own_log, start_with_asset, with_driver }
import ./interference { Visit, log_on_disk }

fn mode_of(path: Path) -> Int? {
  main_host().run_function(() => file_details.metadata(path, follow: false))?.mode
}

test "a private log that was removed is written anew as private" with scenarios {
  with_driver(() => {
    driver = start_with_asset()
    expect mode_of("db/labels.log") == 0o644
    Visit.chmod(0o600).perform()
    scenarios.remove_file("db/labels.log")
    expect finish(driver, "compact\n") == CommandResult { stdout: "ok\n" }
    expect mode_of("db/labels.log") == 0o600
  })
}

test "a change of permissions while compact is writing lasts" with scenarios {
  (before, after) = each((0o644, 0o600), (0o600, 0o660))
  with_driver(() => {
    var operation = 1
    loop {
      scenarios.remove_file("db/labels.log")
      driver = start_with_asset()
      Visit.chmod(before).perform()
      (result, was_writing) = sim.pause_at_file_operation(
        operation,
        1m,
        () => finish(driver, "compact\n"),
        _ => {
          Visit.chmod(after).perform()
          read_file("db/labels.tmp") == own_log  // The first time, it has yet to be synced.
        },
      )
      expect result == CommandResult { stdout: "ok\n" } and was_writing is not none
      if was_writing == true { break }
      operation += 1
    }

    expect mode_of("db/labels.log") == after
  })
}

// The permissions are changed before each file operation in turn, and the old log may be removed
// then too. Only the few calls just before the rename may lose the change. A log that its owner
// can't write has two more such moments, as compact lends it that right and takes it back.
test "whenever the log's permissions are changed, that lasts, unless it's just before the rename"
    with scenarios {
  (before, after, instants) = each(
    (0o644, 0o600, 7),
    (0o600, 0o660, 7),
    (0o644, 0, 7),
    (0o444, 0o640, 9),
    (0, 0o660, 10),  // It takes one more call to make labels.tmp unreadable again.
  )
  is_removed = each(false, true)
  with_driver(() => {
    var operation = 1, lost = 0
    loop {
      scenarios.remove_file("db/labels.log")
      driver = start_with_asset()
      (old_inode, _) = log_on_disk()
      Visit.chmod(before).perform()
      (result, visited) = sim.pause_at_file_operation(
        operation,
        1m,
        () => finish(driver, "compact\n"),
        _ => {
          Visit.chmod(after).perform()
          if is_removed and log_on_disk().0 == old_inode { scenarios.remove_file("db/labels.log") }
        },
      )
      expect result == CommandResult { stdout: "ok\n" }
      if visited is none { break }
      if mode_of("db/labels.log") != after {
        expect mode_of("db/labels.log") == before
        lost += 1
      }

      operation += 1
    }

    expect lost == instants
  })
}

test "nobody else can open labels.tmp while a removed private log is written anew" with scenarios {
  with_driver(() => {
    var operation = 1
    loop {
      scenarios.remove_file("db/labels.log")
      driver = start_with_asset()
      Visit.chmod(0o600).perform()
      scenarios.remove_file("db/labels.log")
      (_, seen) = sim.pause_at_file_operation(
        operation,
        1m,
        () => finish(driver, "compact\n"),
        _ => [mode_of("db/labels.tmp"), mode_of("db/labels.log")],
      )
      modes = seen else break
      expect modes.all(mode => mode is none | some(0o600))
      operation += 1
    }
  })
}
