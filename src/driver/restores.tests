// The driver stops if its log or its folder is restored, and only then (R8 and R13).
import io
import tasks
import server/scenarios { CommandResult, main_host, read_file, start_command }
import ../main {
  answers, backup, backup_list, exchange, finish, own_log, start_with_asset, with_driver,
}
import ./interference { Restore, Visit, at_each_file_operation, log_on_disk }

const same_size_log = "40600709 put|b|1|p|2|q|3|r\n"

const refused = CommandResult {
  exit_code: 1,
  stderr: "storage: \"db/labels.log\": it has changed since it was read\n",
}

// Moves db to db.old, and a folder that has `backup` into its place.
fn restore_folder() {
  scenarios.write_file("backup/labels.log", backup)
  main_host().run_function(() => {
    io.rename("db", "db.old")
    io.rename("backup", "db")
  })
}

// Checks a run that began with the asset a, and put b between two compacts.
fn check_both_assets_saved(result: CommandResult) {
  expect result == CommandResult { stdout: "ok\nok 1 2 4\nok\n" }
  Visit.chmod(0o644).perform()
  expect answers("get|a\nget|b\n") == "x|y|z\nx|y|w\n"
}

test "compact leaves a restored log alone, and the next start recovers from it" with scenarios {
  (restore, question, answer) = each(
    (Restore.move_over(backup), "list", backup_list),
    (Restore.copy_over(backup), "list", backup_list),
    (Restore.move_over(same_size_log), "get|b", "p|q|r\n"),
    (Restore.copy_over(""), "list", "end\n"),
  )
  with_driver(() => {
    driver = start_with_asset()
    restore.perform()
    restored = read_file("db/labels.log")
    expect finish(driver, "compact\n") == refused
    expect read_file("db/labels.log") == restored
    expect answers(question) == answer
  })
}

test "a put, a rename or a retag leaves a restored log alone" with scenarios {
  restore = each(
    Restore.move_over(same_size_log),
    Restore.copy_over(backup),
    Restore.add("062a0213 del|a\n"),
  )
  with_driver(() => {
    driver = start_with_asset()
    restore.perform()
    restored = read_file("db/labels.log")
    expect finish(driver, each("put|b|x|y|w\n", "rename|x|w\n", "retag|a|b\n")) == refused
    expect read_file("db/labels.log") == restored
  })
}

test "no operation spoils a restored log of the same length" with scenarios {
  line = each("put|pc3|web1|T14|HQ", "del|pc3", "rename|HQ|Lab", "retag|pc3|pc4", "compact")
  with_driver(() => {
    driver = start_command("db")
    exchange(driver, "put|pc1|web1|T14|HQ\nretag|pc1|pc2\n", "ok 1 2 3\nok\n")
    saved = read_file("db/labels.log") else panic("there is no log")
    exchange(driver, "compact\nretag|pc2|pc3\n", "ok\nok\n")
    expect read_file("db/labels.log")?.size == saved.size
    Restore.copy_over(saved).perform()

    exchange(
      driver,
      "get|pc3\nretag|pc3|pc3\nrename|HQ|HQ\ndel|pc2\n",
      "web1|T14|HQ\nok\nok 3 0\nerror missing\n",
    )
    expect finish(driver, "{line}\nlist\n") == refused
    expect read_file("db/labels.log") == saved
    expect answers("assets\n") == "pc2|web1|T14|HQ\nend\n"
  })
}

// The log is restored before each file operation in turn. Only one of each compact's, its rename,
// may lose it. The second compact shows whether the first has taken the restored log for its own.
test "whenever the log is restored, it's kept, unless that's just before a rename" with scenarios {
  restore = each(
    Restore.move_over(backup),
    Restore.move_over(same_size_log),
    Restore.move_over(own_log),
    Restore.copy_over(backup),
    Restore.copy_over(same_size_log),
    Restore.copy_over(""),
    Restore.add("062a0213 del|a\n"),
  )
  with_driver(() => {
    var outcomes = List<CommandResult?>()  // It's none if the restored log was lost.
    _ = at_each_file_operation(
      start_with_asset,
      "compact\ncompact\n",
      interfere: _ => {
        restore.perform()
        log_on_disk()
      },
      check: (result, restored) => {
        outcomes.push(if log_on_disk() == restored { result } else { none })
      },
    )

    expect outcomes.count(outcome => outcome is none) == 2
    outcomes.dedup()
    second_refused = CommandResult { ..refused, stdout: "ok\n" }
    finished = CommandResult { stdout: "ok\nok\n" }
    expect outcomes == [refused, none, refused, second_refused, none, second_refused, finished]
  })
}

// The log is overwritten, at whatever length it has just then, before each file operation in turn.
// Those are of a change, and of a compact that shows whether the change took the copy for its
// own. The copy is spoiled at two moments before each write, two after it, and compact's rename.
test "whenever the log is overwritten, that's kept, unless it's in the instant of a write"
    with scenarios {
  long = "x".repeat(255)
  (line, writes) = each(
    ("put|b|x|y|w", 1),
    ("put|b|{long}|{long}|w", 2),  // It crosses a sector.
    ("del|a", 1),
    ("rename|x|w", 1),
    ("retag|a|b", 1),
  )
  with_driver(() => {
    var spoiled = 0
    _ = at_each_file_operation(
      start_with_asset,
      "{line}\ncompact\n",
      interfere: pause => {
        (_, some(log)) = log_on_disk() else panic("there is no log")
        Restore.copy_over("#".repeat(log.size)).perform()
        (log_on_disk(), pause.stdout.lines().size - 1)
      },
      check: (result, (restored, answered)) => {
        if log_on_disk() != restored {
          spoiled += 1
        } else if answered == 0 {
          expect result == refused  // The change isn't in the log, so it mustn't be answered.
        }
      },
    )

    expect spoiled == 4 * writes + 1
  })
}

// Besides compact's rename, the start's cut of a torn write may spoil a copy that comes just
// before. The cut looks at the log's time and then at its length, so one of the same length has two
// such moments.
test "compact keeps a log that's restored during the start" with scenarios {
  torn_log = "{own_log}062a0213 del"
  (restore, log, instants) = each(
    (Restore.move_over(backup), torn_log, 1),
    (Restore.copy_over(backup), torn_log, 2),
    (Restore.copy_over(backup), own_log + "x".repeat(backup.size - own_log.size), 3),
    (Restore.copy_over(backup), "{own_log}607808b3 put|bcdef|1|x|2|y|3|z\n", 1),
  )
  with_driver(() => {
    var lists = List<Text>()
    _ = at_each_file_operation(
      () => {
        scenarios.write_file("db/labels.log", log)
        start_command("db")
      },
      "compact\n",
      interfere: _ => restore.perform(),
      check: (_, _) => lists.push(answers("list\n")),
    )

    expect lists.count(list => list != backup_list) == instants
  })
}

test "after the folder is restored, a change stops the driver, even one that was waiting"
    with scenarios {
  line = each("put|b|x|y|w", "del|a", "rename|x|w", "retag|a|b", "compact")
  is_waiting = each(false, true)
  with_driver(() => {
    first = start_with_asset()
    driver = if is_waiting { start_command("db") } else { first }
    _ = tasks.sleep(100ms)
    restore_folder()
    if is_waiting { expect finish(first, "") == CommandResult {} }

    exchange(driver, "get|a\nretag|a|a\nrename|x|x\ndel|k1\n", "x|y|z\nok\nok 1 0\nerror missing\n")
    result = finish(driver, "{line}\nlist\n")
    expect result.exit_code == 1 and result.stdout == ""
    expect result.stderr.ends_with("storage: \"db\": it has changed since it was read\n")
    expect read_file("db/labels.log") == backup and read_file("db.old/labels.log") == own_log
    expect answers("list\n") == backup_list
  })
}

test "puts, dels and earlier compacts don't make compact refuse" with scenarios {
  with_driver(() => {
    expect answers(
      "compact\ncompact\nput|a|x|y|z\ncompact\nput|b|x|y|w\ndel|a\ncompact\ncompact\nlist\n"
    ) == "ok\nok\nok 1 2 3\nok\nok 1 2 4\nok\nok\nok\n1|1|x\n2|1|y\n4|1|w\nend\n"
    expect answers("compact\nget|a\nput|c|n|y|w\ncompact\nget|b\n")
      == "ok\nerror missing\nok 3 2 4\nok\nx|y|w\n"
  })
}

test "cutting off a torn write doesn't make compact refuse" with scenarios {
  with_driver([("db/labels.log", "{backup}0882024e del|k1"), ("db/labels.tmp", own_log)], () => {
    expect answers("compact\nlist\n") == "ok\n{backup_list}"
    expect answers("del|k1\ndel|k2\ndel|k2\ncompact\ncompact\nlist\nput|a|x|x|x\ncompact\nfind|x\n")
      == "ok\nok\nerror missing\nok\nok\nend\nok 1 1 1\nok\n1|3|x\n"
  })
}

test "a record that spans sectors, or a refused put, doesn't make compact refuse" with scenarios {
  (h, m, n) = ("h".repeat(255), "m".repeat(255), "n".repeat(255))
  with_driver(() => {
    expect answers(
      "put|a|{h}|{m}|HQ\ncompact\nput|b|{h}|{n}|HQ\nput|c|{h}h|m|HQ\ncompact\nfind|HQ\n"
    ) == "ok 1 2 3\nok\nok 1 4 3\nerror long\nok\n3|2|HQ\n"
  })
}

// The visit comes before each file operation in turn. The modes give the owner each mix of reading
// and writing.
test "whenever the log is read, linked to or given other permissions, compact works"
    with scenarios {
  visit = each(
    Visit.read_log,
    Visit.hard_link,
    Visit.chmod(0o600),
    Visit.chmod(0o444),
    Visit.chmod(0o200),
    Visit.chmod(0),
  )
  with_driver(() => {
    undisturbed = at_each_file_operation(
      start_with_asset,
      "compact\nput|b|x|y|w\ncompact\n",
      interfere: _ => visit.perform(),
      check: (result, _) => check_both_assets_saved(result),
    )
    check_both_assets_saved(undisturbed)
  })
}

test "compact writes a removed log anew" with scenarios {
  with_driver(() => {
    driver = start_with_asset()
    scenarios.remove_file("db/labels.log")
    expect finish(driver, "compact\nput|b|x|y|w\n") == CommandResult { stdout: "ok\nok 1 2 4\n" }
    expect answers("get|a\n") == "x|y|z\n"
  })
}

test "compact writes a log anew that's removed at any time before its rename" with scenarios {
  with_driver(() => {
    var tries = 0
    _ = at_each_file_operation(
      start_with_asset,
      "compact\n",
      interfere: pause => {
        scenarios.remove_file("db/labels.log")
        pause.has_new_log
      },
      check: (result, was_too_late) => {
        if was_too_late { return }
        expect result == CommandResult { stdout: "ok\n" } and read_file("db/labels.log") == own_log
        tries += 1
      },
    )

    expect tries >= 10  // It takes more than that to write labels.tmp.
  })
}
