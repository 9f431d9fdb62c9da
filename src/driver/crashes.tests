// Kills, power cuts and disk failures.
import server/scenarios {
  CommandResult, DiskFault, main_host, power_loss, run_command, set_disk_fault, start_command,
}
import ../main { answers, exchange, with_driver }
import ../model { Model, Operation, input_for, show_table }

const killed = 137

// What `show_table` should print after these operations.
fn state_after(operations: [Operation]) -> Text {
  var model = Model {}
  _ = model.answer_all(operations)
  model.answer_all(show_table)
}

// Checks the folder that a run of these operations has left. Returns true if it had to follow the
// advice in NOTES.md, for a record whose sync failed and that couldn't be cut off.
fn check_recovery(operations: [Operation], result: CommandResult) -> Bool {
  answered = result.stdout.count("\n")
  var model = Model {}
  expect result.stdout == model.answer_all(operations[..answered])

  // What a failed sync has lost in compact's labels.tmp needs no help.
  has_unsaved_record = operations.get(answered)
      is some(:put(_, _, _, _) | :del(_) | :rename(_, _, _) | :retag(_, _))
    and main_host().edit_disk(disk => disk.has_lost_writes())
  if has_unsaved_record {
    // Only the chain in NOTES.md may get here. Each try at the cut begins by asking for the size.
    expect Disk.sync_yielding returned :failed(_)
    expect result.exit_code == killed or Disk.size.calls.size == 2
    expect answers("compact\n") == "ok\n"
  }

  recovered = answers(input_for(show_table))
  expect recovered == state_after(operations.first_items(answered + 1))
    or (recovered == state_after(operations[..answered]) and not has_unsaved_record)

  // What recovery has shown must last too, and the log must take new records.
  power_loss()
  expect answers(input_for(show_table)) == recovered
  expect answers("put|e|x|y|z\n").starts_with("ok ")
  power_loss()
  expect answers("get|e\ndel|e\ncompact\n{input_for(show_table)}") == "x|y|z\nok\nok\n{recovered}"
  has_unsaved_record
}

// P4 and P8. The simulation kills the driver, cuts the power or fails the disk at each file
// operation.
test "whatever fails, every answered change is kept, and the next wholly or not at all"
    with scenarios {
  operations: List<Operation> = each(
    [:put(:a, :p, :p, :q), :put(:a, :r, :r, :q), :del(:a)],
    [:put(:b, :p, :q, :r), :put(:a, :s, :q, :r), :compact, :put(:b, :t, :q, :q)],
    [
      :put(:a, :p, :p, :q),
      :put(:b, :q, :p, :q),
      :rename(:p, :r, :model),  // a split
      :rename(:q, :r, none),    // a merge
      :rename(:r, :s, none),    // a takeover
    ],
    [:put(:a, :p, :p, :q), :put(:b, :r, :p, :q), :retag(:a, :c), :retag(:b, :a)],
  )

  with_driver(() => {
    result = simulate(() => run_command("db", input: input_for(operations)))
    _ = check_recovery(operations, result)
  })
}

// A short search seldom finds this chain, so it's written out.
test "compact saves a record whose sync failed and that couldn't be cut off" with scenarios {
  instead_of_cut = each(
    "crash(Disk.size, 1)",
    "error(Disk.size, 1, failed(other)), crash(Disk.size, 2)",
    "error(Disk.size, 1, failed(other)), error(Disk.size, 2, failed(other))",
  )
  faults = "error(Disk.sync_yielding, 4, failed(other)), {instead_of_cut}"
    + ", late_power_loss(after_failed_sync, 1)"
  operations: List<Operation> = [:put(:a, :p, :p, :q)]
  with_driver(() => {
    result = simulate(replay: faults, () => run_command("db", input: input_for(operations)))
    expect check_recovery(operations, result)
  })
}

test "a record whose sync failed is cut off, even if the first try at that fails" with scenarios {
  faults = "error(Disk.sync_yielding, 4, failed(other)), error(Disk.size, 1, failed(other))"
    + ", late_power_loss(after_failed_sync, 1)"
  with_driver(() => {
    result = simulate(replay: faults, () => run_command("db", input: "put|a|x|x|y\n"))
    expect result.exit_code == 1 and result.stdout == ""
    expect answers("list\n") == "end\n"
  })
}

test "whatever fails while a torn write is cut off, the earlier records are kept" with scenarios {
  with_driver(
    [
      ("db/labels.log", "404506fc put|a|7|h|7|h|7|h\n1234abcd del|a-long-tag-that-was-torn"),
      ("db/labels.tmp", "junk"),
    ],
    () => {
      printed = simulate(() => run_command("db", input: "put|b|h|h|h\ncompact\n")).stdout
      recovered = answers("list\n")
      expect recovered == "7|6|h\nend\n" or (printed == "" and recovered == "7|3|h\nend\n")
    },
  )
}

test "a change that can't be written isn't answered, and stops the driver" with scenarios {
  with_driver(() => {
    driver = start_command("db")
    exchange(driver, "put|a|x|x|y\n", "ok 1 1 2\n")
    set_disk_fault(each(DiskFault.full, DiskFault.error))
    driver.type_text(each("put|b|z|z|z\nlist\n", "rename|x|z\nlist\n", "retag|a|b\nlist\n"))
    expect driver.wait_for_exit(1s) == 1
    expect driver.stdout() == "ok 1 1 2\n" and driver.stderr().starts_with("storage: ")
    set_disk_fault(:ok)
    expect answers("list\nassets\n") == "1|2|x\n2|1|y\nend\na|x|x|y\nend\n"
  })
}
