// The driver's argument, and how it reads lines of any size.
import tasks
import server/scenarios { CommandResult, run_command, start_command }
import ../main { answers, answers_in_little_memory, exchange, with_driver }

test "the driver takes exactly one argument" with scenarios {
  with_driver(() => {
    expect run_command(each("", "db other"), input: each("", "list\n"))
      == CommandResult { exit_code: 2, stderr: "usage: labels FOLDER\n" }
  })
}

test "the argument is a folder, even if it looks like an option" with scenarios {
  with_driver(() => {
    expect run_command("--help", input: "put|a|x|y|z\nassets")
      == CommandResult { stdout: "ok 1 2 3\na|x|y|z\nend\n" }
  })
}

test "the driver goes on after a refusal, an empty line or a missing LF" with scenarios {
  with_driver(() => {
    expect answers("put|a|x||y\nput|a|x\n\nfrob\ndel|a\nget|\ncompact\nlist")
      == "error malformed\nerror malformed\nerror malformed\nerror missing\nerror malformed\nok\nend\n"
  })
}

test "nothing is trimmed from a line" with scenarios {
  lines = [
    "list\r",
    "\r",
    " list",
    "list|",
    "\u{feff}list",
    "put|a|x|y|z\r",
    "put|a|x|y|z|",
    "get|a|b",
  ]
  with_driver(() => {
    for line in lines { expect answers("{line}\n") == "error malformed\n" }
    expect answers("put| |x|x | x\nget| \n") == "ok 1 2 3\nx|x | x\n"
  })
}

test "each line is answered before the next one arrives" with scenarios {
  with_driver(() => {
    driver = start_command("db")
    exchange(driver, "put|a|x|x|y\nfin", "ok 1 1 2\n")
    exchange(driver, "d|x\n", "1|2|x\n")
    driver.close_input()
    expect driver.wait_for_exit(1s) == 0
  })
}

test "a line that's larger than memory is answered" {
  expect answers_in_little_memory("get|{"x".repeat(4 << 20)}\nlist\n") == "error long\nend\n"
}

// Each ~ stands for 2 MB of the filler.
test "no kind of line needs more memory, or gets another answer, for being huge" {
  (line, filler, answer) = each(
    ("put|~|x|y|z", "x", "long"),
    ("put|a|x|y|~", "é", "long"),
    ("put|~|~|~|~", "x", "long"),
    ("del|~", " ", "long"),
    ("find|~", "x", "long"),
    ("find|\r~", "x", "malformed"),
    ("find|~\r~", "x", "malformed"),
    ("find|~\r", "x", "malformed"),
    ("find|~", "\u{7f}", "malformed"),
    ("put|~||y|~", "x", "malformed"),
    ("put|~|x|~", "x", "malformed"),
    ("put|a|x|y|z|~", "x", "malformed"),
    ("put|a|x|y|z~", "|", "malformed"),
    ("put|a|x|y|~", "x|", "malformed"),
    ("assets|~|host", "x", "long"),
    ("assets|x|~host", "x", "malformed"),
    ("assets|x|host~", "x", "malformed"),
    ("rename|~|~|location", "x", "long"),
    ("rename|~|~|~", "x", "malformed"),
    ("rename|~|y|host|~", "x", "malformed"),
    ("retag|~|~", "x", "long"),
    ("retag|~|y|~", "x", "malformed"),
    ("list~", " ", "malformed"),
  )
  huge = line.replace("~", filler.repeat((2 << 20) / filler.size))
  expect answers_in_little_memory("{huge}\nlist\n{huge}") == "error {answer}\nend\nerror {answer}\n"
}

test "a line gets the same answer wherever it's split between reads" with scenarios {
  most = "x".repeat(255)
  (line, answer) = each(
    ("put|{most}|{most}|y|{most}", "ok 1 2 1"),
    ("put|a|x|y|{most}x", "error long"),
    ("put|a|{most}xx\r|y|z", "error malformed"),
    ("put|a|x|y|z|", "error malformed"),
  )
  with_driver(() => {
    driver = start_command("db")
    for at in 0..line.size {
      driver.type_text(line[at..at + 1])
      _ = tasks.sleep(1ms)
    }

    driver.close_input()
    expect driver.wait_for_exit(1s) == 0 and driver.stdout() == "{answer}\n"
  })
}
