// What a start makes of a log that's whole, torn or damaged.
import server/scenarios { CommandResult, read_file, run_command }
import ../main { answers, own_log, with_driver }

const two_puts = "7d960919 put|pc1|3|web1|1|T14|2|HQ\n7dc6091c put|pc2|4|web2|1|T14|2|HQ\n"

// The longest record that there can be, without its LF.
fn longest_record() -> Text {
  (tag, h, m, l) = ("t".repeat(255), "h".repeat(255), "m".repeat(255), "l".repeat(255))
  "0877be18 put|{tag}|999999997|{h}|999999998|{m}|999999999|{l}"
}

// The driver has to report this line of the log, and leave the log as it is.
fn check_damaged(log: Str, number: Int) {
  with_driver([("db/labels.log", log)], () => {
    expect run_command("db", input: "assets\n")
      == CommandResult { exit_code: 3, stderr: "damaged line {number}\n" }
    expect read_file("db/labels.log") == log
  })
}

test "recovery replays renames with their recorded identifiers" with scenarios {
  log = """
    cc380cde put|a|7|pc1|2|unknown|2|unknown
    63740817 put|b|8|pc2|5|T14|3|HQ
    f30b0df1 rename|2|unknown|40|Store|location
    510d07a6 rename|3|HQ|40|Store
    73ef093a rename|40|Store|40|Depot
    90900aa9 rename|2|unknown|2|?|model
    3a7e0615 rename|5|T14|5|X1
    """  // The last line has no LF, so it's torn.
  with_driver([("db/labels.log", log)], () => {
    expect answers("assets\nlist\nput|c|n1|n2|n3\n")
      == "a|pc1|?|Depot\nb|pc2|T14|Depot\nend\n2|1|?\n5|1|T14\n7|1|pc1\n8|1|pc2\n40|2|Depot\nend\nok 1 3 4\n"
  })
}

test "recovery replays retags" with scenarios {
  log = """
    63280811 put|a|7|pc1|2|T14|3|HQ
    63560814 put|b|8|pc2|2|T14|3|HQ
    131603d0 retag|a|c
    131703cf retag|b|a
    131d03d3 retag|c|d
    """  // The last line has no LF, so it's torn.
  with_driver([("db/labels.log", log)], () => {
    expect answers("assets\nlist\nput|b|n1|n2|n3\n")
      == "a|pc2|T14|HQ\nc|pc1|T14|HQ\nend\n2|2|T14\n3|2|HQ\n7|1|pc1\n8|1|pc2\nend\nok 1 4 5\n"
  })
}

test "recovery cuts a torn write, and ignores labels.tmp" with scenarios {
  with_driver(
    [("db/labels.log", "404506fc put|a|7|h|7|h|7|h\n1234abcd del|"), ("db/labels.tmp", "junk\n")],
    () => {
      expect answers("find|h\nput|b|n|h|r\n") == "7|3|h\nok 1 7 2\n"
      expect answers("list\nget|a\n") == "1|1|n\n2|1|r\n7|4|h\nend\nh|h|h\n"
    },
  )
}

test "the longest record is a torn write if its LF was lost" with scenarios {
  with_driver([("db/labels.log", two_puts + longest_record() + "\0")], () => {
    expect answers("find|HQ\nput|pc3|web3|X1|HQ\n") == "2|2|HQ\nok 5 6 2\n"
    expect answers("retag|pc3|pc1\nassets\n")
      == "error taken\npc1|web1|T14|HQ\npc2|web2|T14|HQ\npc3|web3|X1|HQ\nend\n"
  })
}

test "an end that's longer than any record is a damaged line, and isn't cut off" with scenarios {
  (log, number) = each(
    (two_puts + "\0".repeat(4096), 3),
    (two_puts.repeat(20).replace("\n", "\r"), 1),
    (two_puts + longest_record() + "\0\0", 3),
    (two_puts + "25670515 retag|pc1|pc2\n0b7502b7 del|pc2\n" + "x".repeat(1200), 3),
  )
  with_driver([("db/labels.log", log), ("db/labels.tmp", "junk\n")], () => {
    for input in ["find|HQ\n", "compact\nassets\n"] {
      expect run_command("db", input: input)
        == CommandResult { exit_code: 3, stderr: "damaged line {number}\n" }
    }

    expect read_file("db/labels.log") == log and read_file("db/labels.tmp") == "junk\n"
  })
}

test "a damaged line stops the driver" with scenarios {
  log = "404506fc put|a|7|h|7|h|7|h\n404506fc put|b|7|h|7|h|7|h\n"
  with_driver([("db/labels.log", log), ("db/labels.tmp", "junk\n")], () => {
    expect run_command("db", input: "list\n")
      == CommandResult { exit_code: 3, stderr: "damaged line 2\n" }
    expect read_file("db/labels.log") == log and read_file("db/labels.tmp") == "junk\n"
  })
}

test "a put or a del that can't follow the earlier lines is damaged" with scenarios {
  (log, number) = each(
    ("404506fc put|a|7|h|7|h|7|h\n4135072c put|a|7|x|7|x|7|x\n", 2),
    ("{own_log}131503cf retag|a|b\n062a0213 del|a\njunk\ntorn", 3),
  )
  check_damaged(log, number)
}

test "a rename that can't follow the earlier lines is damaged" with scenarios {
  (log, number) = each(
    ("40bb071c put|a|1|x|1|x|2|y\n4e5d07f7 rename|1|x|1|z|host\n", 2),
    ("{own_log}2afb05bd rename|1|x|2|y\n2b0205bc rename|2|y|1|w\n", 3),
    ("{own_log}71f70992 rename|1|x|4|w|location\n", 2),
  )
  check_damaged(log, number)
}

test "a retag that can't follow the earlier lines is damaged" with scenarios {
  (log, number) = each(
    ("{own_log}131503cf retag|a|b\n131603d0 retag|a|c\n", 3),
    ("{own_log}131403ce retag|a|a\n", 2),
    ("{own_log}40d80721 put|b|1|x|2|y|3|z\n131503cf retag|a|b\n", 3),
  )
  check_damaged(log, number)
}

test "a folder or a log that can't be opened stops the driver" with scenarios {
  path = each("db", "db/labels.log/file")
  with_driver([(path, "not a folder")], () => {
    result = run_command("db", input: "list\n")
    expect result.exit_code == 1 and result.stdout == "" and result.stderr.starts_with("storage: ")
    expect read_file(path) == "not a folder"
  })
}
