// These tests run the real main on a simulated machine.
import file_details
import io
import random
import sim
import server/scenarios {
  CommandResult, DiskFault, HostProcess, becomes_true, check_concurrent, main_host, power_loss,
  read_file, run_command, set_disk_fault, start_command,
}
import system { FakeDisk, FakeStdin, FakeStdout }
import tasks
import ./model { Cell, Field, Model, Operation, Tag, Word }

fn with_driver(files: [(Str, [u8])] = [], scene: fn()) {
  scenarios.run(main, autostart: false, files: files, scene)
}

test "the driver takes exactly one argument" with scenarios {
  with_driver(() => {
    expect run_command(each("", "db other"), input: each("", "list\n"))
      == CommandResult { exit_code: 2, stderr: "usage: labels FOLDER\n" }
  })
}

test "the argument is a folder, even if it looks like an option" with scenarios {
  with_driver(() => {
    expect run_command("--help", input: "put|a|x|y|z\nassets")
      == CommandResult { stdout: "ok 1 2 3\na|x|y|z\nend\n" }
  })
}

// Runs the driver on the folder db, and returns what it printed.
fn answers(input: [u8]) -> Text {
  result = run_command("db", input: input)
  expect result.exit_code == 0 and result.stderr == ""
  result.stdout
}

test "assets share their labels, across runs" with scenarios {
  with_driver(() => {
    expect answers("put|pc1|web1|T14|HQ\nput|pc2|web2|T14|HQ\nlist\n")
      == "ok 1 2 3\nok 4 2 3\n1|1|web1\n2|2|T14\n3|2|HQ\n4|1|web2\nend\n"
    expect answers("del|pc1\nput|pc3|web3|T14|Lab 2\nget|pc2\ncompact\n")
      == "ok\nok 1 2 5\nweb2|T14|HQ\nok\n"
    expect answers("list\nget|pc1\n")
      == "1|1|web3\n2|2|T14\n3|1|HQ\n4|1|web2\n5|1|Lab 2\nend\nerror missing\n"
  })
}

test "an identifier is free only after the put that drops it" with scenarios {
  with_driver(() => {
    expect answers("put|a|x|x|y\nfind|x\nput|a|z|z|y\nfind|x\nput|b|Y|y|z\nput|b|Y|y|z\nlist\n")
      == "ok 1 1 2\n1|2|x\nok 3 3 2\nerror missing\nok 1 2 3\nok 1 2 3\n1|1|Y\n2|2|y\n3|3|z\nend\n"
  })
}

test "the driver goes on after a refusal, an empty line or a missing LF" with scenarios {
  with_driver(() => {
    expect answers("put|a|x||y\nput|a|x\n\nfrob\ndel|a\nget|\ncompact\nlist")
      == "error malformed\nerror malformed\nerror malformed\nerror missing\nerror malformed\nok\nend\n"
  })
}

test "nothing is trimmed from a line" with scenarios {
  lines = [
    "list\r",
    "\r",
    " list",
    "list|",
    "\u{feff}list",
    "put|a|x|y|z\r",
    "put|a|x|y|z|",
    "get|a|b",
  ]
  with_driver(() => {
    for line in lines { expect answers("{line}\n") == "error malformed\n" }
    expect answers("put| |x|x | x\nget| \n") == "ok 1 2 3\nx|x | x\n"
  })
}

test "a field may have 255 bytes" with scenarios {
  most = "x".repeat(255)
  with_driver(() => {
    expect answers("put|{most}|{most}|y|z\nput|a|x|{most}x|z\nput|{most}x|x||z\nfrob|{most}x\n")
      == "ok 1 2 3\nerror long\nerror malformed\nerror malformed\n"
    expect answers("get|{most}\n") == "{most}|y|z\n"
  })
}

test "fields are compared, sorted and measured as bytes" with scenarios {
  with_driver(() => {
    expect answers(
      "put|é|x|x | x\nput|z|x|X|Zürich\nput| |x|x|x\nassets\n"
        + "list\r\nput|a|x|y|z\r\nfind|x\u{7f}\n"
        + "put|a|x|x|{"é".repeat(128)}\nput|a|x|x|{"é".repeat(127)}e\nfind|x\n"
    )
      == "ok 1 2 3\nok 1 4 5\nok 1 1 1\n |x|x|x\nz|x|X|Zürich\né|x|x | x\nend\n"
        + "error malformed\n".repeat(3)
        + "error long\nok 1 1 6\n1|7|x\n"
  })
}

const site = "put|pc2|web2|t14|HQ\nput|pc10|web1|T14|HQ\nput|PC3|HQ|T14|Lab\nput|pc4|Lab|X1|Lab\n"

test "assets lists those that name a label, each once, in bytewise tag order" with scenarios {
  (pc3, pc10) = ("PC3|HQ|T14|Lab\n", "pc10|web1|T14|HQ\n")
  (pc2, pc4) = ("pc2|web2|t14|HQ\n", "pc4|Lab|X1|Lab\n")
  with_driver(() => {
    expect answers("assets\n{site}") == "end\nok 1 2 3\nok 4 5 3\nok 3 5 6\nok 6 7 6\n"
    log = read_file("db/labels.log")
    expect answers("assets\n") == "{pc3}{pc10}{pc2}{pc4}end\n"
    expect answers("assets|HQ\n") == "{pc3}{pc10}{pc2}end\n"
    expect answers("assets|HQ|location\n") == "{pc10}{pc2}end\n"
    expect answers("assets|Lab\n") == "{pc3}{pc4}end\n"
    expect answers("assets|HQ|model\nassets|pc2\n") == "error missing\nerror missing\n"
    expect read_file("db/labels.log") == log
  })
}

test "assets gives the first refusal that applies, and no end" with scenarios {
  long = "n".repeat(256)
  cases: List<(Text, Text)> = [
    ("assets|", "malformed"),
    ("assets|x|", "malformed"),
    ("assets||host", "malformed"),
    ("assets|x|Host", "malformed"),
    ("assets|x|host|model", "malformed"),
    ("assets|x|{long}", "malformed"),
    ("assets|{long}|tag", "malformed"),
    ("assets|{long}|host", "long"),
    ("assets|x|location", "missing"),
  ]
  with_driver(() => {
    expect answers("put|a|x|x|y\n") == "ok 1 1 2\n"
    for (line, reason) in cases { expect answers("{line}\n") == "error {reason}\n" }
  })
}

test "labels are renamed, merged and split, across runs" with scenarios {
  with_driver(() => {
    _ = answers(site)
    expect answers(
      "rename|Lab|Annex\nfind|Lab\nrename|t14|T14\nfind|T14\nrename|HQ|Berlin|location\nfind|HQ\n"
        + "rename|HQ|gw1|host\nget|PC3\nrename|Annex|Berlin|location\nput|pc5|HQ|X1|Lab\n"
    )
      == "ok 6 3\nerror missing\nok 5 1\n5|3|T14\nok 2 2\n3|1|HQ\n"
        + "ok 3 1\ngw1|T14|Annex\nok 2 2\nok 8 7 9\n"
    expect answers(
      "list\nrename|Annex|web1\ncompact\nput|pc6|new|X1|Berlin\n"
        + "rename|X1|X1 Carbon|model\nassets|Berlin|location\n"
    ).lines()
      == [
        "1|1|web2",
        "2|4|Berlin",
        "3|1|gw1",
        "4|1|web1",
        "5|3|T14",
        "6|1|Annex",
        "7|2|X1",
        "8|1|HQ",
        "9|1|Lab",
        "end",
        "ok 4 1",
        "ok",
        "ok 6 7 2",
        "ok 7 3",
        "PC3|gw1|T14|Berlin",
        "pc10|web1|T14|Berlin",
        "pc2|web2|T14|Berlin",
        "pc4|web1|X1 Carbon|Berlin",
        "pc6|new|X1 Carbon|Berlin",
        "end",
      ]
  })
}

test "rename gives the first refusal that applies, and writes only if it changes a field"
    with scenarios {
  (most, long) = ("n".repeat(255), "n".repeat(256))
  cases: List<(Text, Text)> = [
    ("rename|x|x", "ok 1 0"),
    ("rename|x|x|model", "ok 1 0"),
    ("rename|x|x|location", "error missing"),
    ("rename|q|q", "error missing"),
    ("rename|a|b", "error missing"),
    ("rename|x", "error malformed"),
    ("rename|x|", "error malformed"),
    ("rename|x|z|", "error malformed"),
    ("rename|q|z|Host", "error malformed"),
    ("rename|x|z|host|model", "error malformed"),
    ("rename|q|{long}", "error long"),
    ("rename|{long}|{long}", "error long"),
    ("rename|x|{long}|tag", "error malformed"),
  ]
  with_driver(() => {
    expect answers("put|a|x|x|y\n") == "ok 1 1 2\n"
    for (line, answer) in cases { expect answers("{line}\n") == "{answer}\n" }
    expect read_file("db/labels.log") == "40bb071c put|a|1|x|1|x|2|y\n"
    expect answers("assets\nrename|x|y\nlist\nrename|y|{most}|model\nfind|y\n")
      == "a|x|x|y\nend\nok 2 2\n2|3|y\nend\nok 1 1\n2|2|y\n"
  })
}

test "assets are known by their new tags, across runs" with scenarios {
  symbols = "1|1|web1\n2|2|T14\n3|2|HQ\n4|1|web2\nend\n"
  with_driver(() => {
    expect answers(
      "put|pc1|web1|T14|HQ\nput|pc2|web2|T14|HQ\nlist\n"
        + "retag|pc1|pc9\nget|pc9\nget|pc1\nlist\nassets\n"
    )
      == "ok 1 2 3\nok 4 2 3\n{symbols}"
        + "ok\nweb1|T14|HQ\nerror missing\n{symbols}pc2|web2|T14|HQ\npc9|web1|T14|HQ\nend\n"
    expect answers(
      "get|pc9\nput|pc1|web3|X1|HQ\nretag|pc9|PC9\ncompact\nrename|T14|T16\nretag|pc2|HQ\nfind|HQ\n"
    ) == "web1|T14|HQ\nok 5 6 3\nok\nok\nok 2 2\nok\n3|3|HQ\n"
    expect answers(
      "assets|T16\nretag|HQ|pc2\nget|pc2\ndel|PC9\n"
        + "retag|PC9|pc9\nretag|pc1|PC9\nput|PC9|web4|X1|HQ\nlist\n"
    )
      == "HQ|web2|T16|HQ\nPC9|web1|T16|HQ\nend\nok\nweb2|T16|HQ\nok\n"
        + "error missing\nok\nok 1 6 3\n1|1|web4\n2|1|T16\n3|2|HQ\n4|1|web2\n6|1|X1\nend\n"
  })
}

test "retag gives the first refusal that applies, and writes only if the tag changes"
    with scenarios {
  (most, long) = ("n".repeat(255), "n".repeat(256))
  cases: List<(Text, Text)> = [
    ("retag|a|a", "ok"),
    ("retag|q|q", "error missing"),
    ("retag|x|z", "error missing"),
    ("retag|a", "error malformed"),
    ("retag|a|", "error malformed"),
    ("retag|a|b|host", "error malformed"),
    ("retag|a|b\tc", "error malformed"),
    ("retag|q|{long}", "error long"),
    ("retag|{long}|a", "error long"),
    ("retag|{long}|", "error malformed"),
  ]
  with_driver(() => {
    expect answers("put|a|x|x|y\n") == "ok 1 1 2\n"
    for (line, answer) in cases { expect answers("{line}\n") == "{answer}\n" }
    expect read_file("db/labels.log") == "40bb071c put|a|1|x|1|x|2|y\n"
    expect answers("retag|a|{most}\nassets\n") == "ok\n{most}|x|x|y\nend\n"
  })
}

test "a retag can't take another asset's tag until that one is deleted" with scenarios {
  with_driver(() => {
    _ = answers("put|a|x|x|y\nput|b|z|z|y\n")
    log = read_file("db/labels.log")
    expect answers("retag|a|b\nassets\nlist\n")
      == "error taken\na|x|x|y\nb|z|z|y\nend\n1|2|x\n2|2|y\n3|2|z\nend\n"
    expect read_file("db/labels.log") == log
    expect answers("del|b\nretag|a|b\nassets\n") == "ok\nok\nb|x|x|y\nend\n"
  })
}

test "recovery cuts a torn write, and ignores labels.tmp" with scenarios {
  with_driver(
    [("db/labels.log", "404506fc put|a|7|h|7|h|7|h\n1234abcd del|"), ("db/labels.tmp", "junk\n")],
    () => {
      expect answers("find|h\nput|b|n|h|r\n") == "7|3|h\nok 1 7 2\n"
      expect answers("list\nget|a\n") == "1|1|n\n2|1|r\n7|4|h\nend\nh|h|h\n"
    },
  )
}

test "the gaps between recorded identifiers are filled in order, across a compact" with scenarios {
  with_driver([("db/labels.log", "777908da put|a|2|p|999999999|q|5|r\n")], () => {
    expect answers("put|a|r|p|q\nput|b|s|t|u\nput|c|v|q|q\ndel|b\nrename|q|w|model\ncompact\n")
      == "ok 5 2 999999999\nok 1 3 4\nok 6 999999999 999999999\nok\nok 1 1\nok\n"
    expect answers("put|d|n1|n2|n3\nrename|q|far\nlist\n")
      == "ok 3 4 7\nok 999999999 2\n"
        + "1|1|w\n2|1|p\n3|1|n1\n4|1|n2\n5|1|r\n6|1|v\n7|1|n3\n999999999|2|far\nend\n"
  })
}

test "puts, dels and earlier compacts don't make compact refuse" with scenarios {
  with_driver(() => {
    expect answers(
      "compact\ncompact\nput|a|x|y|z\ncompact\nput|b|x|y|w\ndel|a\ncompact\ncompact\nlist\n"
    ) == "ok\nok\nok 1 2 3\nok\nok 1 2 4\nok\nok\nok\n1|1|x\n2|1|y\n4|1|w\nend\n"
    expect answers("compact\nget|a\nput|c|n|y|w\ncompact\nget|b\n")
      == "ok\nerror missing\nok 3 2 4\nok\nx|y|w\n"
  })
}

const own_log = "40cb0720 put|a|1|x|2|y|3|z\n"
const backup = "4aed0762 put|k1|1|h1|2|m|3|l\n4b280767 put|k2|4|h2|2|m|3|l\n"
const backup_list = "1|1|h1\n2|2|m\n3|2|l\n4|1|h2\nend\n"

test "cutting off a torn write doesn't make compact refuse" with scenarios {
  with_driver([("db/labels.log", "{backup}0882024e del|k1"), ("db/labels.tmp", own_log)], () => {
    expect answers("compact\nlist\n") == "ok\n{backup_list}"
    expect answers("del|k1\ndel|k2\ndel|k2\ncompact\ncompact\nlist\nput|a|x|x|x\ncompact\nfind|x\n")
      == "ok\nok\nerror missing\nok\nok\nend\nok 1 1 1\nok\n1|3|x\n"
  })
}

test "a record that spans sectors, or a refused put, doesn't make compact refuse" with scenarios {
  (h, m, n) = ("h".repeat(255), "m".repeat(255), "n".repeat(255))
  with_driver(() => {
    expect answers(
      "put|a|{h}|{m}|HQ\ncompact\nput|b|{h}|{n}|HQ\nput|c|{h}h|m|HQ\ncompact\nfind|HQ\n"
    ) == "ok 1 2 3\nok\nok 1 4 3\nerror long\nok\n3|2|HQ\n"
  })
}

test "a damaged line stops the driver" with scenarios {
  log = "404506fc put|a|7|h|7|h|7|h\n404506fc put|b|7|h|7|h|7|h\n"
  with_driver([("db/labels.log", log), ("db/labels.tmp", "junk\n")], () => {
    expect run_command("db", input: "list\n")
      == CommandResult { exit_code: 3, stderr: "damaged line 2\n" }
    expect read_file("db/labels.log") == log and read_file("db/labels.tmp") == "junk\n"
  })
}

const two_puts = "7d960919 put|pc1|3|web1|1|T14|2|HQ\n7dc6091c put|pc2|4|web2|1|T14|2|HQ\n"

// The longest record that there can be, without its LF.
fn longest_record() -> Text {
  (tag, h, m, l) = ("t".repeat(255), "h".repeat(255), "m".repeat(255), "l".repeat(255))
  "0877be18 put|{tag}|999999997|{h}|999999998|{m}|999999999|{l}"
}

test "an end that's longer than any record is a damaged line, and isn't cut off" with scenarios {
  (log, number) = each(
    (two_puts + "\0".repeat(4096), 3),
    (two_puts.repeat(20).replace("\n", "\r"), 1),
    (two_puts + longest_record() + "\0\0", 3),
    (two_puts + "25670515 retag|pc1|pc2\n0b7502b7 del|pc2\n" + "x".repeat(1200), 3),
  )
  with_driver([("db/labels.log", log), ("db/labels.tmp", "junk\n")], () => {
    for input in ["find|HQ\n", "compact\nassets\n"] {
      expect run_command("db", input: input)
        == CommandResult { exit_code: 3, stderr: "damaged line {number}\n" }
    }

    expect read_file("db/labels.log") == log and read_file("db/labels.tmp") == "junk\n"
  })
}

test "the longest record is a torn write if its LF was lost" with scenarios {
  with_driver([("db/labels.log", two_puts + longest_record() + "\0")], () => {
    expect answers("find|HQ\nput|pc3|web3|X1|HQ\n") == "2|2|HQ\nok 5 6 2\n"
    expect answers("retag|pc3|pc1\nassets\n")
      == "error taken\npc1|web1|T14|HQ\npc2|web2|T14|HQ\npc3|web3|X1|HQ\nend\n"
  })
}

// The driver has to report this line of the log, and leave the log as it is.
fn check_damaged(log: Str, number: Int) {
  with_driver([("db/labels.log", log)], () => {
    expect run_command("db", input: "assets\n")
      == CommandResult { exit_code: 3, stderr: "damaged line {number}\n" }
    expect read_file("db/labels.log") == log
  })
}

test "a put or a del that can't follow the earlier lines is damaged" with scenarios {
  (log, number) = each(
    ("404506fc put|a|7|h|7|h|7|h\n4135072c put|a|7|x|7|x|7|x\n", 2),
    ("{own_log}131503cf retag|a|b\n062a0213 del|a\njunk\ntorn", 3),
  )
  check_damaged(log, number)
}

test "recovery replays renames with their recorded identifiers" with scenarios {
  log = """
    cc380cde put|a|7|pc1|2|unknown|2|unknown
    63740817 put|b|8|pc2|5|T14|3|HQ
    f30b0df1 rename|2|unknown|40|Store|location
    510d07a6 rename|3|HQ|40|Store
    73ef093a rename|40|Store|40|Depot
    90900aa9 rename|2|unknown|2|?|model
    3a7e0615 rename|5|T14|5|X1
    """  // The last line has no LF, so it's torn.
  with_driver([("db/labels.log", log)], () => {
    expect answers("assets\nlist\nput|c|n1|n2|n3\n")
      == "a|pc1|?|Depot\nb|pc2|T14|Depot\nend\n2|1|?\n5|1|T14\n7|1|pc1\n8|1|pc2\n40|2|Depot\nend\nok 1 3 4\n"
  })
}

test "a rename that can't follow the earlier lines is damaged" with scenarios {
  (log, number) = each(
    ("40bb071c put|a|1|x|1|x|2|y\n4e5d07f7 rename|1|x|1|z|host\n", 2),
    ("{own_log}2afb05bd rename|1|x|2|y\n2b0205bc rename|2|y|1|w\n", 3),
    ("{own_log}71f70992 rename|1|x|4|w|location\n", 2),
  )
  check_damaged(log, number)
}

test "recovery replays retags" with scenarios {
  log = """
    63280811 put|a|7|pc1|2|T14|3|HQ
    63560814 put|b|8|pc2|2|T14|3|HQ
    131603d0 retag|a|c
    131703cf retag|b|a
    131d03d3 retag|c|d
    """  // The last line has no LF, so it's torn.
  with_driver([("db/labels.log", log)], () => {
    expect answers("assets\nlist\nput|b|n1|n2|n3\n")
      == "a|pc2|T14|HQ\nc|pc1|T14|HQ\nend\n2|2|T14\n3|2|HQ\n7|1|pc1\n8|1|pc2\nend\nok 1 4 5\n"
  })
}

test "a retag that can't follow the earlier lines is damaged" with scenarios {
  (log, number) = each(
    ("{own_log}131503cf retag|a|b\n131603d0 retag|a|c\n", 3),
    ("{own_log}131403ce retag|a|a\n", 2),
    ("{own_log}40d80721 put|b|1|x|2|y|3|z\n131503cf retag|a|b\n", 3),
  )
  check_damaged(log, number)
}

test "a folder or a log that can't be opened stops the driver" with scenarios {
  path = each("db", "db/labels.log/file")
  with_driver([(path, "not a folder")], () => {
    result = run_command("db", input: "list\n")
    expect result.exit_code == 1 and result.stdout == "" and result.stderr.starts_with("storage: ")
    expect read_file(path) == "not a folder"
  })
}

test "each line is answered before the next one arrives" with scenarios {
  with_driver(() => {
    driver = start_command("db")
    exchange(driver, "put|a|x|x|y\nfin", "ok 1 1 2\n")
    exchange(driver, "d|x\n", "1|2|x\n")
    driver.close_input()
    expect driver.wait_for_exit(1s) == 0
  })
}

const show_table: List<Operation> = [:list, :assets, :get(:a), :get(:b), :get(:c), :get(:d)]

fn input_for(operations: [Operation]) -> Text {
  operations.map(operation => operation.line()).join("")
}

fn Model.answer_all(edit self, operations: [Operation]) -> Text {
  operations.map(operation => @answer(operation)).join("")
}

// Runs each batch of operations in a new process, and compares all the answers with the model's.
// The model is never reopened or compacted, so this also tests P5. The log starts with gaps between
// its identifiers.
fn compare_with_model(runs: [List<Operation>]) {
  var model = Model {
    cells: [
      Cell { tag: :a, id: 2, word: :p },
      Cell { tag: :a, id: 999_999_999, word: :q },
      Cell { tag: :a, id: 5, word: :r },
    ],
  }

  with_driver([("db/labels.log", "777908da put|a|2|p|999999999|q|5|r\n")], () => {
    for run in runs + [show_table] { expect answers(input_for(run)) == model.answer_all(run) }
  })
}

type Runs = List<List<Operation>> where it.size <= 4

test "the driver agrees with a plain model" (runs: Runs) with scenarios { compare_with_model(runs) }

// Generated lists are short, and it takes many changes to scatter the free identifiers.
test "the driver agrees with the model through long runs" (seed: u32) with scenarios {
  var rng = random.new(seed)
  compare_with_model(List.filled_by(3, _ => List.filled_by(60, _ => random_operation(edit rng))))
}

fn random_operation(edit rng: random.Rng) -> Operation {
  tag = Tag.all[rng.below(Tag.all.size)]
  words = List.filled_by(3, _ => Word.all[rng.below(Word.all.size)])
  field = Field.all.get(rng.below(6))  // Half the time, there's none.
  match rng.below(32) {
    0 => :compact
    1 => :get(tag)
    2 => :find(words[0])
    3 | 4 => :list
    5..=10 => :del(tag)
    11 => :assets
    12 => :assets_naming(words[0], field)
    13..=18 => :rename(words[0], words[1], field)
    19..=22 => :retag(tag, Tag.all[rng.below(Tag.all.size)])
    else => :put(tag, words[0], words[1], words[2])
  }
}

// What `show_table` should print after these operations.
fn state_after(operations: [Operation]) -> Text {
  var model = Model {}
  _ = model.answer_all(operations)
  model.answer_all(show_table)
}

// P4 and P8. The simulation kills the driver, cuts the power or fails the disk at each file
// operation.
test "whatever fails, every answered change is kept, and the next wholly or not at all"
    with scenarios {
  operations: List<Operation> = each(
    [:put(:a, :p, :p, :q), :put(:a, :r, :r, :q), :del(:a)],
    [:put(:b, :p, :q, :r), :put(:a, :s, :q, :r), :compact, :put(:b, :t, :q, :q)],
    [
      :put(:a, :p, :p, :q),
      :put(:b, :q, :p, :q),
      :rename(:p, :r, :model),  // a split
      :rename(:q, :r, none),    // a merge
      :rename(:r, :s, none),    // a takeover
    ],
    [:put(:a, :p, :p, :q), :put(:b, :r, :p, :q), :retag(:a, :c), :retag(:b, :a)],
  )

  with_driver(() => {
    result = simulate(() => run_command("db", input: input_for(operations)))
    _ = check_recovery(operations, result)
  })
}

// Checks the folder that a run of these operations has left. Returns true if it had to follow the
// advice in NOTES.md, for a record whose sync failed and that couldn't be cut off.
fn check_recovery(operations: [Operation], result: CommandResult) -> Bool {
  answered = result.stdout.count("\n")
  var model = Model {}
  expect result.stdout == model.answer_all(operations[..answered])

  // What a failed sync has lost in compact's labels.tmp needs no help.
  has_unsaved_record = operations.get(answered)
      is some(:put(_, _, _, _) | :del(_) | :rename(_, _, _) | :retag(_, _))
    and main_host().edit_disk(disk => disk.has_lost_writes())
  if has_unsaved_record {
    // Only the chain in NOTES.md may get here. Each try at the cut begins by asking for the size.
    expect Disk.sync_yielding returned :failed(_)
    expect result.exit_code == killed or Disk.size.calls.size == 2
    expect answers("compact\n") == "ok\n"
  }

  recovered = answers(input_for(show_table))
  expect recovered == state_after(operations.first_items(answered + 1))
    or (recovered == state_after(operations[..answered]) and not has_unsaved_record)

  // What recovery has shown must last too, and the log must take new records.
  power_loss()
  expect answers(input_for(show_table)) == recovered
  expect answers("put|e|x|y|z\n").starts_with("ok ")
  power_loss()
  expect answers("get|e\ndel|e\ncompact\n{input_for(show_table)}") == "x|y|z\nok\nok\n{recovered}"
  has_unsaved_record
}

const killed = 137

// A short search seldom finds this chain, so it's written out.
test "compact saves a record whose sync failed and that couldn't be cut off" with scenarios {
  instead_of_cut = each(
    "crash(Disk.size, 1)",
    "error(Disk.size, 1, failed(other)), crash(Disk.size, 2)",
    "error(Disk.size, 1, failed(other)), error(Disk.size, 2, failed(other))",
  )
  faults = "error(Disk.sync_yielding, 4, failed(other)), {instead_of_cut}"
    + ", late_power_loss(after_failed_sync, 1)"
  operations: List<Operation> = [:put(:a, :p, :p, :q)]
  with_driver(() => {
    result = simulate(replay: faults, () => run_command("db", input: input_for(operations)))
    expect check_recovery(operations, result)
  })
}

test "a record whose sync failed is cut off, even if the first try at that fails" with scenarios {
  faults = "error(Disk.sync_yielding, 4, failed(other)), error(Disk.size, 1, failed(other))"
    + ", late_power_loss(after_failed_sync, 1)"
  with_driver(() => {
    result = simulate(replay: faults, () => run_command("db", input: "put|a|x|x|y\n"))
    expect result.exit_code == 1 and result.stdout == ""
    expect answers("list\n") == "end\n"
  })
}

test "whatever fails while a torn write is cut off, the earlier records are kept" with scenarios {
  with_driver(
    [
      ("db/labels.log", "404506fc put|a|7|h|7|h|7|h\n1234abcd del|a-long-tag-that-was-torn"),
      ("db/labels.tmp", "junk"),
    ],
    () => {
      printed = simulate(() => run_command("db", input: "put|b|h|h|h\ncompact\n")).stdout
      recovered = answers("list\n")
      expect recovered == "7|6|h\nend\n" or (printed == "" and recovered == "7|3|h\nend\n")
    },
  )
}

test "a change that can't be written isn't answered, and stops the driver" with scenarios {
  with_driver(() => {
    driver = start_command("db")
    exchange(driver, "put|a|x|x|y\n", "ok 1 1 2\n")
    set_disk_fault(each(DiskFault.full, DiskFault.error))
    driver.type_text(each("put|b|z|z|z\nlist\n", "rename|x|z\nlist\n", "retag|a|b\nlist\n"))
    expect driver.wait_for_exit(1s) == 1
    expect driver.stdout() == "ok 1 1 2\n" and driver.stderr().starts_with("storage: ")
    set_disk_fault(:ok)
    expect answers("list\nassets\n") == "1|2|x\n2|1|y\nend\na|x|x|y\nend\n"
  })
}

test "two drivers on one folder act as if one ran after the other" with scenarios {
  with_driver(
    () => check_concurrent(
      "db",
      "db",
      first_input: "put|a|x|x|y\ncompact\nput|c|w|x|y\nlist\n",
      second_input: "put|b|z|z|y\ncompact\nlist\n",
    )
  )
}

test "two drivers that rename each other's labels take turns" with scenarios {
  with_driver(
    () => check_concurrent(
      "db",
      "db",
      first_input: "put|a|x|x|y\nrename|y|x\nassets\n",
      second_input: "put|b|x|y|y\nrename|x|z|host\nassets\n",
    )
  )
}

test "two drivers that retag to the same tag take turns" with scenarios {
  with_driver(
    () => check_concurrent(
      "db",
      "db",
      first_input: "put|a|x|x|y\nretag|a|c\nassets\n",
      second_input: "put|b|z|z|y\nretag|b|c\nassets\n",
    )
  )
}

// Starts the driver on an empty folder, and leaves it running once it has written `own_log`.
fn start_with_asset() -> HostProcess {
  driver = start_command("db")
  exchange(driver, "put|a|x|y|z\n", "ok 1 2 3\n")
  driver
}

// Sends a running driver some lines, and waits for their answers.
fn exchange(driver: HostProcess, input: Str, output: Str) {
  expected = driver.stdout() + output
  driver.type_text(input)
  expect becomes_true(1s, () => driver.stdout() == expected)
}

// Sends a running driver the rest of its input, and returns what it did from then on.
fn finish(driver: HostProcess, input: Str) -> CommandResult {
  earlier = driver.stdout().size
  driver.type_text(input)
  driver.close_input()
  exit_code = driver.wait_for_exit(1m) else panic("the driver didn't exit")
  CommandResult { exit_code, stdout: driver.stdout()[earlier..], stderr: driver.stderr() }
}

// What another program may do to labels.log.
type Restore = move_over(Text) | copy_over(Text) | add(Text)

fn Restore.perform(self) {
  _ = tasks.sleep(10ms)  // The disk's clock has to tick, or an overwrite may be missed.
  main_host().run_function(() => match self {
    :move_over(log) => {
      io.save("db/backup", log)
      io.rename("db/backup", "db/labels.log")
    }
    :copy_over(log) => {
      file = io.open_to_write("db/labels.log")
      file.resize(0)
      file.add(log)
    }
    :add(line) => io.open_to_write("db/labels.log").add(line)
  })
}

const same_size_log = "40600709 put|b|1|p|2|q|3|r\n"

const refused = CommandResult {
  exit_code: 1,
  stderr: "storage: \"db/labels.log\": it has changed since it was read\n",
}

test "compact leaves a restored log alone, and the next start recovers from it" with scenarios {
  (restore, question, answer) = each(
    (Restore.move_over(backup), "list", backup_list),
    (Restore.copy_over(backup), "list", backup_list),
    (Restore.move_over(same_size_log), "get|b", "p|q|r\n"),
    (Restore.copy_over(""), "list", "end\n"),
  )
  with_driver(() => {
    driver = start_with_asset()
    restore.perform()
    restored = read_file("db/labels.log")
    expect finish(driver, "compact\n") == refused
    expect read_file("db/labels.log") == restored
    expect answers(question) == answer
  })
}

test "a put, a rename or a retag leaves a restored log alone" with scenarios {
  restore = each(
    Restore.move_over(same_size_log),
    Restore.copy_over(backup),
    Restore.add("062a0213 del|a\n"),
  )
  with_driver(() => {
    driver = start_with_asset()
    restore.perform()
    restored = read_file("db/labels.log")
    expect finish(driver, each("put|b|x|y|w\n", "rename|x|w\n", "retag|a|b\n")) == refused
    expect read_file("db/labels.log") == restored
  })
}

test "no operation spoils a restored log of the same length" with scenarios {
  line = each("put|pc3|web1|T14|HQ", "del|pc3", "rename|HQ|Lab", "retag|pc3|pc4", "compact")
  with_driver(() => {
    driver = start_command("db")
    exchange(driver, "put|pc1|web1|T14|HQ\nretag|pc1|pc2\n", "ok 1 2 3\nok\n")
    saved = read_file("db/labels.log") else panic("there is no log")
    exchange(driver, "compact\nretag|pc2|pc3\n", "ok\nok\n")
    expect read_file("db/labels.log")?.size == saved.size
    Restore.copy_over(saved).perform()

    exchange(
      driver,
      "get|pc3\nretag|pc3|pc3\nrename|HQ|HQ\ndel|pc2\n",
      "web1|T14|HQ\nok\nok 3 0\nerror missing\n",
    )
    expect finish(driver, "{line}\nlist\n") == refused
    expect read_file("db/labels.log") == saved
    expect answers("assets\n") == "pc2|web1|T14|HQ\nend\n"
  })
}

// The log is restored before each file operation in turn. Only one of each compact's, its rename,
// may lose it. The second compact shows whether the first has taken the restored log for its own.
test "whenever the log is restored, it's kept, unless that's just before a rename" with scenarios {
  restore = each(
    Restore.move_over(backup),
    Restore.move_over(same_size_log),
    Restore.move_over(own_log),
    Restore.copy_over(backup),
    Restore.copy_over(same_size_log),
    Restore.copy_over(""),
    Restore.add("062a0213 del|a\n"),
  )
  with_driver(() => {
    var outcomes = List<CommandResult?>()  // It's none if the restored log was lost.
    while restore_during_compacts(restore, outcomes.size + 1) is some((result, is_kept)) {
      outcomes.push(if is_kept { result } else { none })
    }

    expect outcomes.count(outcome => outcome is none) == 2
    outcomes.dedup()
    second_refused = CommandResult { ..refused, stdout: "ok\n" }
    finished = CommandResult { stdout: "ok\nok\n" }
    expect outcomes == [refused, none, refused, second_refused, none, second_refused, finished]
  })
}

// Restores the log just before this file operation of two compacts, if they have that many. Returns
// what the driver did, and whether the restored log is still there.
fn restore_during_compacts(restore: Restore, operation: Int) -> (CommandResult, Bool)? {
  scenarios.remove_file("db/labels.log")
  driver = start_with_asset()
  (result, restored) = sim.pause_at_file_operation(
    operation,
    1m,
    () => finish(driver, "compact\ncompact\n"),
    _ => {
      restore.perform()
      log_on_disk()
    },
  )
  (result, log_on_disk() == try restored)
}

// The log is overwritten, at whatever length it has just then, before each file operation in turn.
// Those are of a change, and of a compact that shows whether the change took the copy for its
// own. A write has two such moments before it and two after it, and compact's rename has one.
test "whenever the log is overwritten, that's kept, unless it's in the instant of a write"
    with scenarios {
  long = "x".repeat(255)
  (line, writes) = each(
    ("put|b|x|y|w", 1),
    ("put|b|{long}|{long}|w", 2),  // It crosses a sector.
    ("del|a", 1),
    ("rename|x|w", 1),
    ("retag|a|b", 1),
  )
  with_driver(() => {
    var operation = 1, spoiled = 0
    loop {
      scenarios.remove_file("db/labels.log")
      driver = start_with_asset()
      (result, overwritten) = sim.pause_at_file_operation(
        operation,
        1m,
        () => finish(driver, "{line}\ncompact\n"),
        _ => {
          (_, some(log)) = log_on_disk() else panic("there is no log")
          Restore.copy_over("#".repeat(log.size)).perform()
          (log_on_disk(), driver.stdout().lines().size - 1)
        },
      )
      (restored, answered) = overwritten else break
      if log_on_disk() != restored {
        spoiled += 1
      } else if answered == 0 {
        expect result == refused  // The change isn't in the log, so it mustn't be answered.
      }

      operation += 1
    }

    expect spoiled == 4 * writes + 1
  })
}

// Besides compact's rename, the start's cut of a torn write may spoil a copy that comes just
// before. The cut looks at the log's time and then at its length, so one of the same length has two
// such moments.
test "compact keeps a log that's restored during the start" with scenarios {
  torn_log = "{own_log}062a0213 del"
  (restore, log, instants) = each(
    (Restore.move_over(backup), torn_log, 1),
    (Restore.copy_over(backup), torn_log, 2),
    (Restore.copy_over(backup), own_log + "x".repeat(backup.size - own_log.size), 3),
    (Restore.copy_over(backup), "{own_log}607808b3 put|bcdef|1|x|2|y|3|z\n", 1),
  )
  with_driver(() => {
    var lists = List<Text>()
    loop {
      scenarios.write_file("db/labels.log", log)
      (_, restored) = sim.pause_at_file_operation(
        lists.size + 1,
        1m,
        () => run_command("db", input: "compact\n"),
        _ => restore.perform(),
      )
      if restored is none { break }
      lists.push(answers("list\n"))
    }

    expect lists.count(list => list != backup_list) == instants
  })
}

test "compact writes a log anew that's removed at any time before its rename" with scenarios {
  with_driver(() => {
    var operation = 1
    loop {
      driver = start_with_asset()
      old_log = log_on_disk()
      (result, removed) = sim.pause_at_file_operation(
        operation,
        1m,
        () => finish(driver, "compact\n"),
        _ => {
          found = log_on_disk()
          scenarios.remove_file("db/labels.log")
          found
        },
      )
      if removed != old_log { break }
      expect result == CommandResult { stdout: "ok\n" } and read_file("db/labels.log") == own_log
      operation += 1
    }

    expect operation > 10  // It takes more than that to write labels.tmp.
  })
}

// Moves db to db.old, and a folder that has `backup` into its place.
fn restore_folder() {
  scenarios.write_file("backup/labels.log", backup)
  main_host().run_function(() => {
    io.rename("db", "db.old")
    io.rename("backup", "db")
  })
}

test "after the folder is restored, a change stops the driver, even one that was waiting"
    with scenarios {
  line = each("put|b|x|y|w", "del|a", "rename|x|w", "retag|a|b", "compact")
  is_waiting = each(false, true)
  with_driver(() => {
    first = start_with_asset()
    driver = if is_waiting { start_command("db") } else { first }
    _ = tasks.sleep(100ms)
    restore_folder()
    if is_waiting { expect finish(first, "") == CommandResult {} }

    exchange(driver, "get|a\nretag|a|a\nrename|x|x\ndel|k1\n", "x|y|z\nok\nok 1 0\nerror missing\n")
    result = finish(driver, "{line}\nlist\n")
    expect result.exit_code == 1 and result.stdout == ""
    expect result.stderr.ends_with("storage: \"db\": it has changed since it was read\n")
    expect read_file("db/labels.log") == backup and read_file("db.old/labels.log") == own_log
    expect answers("list\n") == backup_list
  })
}

// Which file the log is, and what it holds.
fn log_on_disk() -> (Int?, Text?) {
  (main_host().run_function(() => io.stat("db/labels.log"))?.inode, read_file("db/labels.log"))
}

// What a backup tool may do to labels.log, without changing what it holds.
type Visit = read_log | hard_link | chmod(Int)

fn Visit.perform(self) {
  main_host().run_function(() => match self {
    :read_log => _ = io.read("db/labels.log")
    :hard_link => {
      io.remove("db/backup")
      file_details.make_hard_link("db/labels.log", "db/backup")
    }
    :chmod(mode) => file_details.chmod("db/labels.log", mode)
  })
}

// The visit comes before each file operation in turn. The modes give the owner each mix of reading
// and writing.
test "whenever the log is read, linked to or given other permissions, compact works"
    with scenarios {
  visit = each(
    Visit.read_log,
    Visit.hard_link,
    Visit.chmod(0o600),
    Visit.chmod(0o444),
    Visit.chmod(0o200),
    Visit.chmod(0),
  )
  with_driver(() => {
    var operation = 1
    loop {
      scenarios.remove_file("db/labels.log")
      driver = start_with_asset()
      (result, visited) = sim.pause_at_file_operation(
        operation,
        1m,
        () => finish(driver, "compact\nput|b|x|y|w\ncompact\n"),
        _ => visit.perform(),
      )
      expect result == CommandResult { stdout: "ok\nok 1 2 4\nok\n" }
      Visit.chmod(0o644).perform()
      expect answers("get|a\nget|b\n") == "x|y|z\nx|y|w\n"
      if visited is none { break }
      operation += 1
    }
  })
}

test "compact writes a removed log anew" with scenarios {
  with_driver(() => {
    driver = start_with_asset()
    scenarios.remove_file("db/labels.log")
    expect finish(driver, "compact\nput|b|x|y|w\n") == CommandResult { stdout: "ok\nok 1 2 4\n" }
    expect answers("get|a\n") == "x|y|z\n"
  })
}

fn mode_of(path: Path) -> Int? {
  main_host().run_function(() => file_details.metadata(path, follow: false))?.mode
}

test "a private log that was removed is written anew as private" with scenarios {
  with_driver(() => {
    driver = start_with_asset()
    expect mode_of("db/labels.log") == 0o644
    Visit.chmod(0o600).perform()
    scenarios.remove_file("db/labels.log")
    expect finish(driver, "compact\n") == CommandResult { stdout: "ok\n" }
    expect mode_of("db/labels.log") == 0o600
  })
}

test "a change of permissions while compact is writing lasts" with scenarios {
  (before, after) = each((0o644, 0o600), (0o600, 0o660))
  with_driver(() => {
    var operation = 1
    loop {
      scenarios.remove_file("db/labels.log")
      driver = start_with_asset()
      Visit.chmod(before).perform()
      (result, was_writing) = sim.pause_at_file_operation(
        operation,
        1m,
        () => finish(driver, "compact\n"),
        _ => {
          Visit.chmod(after).perform()
          read_file("db/labels.tmp") == own_log  // The first time, it has yet to be synced.
        },
      )
      expect result == CommandResult { stdout: "ok\n" } and was_writing is not none
      if was_writing == true { break }
      operation += 1
    }

    expect mode_of("db/labels.log") == after
  })
}

// The permissions are changed before each file operation in turn, and the old log may be removed
// then too. Only the few calls just before the rename may lose the change. A log that its owner
// can't write has two more such moments, as compact lends it that right and takes it back.
test "whenever the log's permissions are changed, that lasts, unless it's just before the rename"
    with scenarios {
  (before, after, instants) = each(
    (0o644, 0o600, 7),
    (0o600, 0o660, 7),
    (0o644, 0, 7),
    (0o444, 0o640, 9),
    (0, 0o660, 10),  // It takes one more call to make labels.tmp unreadable again.
  )
  is_removed = each(false, true)
  with_driver(() => {
    var operation = 1, lost = 0
    loop {
      scenarios.remove_file("db/labels.log")
      driver = start_with_asset()
      (old_inode, _) = log_on_disk()
      Visit.chmod(before).perform()
      (result, visited) = sim.pause_at_file_operation(
        operation,
        1m,
        () => finish(driver, "compact\n"),
        _ => {
          Visit.chmod(after).perform()
          if is_removed and log_on_disk().0 == old_inode { scenarios.remove_file("db/labels.log") }
        },
      )
      expect result == CommandResult { stdout: "ok\n" }
      if visited is none { break }
      if mode_of("db/labels.log") != after {
        expect mode_of("db/labels.log") == before
        lost += 1
      }

      operation += 1
    }

    expect lost == instants
  })
}

test "nobody else can open labels.tmp while a removed private log is written anew" with scenarios {
  with_driver(() => {
    var operation = 1
    loop {
      scenarios.remove_file("db/labels.log")
      driver = start_with_asset()
      Visit.chmod(0o600).perform()
      scenarios.remove_file("db/labels.log")
      (_, seen) = sim.pause_at_file_operation(
        operation,
        1m,
        () => finish(driver, "compact\n"),
        _ => [mode_of("db/labels.tmp"), mode_of("db/labels.log")],
      )
      modes = seen else break
      expect modes.all(mode => mode is none | some(0o600))
      operation += 1
    }
  })
}

// Runs the driver with 1 MB of memory, and returns what it printed.
fn answers_in_little_memory(input: [u8]) -> Text {
  with Fs, Disk, FileInfo, FileControl = FakeDisk.new(),
      Stdin = FakeStdin.new(input),
      Stdout = FakeStdout.new() {
    tasks.isolated(limits: tasks.Limits { memory: 1 << 20 }, () => serve("db"))
    Stdout.out.utf8_lossy()
  }
}

test "a line that's larger than memory is answered" {
  expect answers_in_little_memory("get|{"x".repeat(4 << 20)}\nlist\n") == "error long\nend\n"
}

// Each ~ stands for 2 MB of the filler.
test "no kind of line needs more memory, or gets another answer, for being huge" {
  (line, filler, answer) = each(
    ("put|~|x|y|z", "x", "long"),
    ("put|a|x|y|~", "é", "long"),
    ("put|~|~|~|~", "x", "long"),
    ("del|~", " ", "long"),
    ("find|~", "x", "long"),
    ("find|\r~", "x", "malformed"),
    ("find|~\r~", "x", "malformed"),
    ("find|~\r", "x", "malformed"),
    ("find|~", "\u{7f}", "malformed"),
    ("put|~||y|~", "x", "malformed"),
    ("put|~|x|~", "x", "malformed"),
    ("put|a|x|y|z|~", "x", "malformed"),
    ("put|a|x|y|z~", "|", "malformed"),
    ("put|a|x|y|~", "x|", "malformed"),
    ("assets|~|host", "x", "long"),
    ("assets|x|~host", "x", "malformed"),
    ("assets|x|host~", "x", "malformed"),
    ("rename|~|~|location", "x", "long"),
    ("rename|~|~|~", "x", "malformed"),
    ("rename|~|y|host|~", "x", "malformed"),
    ("retag|~|~", "x", "long"),
    ("retag|~|y|~", "x", "malformed"),
    ("list~", " ", "malformed"),
  )
  huge = line.replace("~", filler.repeat((2 << 20) / filler.size))
  expect answers_in_little_memory("{huge}\nlist\n{huge}") == "error {answer}\nend\nerror {answer}\n"
}

test "a line gets the same answer wherever it's split between reads" with scenarios {
  most = "x".repeat(255)
  (line, answer) = each(
    ("put|{most}|{most}|y|{most}", "ok 1 2 1"),
    ("put|a|x|y|{most}x", "error long"),
    ("put|a|{most}xx\r|y|z", "error malformed"),
    ("put|a|x|y|z|", "error malformed"),
  )
  with_driver(() => {
    driver = start_command("db")
    for at in 0..line.size {
      driver.type_text(line[at..at + 1])
      _ = tasks.sleep(1ms)
    }

    driver.close_input()
    expect driver.wait_for_exit(1s) == 0 and driver.stdout() == "{answer}\n"
  })
}
