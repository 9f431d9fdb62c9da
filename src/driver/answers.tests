// What each operation answers.
import server/scenarios { read_file }
import ../main { answers, with_driver }

const site = "put|pc2|web2|t14|HQ\nput|pc10|web1|T14|HQ\nput|PC3|HQ|T14|Lab\nput|pc4|Lab|X1|Lab\n"

test "assets share their labels, across runs" with scenarios {
  with_driver(() => {
    expect answers("put|pc1|web1|T14|HQ\nput|pc2|web2|T14|HQ\nlist\n")
      == "ok 1 2 3\nok 4 2 3\n1|1|web1\n2|2|T14\n3|2|HQ\n4|1|web2\nend\n"
    expect answers("del|pc1\nput|pc3|web3|T14|Lab 2\nget|pc2\ncompact\n")
      == "ok\nok 1 2 5\nweb2|T14|HQ\nok\n"
    expect answers("list\nget|pc1\n")
      == "1|1|web3\n2|2|T14\n3|1|HQ\n4|1|web2\n5|1|Lab 2\nend\nerror missing\n"
  })
}

test "an identifier is free only after the put that drops it" with scenarios {
  with_driver(() => {
    expect answers("put|a|x|x|y\nfind|x\nput|a|z|z|y\nfind|x\nput|b|Y|y|z\nput|b|Y|y|z\nlist\n")
      == "ok 1 1 2\n1|2|x\nok 3 3 2\nerror missing\nok 1 2 3\nok 1 2 3\n1|1|Y\n2|2|y\n3|3|z\nend\n"
  })
}

test "the gaps between recorded identifiers are filled in order, across a compact" with scenarios {
  with_driver([("db/labels.log", "777908da put|a|2|p|999999999|q|5|r\n")], () => {
    expect answers("put|a|r|p|q\nput|b|s|t|u\nput|c|v|q|q\ndel|b\nrename|q|w|model\ncompact\n")
      == "ok 5 2 999999999\nok 1 3 4\nok 6 999999999 999999999\nok\nok 1 1\nok\n"
    expect answers("put|d|n1|n2|n3\nrename|q|far\nlist\n")
      == "ok 3 4 7\nok 999999999 2\n"
        + "1|1|w\n2|1|p\n3|1|n1\n4|1|n2\n5|1|r\n6|1|v\n7|1|n3\n999999999|2|far\nend\n"
  })
}

test "a field may have 255 bytes" with scenarios {
  most = "x".repeat(255)
  with_driver(() => {
    expect answers("put|{most}|{most}|y|z\nput|a|x|{most}x|z\nput|{most}x|x||z\nfrob|{most}x\n")
      == "ok 1 2 3\nerror long\nerror malformed\nerror malformed\n"
    expect answers("get|{most}\n") == "{most}|y|z\n"
  })
}

test "fields are compared, sorted and measured as bytes" with scenarios {
  with_driver(() => {
    expect answers(
      "put|é|x|x | x\nput|z|x|X|Zürich\nput| |x|x|x\nassets\n"
        + "list\r\nput|a|x|y|z\r\nfind|x\u{7f}\n"
        + "put|a|x|x|{"é".repeat(128)}\nput|a|x|x|{"é".repeat(127)}e\nfind|x\n"
    )
      == "ok 1 2 3\nok 1 4 5\nok 1 1 1\n |x|x|x\nz|x|X|Zürich\né|x|x | x\nend\n"
        + "error malformed\n".repeat(3)
        + "error long\nok 1 1 6\n1|7|x\n"
  })
}

test "assets lists those that name a label, each once, in bytewise tag order" with scenarios {
  (pc3, pc10) = ("PC3|HQ|T14|Lab\n", "pc10|web1|T14|HQ\n")
  (pc2, pc4) = ("pc2|web2|t14|HQ\n", "pc4|Lab|X1|Lab\n")
  with_driver(() => {
    expect answers("assets\n{site}") == "end\nok 1 2 3\nok 4 5 3\nok 3 5 6\nok 6 7 6\n"
    log = read_file("db/labels.log")
    expect answers("assets\n") == "{pc3}{pc10}{pc2}{pc4}end\n"
    expect answers("assets|HQ\n") == "{pc3}{pc10}{pc2}end\n"
    expect answers("assets|HQ|location\n") == "{pc10}{pc2}end\n"
    expect answers("assets|Lab\n") == "{pc3}{pc4}end\n"
    expect answers("assets|HQ|model\nassets|pc2\n") == "error missing\nerror missing\n"
    expect read_file("db/labels.log") == log
  })
}

test "assets gives the first refusal that applies, and no end" with scenarios {
  long = "n".repeat(256)
  cases: List<(Text, Text)> = [
    ("assets|", "malformed"),
    ("assets|x|", "malformed"),
    ("assets||host", "malformed"),
    ("assets|x|Host", "malformed"),
    ("assets|x|host|model", "malformed"),
    ("assets|x|{long}", "malformed"),
    ("assets|{long}|tag", "malformed"),
    ("assets|{long}|host", "long"),
    ("assets|x|location", "missing"),
  ]
  with_driver(() => {
    expect answers("put|a|x|x|y\n") == "ok 1 1 2\n"
    for (line, reason) in cases { expect answers("{line}\n") == "error {reason}\n" }
  })
}

test "labels are renamed, merged and split, across runs" with scenarios {
  with_driver(() => {
    _ = answers(site)
    expect answers(
      "rename|Lab|Annex\nfind|Lab\nrename|t14|T14\nfind|T14\nrename|HQ|Berlin|location\nfind|HQ\n"
        + "rename|HQ|gw1|host\nget|PC3\nrename|Annex|Berlin|location\nput|pc5|HQ|X1|Lab\n"
    )
      == "ok 6 3\nerror missing\nok 5 1\n5|3|T14\nok 2 2\n3|1|HQ\n"
        + "ok 3 1\ngw1|T14|Annex\nok 2 2\nok 8 7 9\n"
    expect answers(
      "list\nrename|Annex|web1\ncompact\nput|pc6|new|X1|Berlin\n"
        + "rename|X1|X1 Carbon|model\nassets|Berlin|location\n"
    ).lines()
      == [
        "1|1|web2",
        "2|4|Berlin",
        "3|1|gw1",
        "4|1|web1",
        "5|3|T14",
        "6|1|Annex",
        "7|2|X1",
        "8|1|HQ",
        "9|1|Lab",
        "end",
        "ok 4 1",
        "ok",
        "ok 6 7 2",
        "ok 7 3",
        "PC3|gw1|T14|Berlin",
        "pc10|web1|T14|Berlin",
        "pc2|web2|T14|Berlin",
        "pc4|web1|X1 Carbon|Berlin",
        "pc6|new|X1 Carbon|Berlin",
        "end",
      ]
  })
}

test "rename gives the first refusal that applies, and writes only if it changes a field"
    with scenarios {
  (most, long) = ("n".repeat(255), "n".repeat(256))
  cases: List<(Text, Text)> = [
    ("rename|x|x", "ok 1 0"),
    ("rename|x|x|model", "ok 1 0"),
    ("rename|x|x|location", "error missing"),
    ("rename|q|q", "error missing"),
    ("rename|a|b", "error missing"),
    ("rename|x", "error malformed"),
    ("rename|x|", "error malformed"),
    ("rename|x|z|", "error malformed"),
    ("rename|q|z|Host", "error malformed"),
    ("rename|x|z|host|model", "error malformed"),
    ("rename|q|{long}", "error long"),
    ("rename|{long}|{long}", "error long"),
    ("rename|x|{long}|tag", "error malformed"),
  ]
  with_driver(() => {
    expect answers("put|a|x|x|y\n") == "ok 1 1 2\n"
    for (line, answer) in cases { expect answers("{line}\n") == "{answer}\n" }
    expect read_file("db/labels.log") == "40bb071c put|a|1|x|1|x|2|y\n"
    expect answers("assets\nrename|x|y\nlist\nrename|y|{most}|model\nfind|y\n")
      == "a|x|x|y\nend\nok 2 2\n2|3|y\nend\nok 1 1\n2|2|y\n"
  })
}

test "assets are known by their new tags, across runs" with scenarios {
  symbols = "1|1|web1\n2|2|T14\n3|2|HQ\n4|1|web2\nend\n"
  with_driver(() => {
    expect answers(
      "put|pc1|web1|T14|HQ\nput|pc2|web2|T14|HQ\nlist\n"
        + "retag|pc1|pc9\nget|pc9\nget|pc1\nlist\nassets\n"
    )
      == "ok 1 2 3\nok 4 2 3\n{symbols}"
        + "ok\nweb1|T14|HQ\nerror missing\n{symbols}pc2|web2|T14|HQ\npc9|web1|T14|HQ\nend\n"
    expect answers(
      "get|pc9\nput|pc1|web3|X1|HQ\nretag|pc9|PC9\ncompact\nrename|T14|T16\nretag|pc2|HQ\nfind|HQ\n"
    ) == "web1|T14|HQ\nok 5 6 3\nok\nok\nok 2 2\nok\n3|3|HQ\n"
    expect answers(
      "assets|T16\nretag|HQ|pc2\nget|pc2\ndel|PC9\n"
        + "retag|PC9|pc9\nretag|pc1|PC9\nput|PC9|web4|X1|HQ\nlist\n"
    )
      == "HQ|web2|T16|HQ\nPC9|web1|T16|HQ\nend\nok\nweb2|T16|HQ\nok\n"
        + "error missing\nok\nok 1 6 3\n1|1|web4\n2|1|T16\n3|2|HQ\n4|1|web2\n6|1|X1\nend\n"
  })
}

test "retag gives the first refusal that applies, and writes only if the tag changes"
    with scenarios {
  (most, long) = ("n".repeat(255), "n".repeat(256))
  cases: List<(Text, Text)> = [
    ("retag|a|a", "ok"),
    ("retag|q|q", "error missing"),
    ("retag|x|z", "error missing"),
    ("retag|a", "error malformed"),
    ("retag|a|", "error malformed"),
    ("retag|a|b|host", "error malformed"),
    ("retag|a|b\tc", "error malformed"),
    ("retag|q|{long}", "error long"),
    ("retag|{long}|a", "error long"),
    ("retag|{long}|", "error malformed"),
  ]
  with_driver(() => {
    expect answers("put|a|x|x|y\n") == "ok 1 1 2\n"
    for (line, answer) in cases { expect answers("{line}\n") == "{answer}\n" }
    expect read_file("db/labels.log") == "40bb071c put|a|1|x|1|x|2|y\n"
    expect answers("retag|a|{most}\nassets\n") == "ok\n{most}|x|x|y\nend\n"
  })
}

test "a retag can't take another asset's tag until that one is deleted" with scenarios {
  with_driver(() => {
    _ = answers("put|a|x|x|y\nput|b|z|z|y\n")
    log = read_file("db/labels.log")
    expect answers("retag|a|b\nassets\nlist\n")
      == "error taken\na|x|x|y\nb|z|z|y\nend\n1|2|x\n2|2|y\n3|2|z\nend\n"
    expect read_file("db/labels.log") == log
    expect answers("del|b\nretag|a|b\nassets\n") == "ok\nok\nb|x|x|y\nend\n"
  })
}
