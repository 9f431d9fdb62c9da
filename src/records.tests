// The expected values come from zlib.
test checksum {
  ""          => "00000001"
  "Wikipedia" => "11e60398"
  "del|a"     => "062a0213"
}

expect checksum(List.filled(1060, u8(255))) == "89be2019"

test "a put is written as SPEC.md shows it" {
  labels = Labels { host: "h", model: "h", location: "h" }
  expect encode(:put("a", labels, Ids { host: 7, model: 7, location: 7 }))
    == "404506fc put|a|7|h|7|h|7|h\n".bytes
}

test "a record reads back as it was written" (texts: [List<u8>; 4], ids: Ids, is_put: Bool) {
  [tag, host, model, location] =
    texts.map(text => text.replace("|", " ")) else panic("there are four")
  record: Record = if is_put { :put(tag, Labels { host, model, location }, ids) } else { :del(tag) }
  line = encode(record)
  expect decode(try line.strip_suffix("\n")) == record
}

test "a rename is written with its field, if it has one" {
  (selector, new_label, old_id, line) = each(
    (
      Selector { label: "unknown", field: :location },
      "Store",
      2,
      "f30b0df1 rename|2|unknown|40|Store|location",
    ),
    (Selector { label: "HQ" }, "Store", 3, "510d07a6 rename|3|HQ|40|Store"),
  )
  record: Record = :rename(Rename { selector, new_label }, Id(old_id), 40)
  expect encode(record) == "{line}\n".bytes and decode(line) == record
}

test "a retag is written with its two tags" {
  expect encode(:retag("a", "c")) == "131603d0 retag|a|c\n".bytes
  expect decode("131603d0 retag|a|c") == Record.retag("a", "c")
}

test "the longest record just fits the limit" {
  text = "x".repeat(255)
  ids = Ids { host: 999_999_999, model: 999_999_999, location: 999_999_999 }
  expect encode(:put(text, Labels { host: text, model: text, location: text }, ids)).size
    == max_line_bytes
}

test "the checksum has to be exactly right" {
  expect decode("404506fc put|a|7|h|7|h|7|h") is not none
  expect decode(
    each(
      "404506fc put|b|7|h|7|h|7|h",
      "404506FC put|a|7|h|7|h|7|h",
      "0404506fc put|a|7|h|7|h|7|h",
      "404506fc  put|a|7|h|7|h|7|h",
      "404506fc put|a|7|h|7|h|7|h\r",
      "404506fc",
      "",
    )
  ) is none
}

test "a good checksum doesn't excuse a wrong form" {
  payload = each(
    "",
    "del",
    "del|a|b",
    "get|a",
    "put|a|1|x|1|x|1",
    "put|a|1|x|1|x|1|x|",
    "put|a|0|x|1|y|2|z",
    "put|a|1|x|02|y|3|z",
    "put|a|1|x|2|y|+3|z",
    "put|a||x|2|y|3|z",
    "put|a|1000000000|x|2|y|3|z",
    "put|a|18446744073709551617|x|2|y|3|z",
    "rename|x|y",
    "rename|1|x|2",
    "rename|01|x|2|y",
    "rename|1|x|0|y",
    "rename|1|x|1000000000|y|host",
    "rename|1|x|2|y|",
    "rename|1|x|2|y|Host",
    "rename|1|x|2|y|host|model",
    "retag|a",
    "retag|a|b|",
    "retag|a|b|host",
  )
  expect decode("{checksum(payload)} {payload}") is none
}
