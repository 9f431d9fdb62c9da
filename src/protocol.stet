// The driver's lines: each one is a call of the store, and its answer.
import io
import ./fields { Field }
import ./inventory { Asset, Labels, Refusal, Renamed, Selector }
import ./store { Store }
import ./symbols { Symbol }

// The longest line is a put, with its operation and four fields.
const max_parts = 5

// Returns the next line without its LF, or none at the end. Unlike `io.Reader.read_line`, it keeps
// a CR. Of a huge line, it keeps only enough to get the same refusal.
pub fn read_line(edit input: io.Reader) -> List<u8>? {
  var line = List<u8>()
  while input.fill(1) > 0 {
    if input.buffered().find('\n') is some(size) {
      line.extend(input.buffered()[..size])
      input.skip(size + 1)
      return line
    }

    line = abridge(concat([line, input.buffered()]))
    input.skip(input.buffered().size)
  }

  if line.is_empty() { none } else { line }
}

fn abridge(start: [u8]) -> List<u8> {
  var parts = List<[u8]>()
  for part in start.split('|') {
    parts.push(fields.abridge(part))
    if parts.size > max_parts { break }  // That's enough to keep the line malformed.
  }

  parts.join("|")
}

// Performs the line's operation, and passes its answer to `print`.
pub fn answer(edit store: Store, line: [u8], print: fn([u8])) {
  perform(edit store, line, print) catch Refusal(reason) { print("error {reason.name}\n") }
}

fn perform(edit store: Store, line: [u8], print: fn([u8])) {
  // No operation has this many fields, and a list of them could dwarf the line.
  if line.count(byte => byte == '|') >= max_parts { fail Refusal.malformed }

  match line.split('|').list() {
    ["put", tag, host, model, location] => {
      ids = store.put(tag, Labels { host, model, location })
      print("ok {ids.host} {ids.model} {ids.location}\n")
    }
    ["del", tag] => {
      store.del(tag)
      print("ok\n")
    }
    ["get", tag] => {
      labels = store.get(tag)
      print(concat([labels.host, "|", labels.model, "|", labels.location, "\n"]))
    }
    ["find", label] => print(symbol_line(store.find(label)))
    ["list"] => {
      for symbol in store.list() { print(symbol_line(symbol)) }
      print("end\n")
    }
    ["assets"] => print_assets(store.assets(), print)
    ["assets", label] => print_assets(store.assets(Selector { label }), print)
    ["assets", label, field] => print_assets(store.assets(confined(label, field)), print)
    ["rename", label, new_label] => print(renamed_line(store.rename(Selector { label }, new_label)))
    ["rename", label, new_label, field] => {
      print(renamed_line(store.rename(confined(label, field), new_label)))
    }
    ["retag", tag, new_tag] => {
      store.retag(tag, new_tag)
      print("ok\n")
    }
    ["compact"] => {
      store.compact()
      print("ok\n")
    }
    else => fail Refusal.malformed
  }
}

fn confined(label: [u8], word: [u8]) -> Selector {
  field = Field.parse(word) else fail Refusal.malformed
  Selector { label, field }
}

fn print_assets(assets: [Asset], print: fn([u8])) {
  for Asset { tag, labels } in assets {
    print(concat([tag, "|", labels.host, "|", labels.model, "|", labels.location, "\n"]))
  }

  print("end\n")
}

fn renamed_line(renamed: Renamed) -> Text { "ok {renamed.new_id} {renamed.count}\n" }

fn symbol_line(symbol: Symbol) -> List<u8> {
  concat(["{symbol.id}|{symbol.count}|", symbol.label, "\n"])
}
