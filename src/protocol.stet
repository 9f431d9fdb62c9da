// The driver's lines: each one is a call of the store, and its answer.
import ./inventory { Labels, Refusal }
import ./store { Store }
import ./symbols { Symbol }

// Performs the line's operation, and passes its answer to `print`.
pub fn answer(edit store: Store, line: [u8], print: fn([u8])) {
  perform(edit store, line, print) catch Refusal(reason) { print("error {reason.name}\n") }
}

fn perform(edit store: Store, line: [u8], print: fn([u8])) {
  // No operation has this many fields, and a list of them could dwarf the line.
  if line.count(byte => byte == '|') > 4 { fail Refusal.malformed }

  match line.split('|').list() {
    ["put", tag, host, model, location] => {
      ids = store.put(tag, Labels { host, model, location })
      print("ok {ids.host} {ids.model} {ids.location}\n")
    }
    ["del", tag] => {
      store.del(tag)
      print("ok\n")
    }
    ["get", tag] => {
      labels = store.get(tag)
      print(concat([labels.host, "|", labels.model, "|", labels.location, "\n"]))
    }
    ["find", label] => print(symbol_line(store.find(label)))
    ["list"] => {
      for symbol in store.list() { print(symbol_line(symbol)) }
      print("end\n")
    }
    ["compact"] => {
      store.compact()
      print("ok\n")
    }
    else => fail Refusal.malformed
  }
}

fn symbol_line(symbol: Symbol) -> List<u8> {
  concat(["{symbol.id}|{symbol.count}|", symbol.label, "\n"])
}
