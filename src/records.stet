// The lines of labels.log.
import ./fields
import ./inventory { Ids, Labels, Record }
import ./symbols { Id }

// No valid line is longer, with its LF: it's a put with the longest fields and identifiers.
pub const max_line_bytes = "00000000 put|".size + 3 * "|999999999|".size + 4 * fields.max_bytes + 1

// Returns the record's line, with its LF.
pub fn encode(record: Record) -> List<u8> {
  payload = match record {
    :put(tag, labels, ids) => concat([
      "put|",
      tag,
      "|{ids.host}|",
      labels.host,
      "|{ids.model}|",
      labels.model,
      "|{ids.location}|",
      labels.location,
    ])
    :del(tag) => concat(["del|", tag])
  }

  concat([checksum(payload), " ", payload, "\n"])
}

// Reads a line without its LF. Returns none if its checksum or its form is wrong. What its fields
// hold is left for `Inventory.replay` to judge.
pub fn decode(line: [u8]) -> Record? {
  (stated, some(payload)) = line.cut(' ') else return none
  if stated != checksum(payload).bytes { return none }

  match payload.split('|').list() {
    ["put", tag, host_id, host, model_id, model, location_id, location] => {
      ids = Ids {
        host: try parse_id(host_id),
        model: try parse_id(model_id),
        location: try parse_id(location_id),
      }

      :put(tag, Labels { host, model, location }, ids)
    }
    ["del", tag] => :del(tag)
    else => none
  }
}

fn parse_id(digits: [u8]) -> Id? {
  if digits.starts_with("0") { return none }
  Id.of(try digits.parse_digits(10))
}

// Adler-32, as eight lowercase hex digits.
fn checksum(payload: [u8]) -> Text {
  var a = 1, b = 0
  for byte in payload {
    a += byte
    if a >= modulus { a -= modulus }
    b += a
    if b >= modulus { b -= modulus }
  }

  (b * 65536 + a).hex(8)
}

const modulus = 65521
