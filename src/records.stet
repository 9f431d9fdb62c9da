// The lines of labels.log.
part format, proofs/lines

import ./fields { Field }
import ./inventory { Ids, Labels, Record, Rename, Selector }
import ./symbols { Id }

// No valid line is longer, with its LF: it's a put with the longest fields and identifiers.
pub const max_line_bytes = "00000000 put|".size + 3 * "|999999999|".size + 4 * fields.max_bytes + 1

// Returns the record's line, with its LF.
pub fn encode(record: Record) -> List<u8> {
  claim result == line_of(record) + "\n"
  claim if record.is_valid() {
    result.size <= max_line_bytes and not line_of(record).has('\n')
  } by {
    fits_a_line(record)
  }

  payload = match record {
    :put(tag, labels, ids) => concat([
      "put|",
      tag,
      "|{ids.host}|",
      labels.host,
      "|{ids.model}|",
      labels.model,
      "|{ids.location}|",
      labels.location,
    ])
    :del(tag) => concat(["del|", tag])
    :rename(Rename { selector, new_label }, old_id, new_id) => concat([
      "rename|{old_id}|",
      selector.label,
      "|{new_id}|",
      new_label,
      if selector.field is some(field) { "|{field.name}" } else { "" },
    ])
    :retag(tag, new_tag) => concat(["retag|", tag, "|", new_tag])
  }

  prove payload == payload_of(record) by { unfold parts_of(record).join("|") 8 }
  concat([checksum(payload), " ", payload, "\n"])
}

// Reads a line without its LF. Returns none if its checksum or its form is wrong. What its fields
// hold is left for `Inventory.replay` to judge.
pub fn decode(line: [u8]) -> Record? {
  claim never panics
  claim if result is some(record) { line == line_of(record) }
  claim every record: Record {
    if record.is_valid() and line == line_of(record) { result == record }
  } by {
    splits_into_fields(record)
  }

  (stated, some(payload)) = line.cut(' ') else return none
  if stated != checksum(payload).bytes { return none }

  proof parts_rejoin(payload, payload.parts('|'), "|")
  match payload.split('|').list() {
    ["put", tag, host_id, host, model_id, model, location_id, location] => {
      ids = Ids {
        host: try parse_id(host_id),
        model: try parse_id(model_id),
        location: try parse_id(location_id),
      }

      :put(tag, Labels { host, model, location }, ids)
    }
    ["del", tag] => :del(tag)
    ["rename", old_id, label, new_id, new_label] => {
      rename = Rename { selector: Selector { label }, new_label }
      :rename(rename, try parse_id(old_id), try parse_id(new_id))
    }
    ["rename", old_id, label, new_id, new_label, word] => {
      rename = Rename { selector: Selector { label, field: try Field.parse(word) }, new_label }
      :rename(rename, try parse_id(old_id), try parse_id(new_id))
    }
    ["retag", tag, new_tag] => :retag(tag, new_tag)
    else => none
  }
}

// The harm to rule out: a record is written that recovery can't read, or reads as another.
pub proof fn reads_back(record: Record) {
  require record.is_valid()

  spec written = encode(record)
  claim written.size <= max_line_bytes and written.find('\n') == written.size - 1
  claim decode(written[..written.size - 1]) == record
}

fn parse_id(digits: [u8]) -> Id? {
  claim if result is some(id) { digits == decimal(id) } by { one_decimal(digits) }
  claim every id: Id {
    if digits == decimal(id) { result == id }
  }

  if digits.starts_with("0") { return none }
  Id.of(try digits.parse_digits(10))
}

// Adler-32, as eight lowercase hex digits.
fn checksum(payload: [u8]) -> Text {
  claim result.bytes == checksum_of(payload)

  var a = 1, b = 0
  for done, byte in payload {
    invariant (a, b) == adler_sums(payload[..done])

    a += byte
    if a >= modulus { a -= modulus }
    b += a
    if b >= modulus { b -= modulus }
  }

  (b * 65536 + a).hex(8)
}

const modulus = 65521
