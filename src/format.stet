// The log's format, in the words of SPEC.md. Only claims use this, and it calls none of the code
// that it judges.
part of records

// A record's line, without its LF.
pub spec fn line_of(record: Record) -> [u8] {
  checksum_of(payload_of(record)) + " " + payload_of(record)
}

spec fn payload_of(record: Record) -> [u8] { parts_of(record).join("|") }

spec fn parts_of(record: Record) -> [[u8]] {
  match record {
    :put(tag, labels, ids) => [
      "put",
      tag,
      decimal(ids.host),
      labels.host,
      decimal(ids.model),
      labels.model,
      decimal(ids.location),
      labels.location,
    ]
    :del(tag) => ["del", tag]
    :rename(Rename { selector, new_label }, old_id, new_id) => match selector.field {
      none => ["rename", decimal(old_id), selector.label, decimal(new_id), new_label]
      some(field) => [
        "rename",
        decimal(old_id),
        selector.label,
        decimal(new_id),
        new_label,
        field.name,
      ]
    }
    :retag(tag, new_tag) => ["retag", tag, new_tag]
  }
}

spec fn checksum_of(payload: [u8]) -> [u8] {
  (a, b) = adler_sums(payload)
  hex_digits(b * 65536 + a, 8)
}

// Adler-32's A and B.
spec fn adler_sums(payload: [u8]) -> (Int, Int) {
  claim 0 <= result.0 < 65521 and 0 <= result.1 < 65521

  byte = payload.last() else return (1, 0)
  (a, b) = adler_sums(payload[..payload.size - 1])
  next_a = (a + byte) % 65521
  (next_a, (b + next_a) % 65521)
}

spec fn hex_digits(number: Int, count: Int) -> [u8] {
  require number >= 0
  decreases count
  claim result.size == max(count, 0) and every digit in result { digit is '0'..='9' | 'a'..='f' }

  if count <= 0 { return [] }
  hex_digits(number / 16, count - 1) + ["0123456789abcdef"[number % 16]]
}
