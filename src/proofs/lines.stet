// Lemmas about the log's lines.
part of records

proof fn id_is_short(id: Id) {
  claim 1 <= decimal(id).size <= 9 and decimal(id)[0] != '0'
  claim every digit in decimal(id) { digit is '0'..='9' }
}

proof fn parts_are_plain(record: Record) {
  require record.is_valid()
  claim every part in parts_of(record) { not part.has('|') and not part.has('\n') }
}

pub proof fn fits_a_line(record: Record) {
  require record.is_valid()
  claim line_of(record).size < max_line_bytes and not line_of(record).has('\n')

  if record is :put(_, _, ids) {
    id_is_short(ids.host)
    id_is_short(ids.model)
    id_is_short(ids.location)
    unfold parts_of(record).join("|") 8
  }
}

proof fn splits_into_fields(record: Record) {
  require record.is_valid()

  spec payload = payload_of(record)
  claim line_of(record).cut(' ').0 == checksum_of(payload)
    and line_of(record).cut(' ').1 == some(payload)
  claim payload.parts('|') == parts_of(record)

  parts_are_plain(record)
}
