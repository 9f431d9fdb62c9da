// An asset's fields, and what a tag or a label may hold.

pub const max_bytes = 255

pub type Field = host | model | location

pub fn Field.parse(word: [u8]) -> Field? {
  claim every field: Field { (result == field) == (word == field.name) }

  match word {
    "host" => :host
    "model" => :model
    "location" => :location
    else => none
  }
}

pub spec fn is_well_formed(field: [u8]) -> Bool {
  field.size > 0 and every byte in field { byte >= 32 and byte != 127 and byte != '|' }
}

pub spec fn is_valid(field: [u8]) -> Bool { is_well_formed(field) and field.size <= 255 }

pub fn is_malformed(field: [u8]) -> Bool {
  claim result == not is_well_formed(field)

  field.is_empty() or field.any(byte => byte is 0..=31 | 127 | '|')
}

pub fn is_long(field: [u8]) -> Bool { field.size > max_bytes }

// Returns a few bytes that can stand in for the start of a field, however that field goes on.
pub fn abridge(start: [u8]) -> [u8] {
  claim result.size <= 256
  claim every rest: List<u8> {
    is_well_formed(result + rest) == is_well_formed(start + rest)
      and is_valid(result + rest) == is_valid(start + rest)
      and (not is_valid(start + rest) or result == start)
  }

  if not is_long(start) { return start }
  if is_malformed(start) { "\u{7f}" } else { start[..max_bytes + 1] }
}
