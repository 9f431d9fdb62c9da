// What a tag or a label may hold.

pub const max_bytes = 255

pub spec fn is_well_formed(field: [u8]) -> Bool {
  field.size > 0 and every byte in field { byte >= 32 and byte != 127 and byte != '|' }
}

pub spec fn is_valid(field: [u8]) -> Bool { is_well_formed(field) and field.size <= 255 }

pub fn is_malformed(field: [u8]) -> Bool {
  claim result == not is_well_formed(field)

  field.is_empty() or field.any(byte => byte is 0..=31 | 127 | '|')
}

pub fn is_long(field: [u8]) -> Bool { field.size > max_bytes }
