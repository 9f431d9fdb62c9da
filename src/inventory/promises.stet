// What step and replay promise, in the words of SPEC.md. Only claims use this, and it calls none of
// the code that it judges.
part of inventory

pub spec fn is_right_put(
  before: Inventory,
  after: Inventory,
  tag: [u8],
  labels: Labels,
  answer: Answer,
) -> Bool {
  is_valid = fields.is_valid(tag) and labels.are_valid()
  fits = before.assets.has(tag) or before.assets.size < 1_000_000

  // P2: a valid put is accepted exactly when its tag exists or there's room.
  (answer is :stored(_)) == (is_valid and fits)
    and (answer is :refused(:full)) == (is_valid and not fits)
    and if answer is :stored(ids) {
      are_assigned(before.symbols, labels, ids)  // P3
        and has_stored(before, after, tag, labels, ids)
        and can_follow(before, :put(tag, labels, ids))  // Recovery won't call its record damaged.
    } else {
      answer == :refused(first_fault([tag, labels.host, labels.model, labels.location]) else :full)
    }
}

pub spec fn is_right_del(before: Inventory, after: Inventory, tag: [u8], answer: Answer) -> Bool {
  if fields.is_valid(tag) and before.assets.has(tag) {
    answer is :deleted and has_deleted(before, after, tag)
  } else {
    answer == :refused(first_fault([tag]) else :missing)
  }
}

// R10 and R11. How full the table is plays no part.
pub spec fn is_right_rename(
  before: Inventory,
  after: Inventory,
  rename: Rename,
  answer: Answer,
) -> Bool {
  Rename { selector, new_label } = rename
  if not can_select(before, selector) or not fields.is_valid(new_label) {
    return answer == :refused(first_fault([selector.label, new_label]) else :missing)
  }

  :renamed(Renamed { old_id, new_id, count }) = answer else return false
  before.symbols.pairs(old_id, selector.label)
    and if new_label == selector.label {
      new_id == old_id and count == 0
    } else {
      count == selected(before, selector)
        and count > 0
        and may_have_id(before, rename, old_id, new_id)
        and (before.symbols.is_live(new_id) or is_assigned(before.symbols, [], new_label, new_id))
        and has_renamed(before, after, rename, new_id)
        and can_follow(before, :rename(rename, old_id, new_id))  // Its record isn't damaged.
    }
}

// R11, except that in its third case, any free identifier will do.
spec fn may_have_id(before: Inventory, rename: Rename, old_id: Id, new_id: Id) -> Bool {
  if before.symbols.by_label.get(rename.new_label) is some(known) { return new_id == known }
  is_old_left = selected(before, rename.selector) < references(before.assets, old_id)
  if is_old_left { not before.symbols.is_live(new_id) } else { new_id == old_id }
}

// P6: the tags stay, each selected field names the new label, and any other is as it was.
spec fn has_renamed(before: Inventory, after: Inventory, rename: Rename, new_id: Id) -> Bool {
  (every tag: List<u8> { after.assets.has(tag) == before.assets.has(tag) })
    and every tag, was in before.assets {
      after.assets.get(tag) is some(now)
        and is_field_right(before, after, rename, new_id, :host, was.host, now.host)
        and is_field_right(before, after, rename, new_id, :model, was.model, now.model)
        and is_field_right(before, after, rename, new_id, :location, was.location, now.location)
    }
}

spec fn is_field_right(
  before: Inventory,
  after: Inventory,
  rename: Rename,
  new_id: Id,
  field: Field,
  was: Id,
  now: Id,
) -> Bool {
  if is_selected(before.symbols, was, field, rename.selector) {
    now == new_id and after.symbols.pairs(now, rename.new_label)
  } else {
    now == was and after.symbols.by_id.get(now)?.label == before.symbols.by_id.get(was)?.label
  }
}

// R12. How full the table is plays no part.
pub spec fn is_right_retag(
  before: Inventory,
  after: Inventory,
  tag: [u8],
  new_tag: [u8],
  answer: Answer,
) -> Bool {
  if first_fault([tag, new_tag]) is some(reason) { return answer == :refused(reason) }
  if not before.assets.has(tag) { return answer == :refused(:missing) }
  if new_tag == tag { return answer is :retagged and identical(after, before) }
  if before.assets.has(new_tag) { return answer == :refused(:taken) }
  answer is :retagged and has_retagged(before, after, tag, new_tag)
}

// P7: the asset's identifiers move to the new tag. Every other asset stays, and every symbol.
spec fn has_retagged(before: Inventory, after: Inventory, tag: [u8], new_tag: [u8]) -> Bool {
  after.assets.get(new_tag) == before.assets.get(tag)
    and not after.assets.has(tag)
    and identical(after.symbols, before.symbols)
    and every other: List<u8> {
      other == tag or other == new_tag or after.assets.get(other) == before.assets.get(other)
    }
}

// The first two refusals of SPEC.md, in its order. Both come before all the others.
spec fn first_fault(given: [[u8]]) -> Refusal? {
  if any field in given { not fields.is_well_formed(field) } { return :malformed }
  if any field in given { field.size > 255 } { return :long }
  none
}

// Each identifier that an asset names is there once, in ascending order, with its label and its
// true count. No other is.
spec fn is_right_list(inventory: Inventory, listed: [Symbol]) -> Bool {
  (every at in 1..listed.size { listed[at - 1].id < listed[at].id })
    and (every symbol in listed {
      inventory.symbols.pairs(symbol.id, symbol.label)
        and symbol.count == references(inventory.assets, symbol.id)
    })
    and every id: Id {
      (any symbol in listed { symbol.id == id }) == (references(inventory.assets, id) > 0)
    }
}

// R9: each asset that's asked for is there once, in bytewise tag order, with its labels. No other
// is.
spec fn is_right_listing(inventory: Inventory, selector: Selector?, listed: [Asset]) -> Bool {
  (every at in 1..listed.size { listed[at - 1].tag < listed[at].tag })
    and (every asset in listed {
      inventory.assets.get(asset.tag) is some(ids)
        and stand_for(inventory.symbols, ids, asset.labels)
        and is_asked_for(inventory.symbols, ids, selector)
    })
    and every tag, ids in inventory.assets {
      if is_asked_for(inventory.symbols, ids, selector) {
        any asset in listed { asset.tag == tag }
      }
    }
}

spec fn is_asked_for(symbols: Symbols, ids: Ids, selector: Selector?) -> Bool {
  if selector is some(given) { selected_in(symbols, ids, given) > 0 } else { true }
}

spec fn can_select(inventory: Inventory, selector: Selector) -> Bool {
  fields.is_valid(selector.label)
    and any _, ids in inventory.assets { selected_in(inventory.symbols, ids, selector) > 0 }
}

// How many fields are selected.
spec fn selected(inventory: Inventory, selector: Selector) -> Int {
  inventory.assets.values().sum(ids => selected_in(inventory.symbols, ids, selector))
}

// How many of one asset's fields are selected.
spec fn selected_in(symbols: Symbols, ids: Ids, selector: Selector) -> Int {
  Int(is_selected(symbols, ids.host, :host, selector))
    + Int(is_selected(symbols, ids.model, :model, selector))
    + Int(is_selected(symbols, ids.location, :location, selector))
}

// True if a field that holds this identifier names the label, and isn't ruled out by FIELD.
spec fn is_selected(symbols: Symbols, id: Id, field: Field, selector: Selector) -> Bool {
  symbols.pairs(id, selector.label) and (selector.field is none or selector.field == field)
}

// True if the record is a put that gives one of the assets just what it has now.
pub spec fn has_record(inventory: Inventory, record: Record) -> Bool {
  record is :put(tag, labels, ids)
    and inventory.assets.get(tag) == ids
    and stand_for(inventory.symbols, ids, labels)
}

// R6, apart from a line's checksum and form.
pub spec fn can_follow(before: Inventory, record: Record) -> Bool {
  match record {
    :put(tag, labels, ids) => fields.is_valid(tag)
      and labels.are_valid()
      and (before.assets.has(tag) or before.assets.size < 1_000_000)
      and are_one_to_one(before.symbols, labels, ids)
    :del(tag) => fields.is_valid(tag) and before.assets.has(tag)
    :rename(rename, old_id, new_id) => can_select(before, rename.selector)
      and fields.is_valid(rename.new_label)
      and rename.new_label != rename.selector.label
      and before.symbols.pairs(old_id, rename.selector.label)
      and may_have_id(before, rename, old_id, new_id)
    :retag(tag, new_tag) => fields.is_valid(tag)
      and fields.is_valid(new_tag)
      and before.assets.has(tag)
      and not before.assets.has(new_tag)  // So the two tags differ.
  }
}

// No identifier is paired with two labels, and no label with two identifiers.
spec fn are_one_to_one(live: Symbols, labels: Labels, ids: Ids) -> Bool {
  pairs = [(ids.host, labels.host), (ids.model, labels.model), (ids.location, labels.location)]
  every pair in pairs {
    (every other in pairs { (other.0 == pair.0) == (other.1 == pair.1) })
      and every id, entry in live.by_id { (id == pair.0) == (entry.label == pair.1) }
  }
}

// R4: the table has changed just as the record says, with the identifiers that were recorded.
spec fn has_applied(before: Inventory, after: Inventory, record: Record) -> Bool {
  match record {
    :put(tag, labels, ids) => has_stored(before, after, tag, labels, ids)
    :del(tag) => has_deleted(before, after, tag)
    :rename(rename, _, new_id) => has_renamed(before, after, rename, new_id)
    :retag(tag, new_tag) => has_retagged(before, after, tag, new_tag)
  }
}

spec fn has_stored(
  before: Inventory,
  after: Inventory,
  tag: [u8],
  labels: Labels,
  ids: Ids,
) -> Bool {
  after.assets.get(tag) == ids
    and stand_for(after.symbols, ids, labels)
    and keeps_others(before, after, tag)
}

spec fn has_deleted(before: Inventory, after: Inventory, tag: [u8]) -> Bool {
  not after.assets.has(tag) and keeps_others(before, after, tag)
}

pub spec fn Record.is_valid(self) -> Bool {
  match self {
    :put(tag, labels, _) => fields.is_valid(tag) and labels.are_valid()
    :del(tag) => fields.is_valid(tag)
    :rename(rename, _, _) =>
      fields.is_valid(rename.selector.label) and fields.is_valid(rename.new_label)
    :retag(tag, new_tag) => fields.is_valid(tag) and fields.is_valid(new_tag)
  }
}

spec fn Labels.are_valid(self) -> Bool {
  fields.is_valid(@host) and fields.is_valid(@model) and fields.is_valid(@location)
}

// R2, for the three fields in order. A label that's repeated in the put has one identifier.
spec fn are_assigned(before: Symbols, labels: Labels, ids: Ids) -> Bool {
  is_host_right = is_assigned(before, [], labels.host, ids.host)
  is_model_right = if labels.model == labels.host {
    ids.model == ids.host
  } else {
    is_assigned(before, [ids.host], labels.model, ids.model)
  }

  is_location_right = if labels.location == labels.host {
    ids.location == ids.host
  } else if labels.location == labels.model {
    ids.location == ids.model
  } else {
    is_assigned(before, [ids.host, ids.model], labels.location, ids.location)
  }

  is_host_right and is_model_right and is_location_right
}

// An existing label keeps its identifier. A new one gets the least that's neither live nor taken.
spec fn is_assigned(before: Symbols, taken: [Id], label: [u8], id: Id) -> Bool {
  if before.by_label.get(label) is some(known) { return id == known }
  not before.is_live(id)
    and not taken.has(id)
    and every less in 1..id { before.is_live(less) or taken.has(less) }
}

spec fn stand_for(symbols: Symbols, ids: Ids, labels: Labels) -> Bool {
  symbols.pairs(ids.host, labels.host)
    and symbols.pairs(ids.model, labels.model)
    and symbols.pairs(ids.location, labels.location)
}

// The harm to rule out: a change to one asset adds, loses or relabels another. With P1, an asset's
// identifiers are live both before and after, so it reads back the same.
spec fn keeps_others(before: Inventory, after: Inventory, tag: [u8]) -> Bool {
  keeps_labels(before.symbols, after.symbols) and every other: List<u8> {
    other == tag or after.assets.get(other) == before.assets.get(other)
  }
}
