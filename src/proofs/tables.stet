// Lemmas about two inventories that hold the same assets.
part of inventory

spec fn have_same_labels(a: Symbols, b: Symbols, ids: Ids) -> Bool {
  a.by_id.get(ids.host)?.label == b.by_id.get(ids.host)?.label
    and a.by_id.get(ids.model)?.label == b.by_id.get(ids.model)?.label
    and a.by_id.get(ids.location)?.label == b.by_id.get(ids.location)?.label
}

proof fn live_ids_are_named(inventory: Inventory, id: Id) {
  require inventory.symbols.is_live(id)
  claim any _, ids in inventory.assets { ids.count_of(id) > 0 }
}

// The symbols follow from the assets, so the log needn't hold them.
proof fn assets_decide_symbols(a: Inventory, b: Inventory) {
  require a.assets == b.assets
  require every _, ids in a.assets { have_same_labels(a.symbols, b.symbols, ids) }
  claim is_same_table(a, b)

  prove every id: Id { a.symbols.count_of(id) == b.symbols.count_of(id) } by {
    permutation_of_equal_maps(a.assets, b.assets)
  }

  prove every id: Id { a.symbols.by_id.get(id) == b.symbols.by_id.get(id) } by {
    if a.symbols.is_live(id) { live_ids_are_named(a, id) }
  }

  ids_decide_labels(a.symbols, b.symbols)
}

proof fn ids_decide_labels(a: Symbols, b: Symbols) {
  require a.by_id == b.by_id
  claim a.by_label == b.by_label

  prove every label, id in a.by_label { b.by_label.get(label) == id }

  prove every label, id in b.by_label { a.by_label.get(label) == id } by {
    prove a.pairs(id, label)
  }
}

proof fn selects_alike(a: Inventory, b: Inventory, selector: Selector) {
  require is_same_table(a, b)
  claim every ids: Ids {
    selected_in(a.symbols, ids, selector) == selected_in(b.symbols, ids, selector)
  }

  claim can_select(a, selector) == can_select(b, selector)
  claim selected(a, selector) == selected(b, selector)

  prove every id: Id {
    a.symbols.pairs(id, selector.label) == b.symbols.pairs(id, selector.label)
  }

  permutation_of_equal_maps(a.assets, b.assets)
  sum_same(
    a.assets.values(),
    ids => selected_in(a.symbols, ids, selector),
    ids => selected_in(b.symbols, ids, selector),
  )
}

proof fn rename_answers_alike(
  a: Inventory,
  b: Inventory,
  next_a: Inventory,
  next_b: Inventory,
  rename: Rename,
  answer_a: Answer,
  answer_b: Answer,
) {
  require is_same_table(a, b)
  require is_right_rename(a, next_a, rename, answer_a), is_right_rename(b, next_b, rename, answer_b)
  claim answer_a == answer_b

  selects_alike(a, b, rename.selector)
  prove every id: Id { a.symbols.by_id.get(id) == b.symbols.by_id.get(id) }
  prove a.symbols.by_label.get(rename.new_label) == b.symbols.by_label.get(rename.new_label)
  if answer_a is :renamed(x) and answer_b is :renamed(y) {
    prove x.old_id == y.old_id
    prove x.count == y.count
    prove references(a.assets, x.old_id) == references(b.assets, x.old_id)
    prove x.new_id == y.new_id
  }
}

proof fn accept_alike(a: Inventory, b: Inventory, record: Record) {
  require is_same_table(a, b), can_follow(a, record)
  claim can_follow(b, record)

  if record is :rename(rename, old_id, new_id) {
    selects_alike(a, b, rename.selector)
    prove a.symbols.by_id.get(old_id) == b.symbols.by_id.get(old_id)
    prove a.symbols.by_id.get(new_id) == b.symbols.by_id.get(new_id)
    prove a.symbols.by_label.get(rename.new_label) == b.symbols.by_label.get(rename.new_label)
    prove references(a.assets, old_id) == references(b.assets, old_id)
  }
}

proof fn stay_the_same(
  a: Inventory,
  b: Inventory,
  next_a: Inventory,
  next_b: Inventory,
  record: Record,
) {
  require is_same_table(a, b), has_applied(a, next_a, record), has_applied(b, next_b, record)
  claim is_same_table(next_a, next_b)

  if record is :rename(rename, _, new_id) {
    renames_alike(a, b, next_a, next_b, rename, new_id)
    return
  }

  if record is :retag(tag, new_tag) {
    retags_alike(a, b, next_a, next_b, tag, new_tag)
    return
  }

  prove next_a.assets == next_b.assets
  prove every tag, ids in next_a.assets {
    have_same_labels(next_a.symbols, next_b.symbols, ids)
  } by {
    prove next_b.assets.get(tag) == ids
    prove are_live(next_a.symbols, ids) and are_live(next_b.symbols, ids)
    if not (record is :put(changed, _, _) and changed == tag) {
      prove a.assets.get(tag) == ids and b.assets.get(tag) == ids
      prove are_live(a.symbols, ids) and are_live(b.symbols, ids)
    }
  }

  assets_decide_symbols(next_a, next_b)
}

proof fn renames_alike(
  a: Inventory,
  b: Inventory,
  next_a: Inventory,
  next_b: Inventory,
  rename: Rename,
  new_id: Id,
) {
  require is_same_table(a, b),
    has_renamed(a, next_a, rename, new_id),
    has_renamed(b, next_b, rename, new_id)
  claim is_same_table(next_a, next_b)

  prove every id: Id { a.symbols.by_id.get(id) == b.symbols.by_id.get(id) }
  prove every tag, ids in next_a.assets {
    next_b.assets.get(tag) == ids and have_same_labels(next_a.symbols, next_b.symbols, ids)
  } by {
    prove a.assets.has(tag)
    prove a.assets.get(tag) == b.assets.get(tag)
  }

  prove every tag: List<u8> { next_a.assets.get(tag) == next_b.assets.get(tag) }
  prove next_a.assets == next_b.assets

  assets_decide_symbols(next_a, next_b)
}

proof fn retags_alike(
  a: Inventory,
  b: Inventory,
  next_a: Inventory,
  next_b: Inventory,
  tag: [u8],
  new_tag: [u8],
) {
  require is_same_table(a, b),
    has_retagged(a, next_a, tag, new_tag),
    has_retagged(b, next_b, tag, new_tag)
  claim is_same_table(next_a, next_b)

  prove every other: List<u8> { next_a.assets.get(other) == next_b.assets.get(other) }
}

spec fn is_part_of(part: Inventory, whole: Inventory) -> Bool {
  every tag, ids in part.assets {
    whole.assets.get(tag) == ids and have_same_labels(whole.symbols, part.symbols, ids)
  }
}

proof fn part_accepts(part: Inventory, whole: Inventory, record: Record) {
  require is_part_of(part, whole), has_record(whole, record), part.assets.size < whole.assets.size
  claim can_follow(part, record)

  prove every id, entry in part.symbols.by_id { whole.symbols.pairs(id, entry.label) } by {
    live_ids_are_named(part, id)
  }
}

proof fn part_grows(part: Inventory, grown: Inventory, whole: Inventory, record: Record) {
  require is_part_of(part, whole), has_record(whole, record), has_applied(part, grown, record)
  claim is_part_of(grown, whole)

  prove every tag, ids in grown.assets {
    whole.assets.get(tag) == ids and have_same_labels(whole.symbols, grown.symbols, ids)
  } by {
    prove are_live(grown.symbols, ids)
    if not (record is :put(changed, _, _) and changed == tag) {
      prove part.assets.get(tag) == ids and are_live(part.symbols, ids)
    }
  }
}

proof fn is_listed(inventory: Inventory, symbol: Symbol) {
  require inventory.symbols.pairs(symbol.id, symbol.label)
  require symbol.count == inventory.symbols.count_of(symbol.id)
  claim inventory.list().has(symbol)
}

proof fn listings_agree(
  a: Inventory,
  b: Inventory,
  selector: Selector?,
  of_a: [Asset],
  of_b: [Asset],
) {
  require is_same_table(a, b),
    is_right_listing(a, selector, of_a),
    is_right_listing(b, selector, of_b)
  claim of_a == of_b

  prove every asset in of_a { of_b.has(asset) } by { is_listed_too(a, b, selector, of_b, asset) }
  prove every asset in of_b { of_a.has(asset) } by { is_listed_too(b, a, selector, of_a, asset) }

  same_members_sorted(of_a, of_b, (x, y) => x.tag < y.tag)
}

proof fn is_listed_too(
  a: Inventory,
  b: Inventory,
  selector: Selector?,
  of_b: [Asset],
  asset: Asset,
) {
  require is_same_table(a, b), is_right_listing(b, selector, of_b)
  require a.assets.get(asset.tag) is some(ids)
    and stand_for(a.symbols, ids, asset.labels)
    and is_asked_for(a.symbols, ids, selector)
  claim of_b.has(asset)

  if selector is some(given) { selects_alike(a, b, given) }
  prove b.assets.get(asset.tag) == a.assets.get(asset.tag)
  prove stand_for(b.symbols, b.assets[asset.tag], asset.labels)
  prove any other in of_b { other.tag == asset.tag }
}
