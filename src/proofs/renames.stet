// Lemmas about the fields that a selector finds.
part of inventory

// Comparing identifiers finds the same fields as comparing labels.
proof fn target_hits_selected(inventory: Inventory, selector: Selector, target: Target) {
  require inventory.symbols.pairs(target.id, selector.label), target.field == selector.field
  claim every ids: Ids {
    selected_in(inventory.symbols, ids, selector) == target.count_in(ids)
  }

  claim selected(inventory, selector) == hits_in(inventory.assets, target)
  claim can_select(inventory, selector) == (hits_in(inventory.assets, target) > 0)
  claim hits_in(inventory.assets, target) <= references(inventory.assets, target.id)
  claim if selector.field is none {
    hits_in(inventory.assets, target) == references(inventory.assets, target.id)
  }

  prove every id: Id {
    inventory.symbols.pairs(id, selector.label) == (id == target.id)
  }

  sum_same(
    inventory.assets.values(),
    ids => selected_in(inventory.symbols, ids, selector),
    ids => target.count_in(ids),
  )
}

proof fn counts_follow_fields(before: [Ids], after: [Ids], target: Target, new_id: Id, id: Id) {
  require after.size == before.size, new_id != target.id
  require every at in 0..before.size { after[at] == target.replace_in(before[at], new_id) }

  spec moved = before.sum(ids => target.count_in(ids))
  claim after.sum(ids => ids.count_of(id))
    == before.sum(ids => ids.count_of(id))
      + if id == new_id { moved } else if id == target.id { -moved } else { 0 }

  if before.size > 0 {
    counts_follow_fields(before[..before.size - 1], after[..after.size - 1], target, new_id, id)
  }
}

proof fn selects_alike(a: Inventory, b: Inventory, selector: Selector) {
  require is_same_table(a, b)
  claim every ids: Ids {
    selected_in(a.symbols, ids, selector) == selected_in(b.symbols, ids, selector)
  }

  claim can_select(a, selector) == can_select(b, selector)
  claim selected(a, selector) == selected(b, selector)

  prove every id: Id {
    a.symbols.pairs(id, selector.label) == b.symbols.pairs(id, selector.label)
  }

  permutation_of_equal_maps(a.assets, b.assets)
  sum_same(
    a.assets.values(),
    ids => selected_in(a.symbols, ids, selector),
    ids => selected_in(b.symbols, ids, selector),
  )
}

proof fn renames_alike(
  a: Inventory,
  b: Inventory,
  next_a: Inventory,
  next_b: Inventory,
  rename: Rename,
  new_id: Id,
) {
  require is_same_table(a, b),
    has_renamed(a, next_a, rename, new_id),
    has_renamed(b, next_b, rename, new_id)
  claim is_same_table(next_a, next_b)

  prove every id: Id { a.symbols.by_id.get(id) == b.symbols.by_id.get(id) }
  prove every tag, ids in next_a.assets {
    next_b.assets.get(tag) == ids and have_same_labels(next_a.symbols, next_b.symbols, ids)
  } by {
    prove a.assets.has(tag)
    prove a.assets.get(tag) == b.assets.get(tag)
  }

  prove every tag: List<u8> { next_a.assets.get(tag) == next_b.assets.get(tag) }
  prove next_a.assets == next_b.assets

  assets_decide_symbols(next_a, next_b)
}

proof fn rename_answers_alike(
  a: Inventory,
  b: Inventory,
  next_a: Inventory,
  next_b: Inventory,
  rename: Rename,
  answer_a: Answer,
  answer_b: Answer,
) {
  require is_same_table(a, b)
  require is_right_rename(a, next_a, rename, answer_a), is_right_rename(b, next_b, rename, answer_b)
  claim answer_a == answer_b

  selects_alike(a, b, rename.selector)
  prove every id: Id { a.symbols.by_id.get(id) == b.symbols.by_id.get(id) }
  prove a.symbols.by_label.get(rename.new_label) == b.symbols.by_label.get(rename.new_label)
  if answer_a is :renamed(x) and answer_b is :renamed(y) {
    prove x.old_id == y.old_id
    prove x.count == y.count
    prove references(a.assets, x.old_id) == references(b.assets, x.old_id)
    prove x.new_id == y.new_id
  }
}

proof fn listings_agree(
  a: Inventory,
  b: Inventory,
  selector: Selector?,
  of_a: [Asset],
  of_b: [Asset],
) {
  require is_same_table(a, b),
    is_right_listing(a, selector, of_a),
    is_right_listing(b, selector, of_b)
  claim of_a == of_b

  prove every asset in of_a { of_b.has(asset) } by { is_listed_too(a, b, selector, of_b, asset) }
  prove every asset in of_b { of_a.has(asset) } by { is_listed_too(b, a, selector, of_a, asset) }

  same_members_sorted(of_a, of_b, (x, y) => x.tag < y.tag)
}

proof fn is_listed_too(
  a: Inventory,
  b: Inventory,
  selector: Selector?,
  of_b: [Asset],
  asset: Asset,
) {
  require is_same_table(a, b), is_right_listing(b, selector, of_b)
  require a.assets.get(asset.tag) is some(ids)
    and stand_for(a.symbols, ids, asset.labels)
    and is_asked_for(a.symbols, ids, selector)
  claim of_b.has(asset)

  if selector is some(given) { selects_alike(a, b, given) }
  prove b.assets.get(asset.tag) == a.assets.get(asset.tag)
  prove stand_for(b.symbols, b.assets[asset.tag], asset.labels)
  prove any other in of_b { other.tag == asset.tag }
}

// If a target hits as many fields as name its identifier, it hits each of them.
proof fn all_are_hit(assets: Map<List<u8>, Ids>, target: Target) {
  require hits_in(assets, target) == references(assets, target.id)
  claim every _, ids in assets { target.count_in(ids) == ids.count_of(target.id) }
}
