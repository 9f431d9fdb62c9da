// Lemmas about the fields that a selector finds.
part of inventory

// Comparing identifiers finds the same fields as comparing labels.
proof fn target_hits_selected(inventory: Inventory, selector: Selector, target: Target) {
  require inventory.symbols.pairs(target.id, selector.label), target.field == selector.field
  claim every ids: Ids {
    selected_in(inventory.symbols, ids, selector) == target.count_in(ids)
  }

  claim selected(inventory, selector) == hits_in(inventory.assets, target)
  claim can_select(inventory, selector) == (hits_in(inventory.assets, target) > 0)
  claim hits_in(inventory.assets, target) <= references(inventory.assets, target.id)
  claim if selector.field is none {
    hits_in(inventory.assets, target) == references(inventory.assets, target.id)
  }

  prove every id: Id {
    inventory.symbols.pairs(id, selector.label) == (id == target.id)
  }

  sum_same(
    inventory.assets.values(),
    ids => selected_in(inventory.symbols, ids, selector),
    ids => target.count_in(ids),
  )
}

proof fn counts_follow_fields(before: [Ids], after: [Ids], target: Target, new_id: Id, id: Id) {
  require after.size == before.size, new_id != target.id
  require every at in 0..before.size { after[at] == target.replace_in(before[at], new_id) }

  spec moved = before.sum(ids => target.count_in(ids))
  claim after.sum(ids => ids.count_of(id))
    == before.sum(ids => ids.count_of(id))
      + if id == new_id { moved } else if id == target.id { -moved } else { 0 }

  if before.size > 0 {
    counts_follow_fields(before[..before.size - 1], after[..after.size - 1], target, new_id, id)
  }
}

// If a target hits as many fields as name its identifier, it hits each of them.
proof fn all_are_hit(assets: Map<List<u8>, Ids>, target: Target) {
  require hits_in(assets, target) == references(assets, target.id)
  claim every _, ids in assets { target.count_in(ids) == ids.count_of(target.id) }
}
