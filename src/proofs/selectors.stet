// Lemmas about the fields that a selector finds.
part of inventory

// Comparing identifiers finds the same fields as comparing labels.
proof fn matcher_hits_selected(inventory: Inventory, selector: Selector, matcher: IdMatcher) {
  require inventory.symbols.pairs(matcher.id, selector.label), matcher.field == selector.field
  claim every ids: Ids {
    selected_in(inventory.symbols, ids, selector) == matcher.count_in(ids)
  }

  claim selected(inventory, selector) == hits_in(inventory.assets, matcher)
  claim can_select(inventory, selector) == (hits_in(inventory.assets, matcher) > 0)
  claim hits_in(inventory.assets, matcher) <= references(inventory.assets, matcher.id)
  claim if selector.field is none {
    hits_in(inventory.assets, matcher) == references(inventory.assets, matcher.id)
  }

  prove every id: Id {
    inventory.symbols.pairs(id, selector.label) == (id == matcher.id)
  }

  sum_same(
    inventory.assets.values(),
    ids => selected_in(inventory.symbols, ids, selector),
    ids => matcher.count_in(ids),
  )
}

proof fn counts_follow_fields(before: [Ids], after: [Ids], matcher: IdMatcher, new_id: Id, id: Id) {
  require after.size == before.size, new_id != matcher.id
  require every at in 0..before.size { after[at] == matcher.replace_in(before[at], new_id) }

  spec moved = before.sum(ids => matcher.count_in(ids))
  claim after.sum(ids => ids.count_of(id))
    == before.sum(ids => ids.count_of(id))
      + if id == new_id { moved } else if id == matcher.id { -moved } else { 0 }

  if before.size > 0 {
    counts_follow_fields(before[..before.size - 1], after[..after.size - 1], matcher, new_id, id)
  }
}

// If a matcher hits as many fields as name its identifier, it hits each of them.
proof fn all_are_hit(assets: Map<List<u8>, Ids>, matcher: IdMatcher) {
  require hits_in(assets, matcher) == references(assets, matcher.id)
  claim every _, ids in assets { matcher.count_in(ids) == ids.count_of(matcher.id) }
}
