// Renaming a label. Nothing records which assets name one, since every put would pay for that, so a
// rename passes over all the assets, at most twice.
part of inventory

fn Inventory.rename(edit self, rename: Rename) -> Answer {
  claim is_right_rename(old self, self, rename, result)
  claim if result is :refused(_) | :renamed(Renamed { count: 0, .. }) { identical(self, old self) }

  if field_refusal([rename.selector.label, rename.new_label]) is some(reason) {
    return :refused(reason)
  }

  (matcher, count) = @select(rename.selector) else return :refused(:missing)
  old_id = matcher.id
  if rename.new_label == rename.selector.label {
    return :renamed(Renamed { old_id, new_id: old_id, count: 0 })
  }

  new_id = @inherited_id(old_id, count, rename.new_label) else @symbols.least_free()
  @reassign(matcher, count, rename, new_id)
  :renamed(Renamed { old_id, new_id, count })
}

fn Inventory.replay_rename(edit self, rename: Rename, old_id: Id, new_id: Id) -> Bool {
  claim result == can_follow(old self, :rename(rename, old_id, new_id))
  claim if result { has_renamed(old self, self, rename, new_id) } else { identical(self, old self) }

  Rename { selector, new_label } = rename
  if field_refusal([selector.label, new_label]) is not none { return false }
  (matcher, count) = @select(selector) else return false
  if new_label == selector.label or old_id != matcher.id { return false }

  is_allowed = match @inherited_id(old_id, count, new_label) {
    some(inherited) => new_id == inherited
    none => not @symbols.by_id.has(new_id)
  }

  if is_allowed { @reassign(matcher, count, rename, new_id) }
  is_allowed
}

// The new label's identifier in the first two cases of R11, if `count` fields are renamed. In the
// third, it needs a free one.
fn Inventory.inherited_id(self, old_id: Id, count: Int, new_label: [u8]) -> Id? {
  if @symbols.by_label.get(new_label) is some(known) { return known }
  if count == @symbols.by_id[old_id].count { old_id } else { none }
}

// Makes the `count` selected fields name this label, under this identifier.
fn Inventory.reassign(edit self, matcher: IdMatcher, count: Int, rename: Rename, new_id: Id) {
  proved require can_follow(self, :rename(rename, matcher.id, new_id))
  proved require @select(rename.selector) == (matcher, count)
  claim has_renamed(old self, self, rename, new_id)

  prove every id: Id {
    @symbols.pairs(id, rename.selector.label) == (id == matcher.id)
  }

  if new_id == matcher.id {
    prove hits_in(@assets, matcher) == references(@assets, matcher.id)
    proof all_are_hit(@assets, matcher)
    @symbols.relabel(new_id, rename.new_label)
    return
  }

  @symbols.acquire_as(new_id, rename.new_label, count)
  @symbols.release(matcher.id, count)
  repoint(edit @assets, matcher, new_id)
  proof named_ids_are_counted(@assets)
}

fn repoint(edit assets: Map<List<u8>, Ids>, matcher: IdMatcher, new_id: Id) {
  proved require new_id != matcher.id
  spec moved = hits_in(old assets, matcher)
  claim assets.size == (old assets).size
  claim every tag: List<u8> { assets.has(tag) == (old assets).has(tag) }
  claim every tag, was in old assets { assets.get(tag) == matcher.replace_in(was, new_id) }
  claim every id: Id {
    references(assets, id)
      == references(old assets, id)
        + if id == new_id { moved } else if id == matcher.id { -moved } else { 0 }
  } by {
    counts_follow_fields((old assets).values(), assets.values(), matcher, new_id, id)
  }

  for _, edit ids in assets { ids = matcher.replace_in(ids, new_id) }
}
