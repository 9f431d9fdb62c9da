// Renaming a label. Nothing records which assets name one, since every put would pay for that, so a
// rename passes over all the assets, at most twice.
part of inventory

// What a rename's selector finds.
data Selection { target: Target, count: Int }

spec fn hits_in(assets: Map<List<u8>, Ids>, target: Target) -> Int {
  assets.values().sum(ids => target.count_in(ids))
}

fn Inventory.rename(edit self, rename: Rename) -> Answer {
  claim is_right_rename(old self, self, rename, result)
  claim if result is :refused(_) | :renamed(Renamed { count: 0, .. }) { identical(self, old self) }

  if field_refusal([rename.selector.label, rename.new_label]) is some(reason) {
    return :refused(reason)
  }

  selection = @select(rename.selector) else return :refused(:missing)
  old_id = selection.target.id
  if rename.new_label == rename.selector.label {
    return :renamed(Renamed { old_id, new_id: old_id, count: 0 })
  }

  new_id = @inherited_id(selection, rename.new_label) else @symbols.least_free()
  @reassign(selection, rename, new_id)
  :renamed(Renamed { old_id, new_id, count: selection.count })
}

fn Inventory.replay_rename(edit self, rename: Rename, old_id: Id, new_id: Id) -> Bool {
  claim result == can_follow(old self, :rename(rename, old_id, new_id))
  claim if result { has_renamed(old self, self, rename, new_id) } else { identical(self, old self) }

  Rename { selector, new_label } = rename
  if field_refusal([selector.label, new_label]) is not none { return false }
  selection = @select(selector) else return false
  if new_label == selector.label or old_id != selection.target.id { return false }

  is_allowed = match @inherited_id(selection, new_label) {
    some(inherited) => new_id == inherited
    none => not @symbols.by_id.has(new_id)
  }

  if is_allowed { @reassign(selection, rename, new_id) }
  is_allowed
}

// Returns none if no field is selected.
fn Inventory.select(self, selector: Selector) -> Selection? {
  claim (result is not none) == can_select(self, selector)
  claim if result is some(Selection { target, count }) {
    @symbols.pairs(target.id, selector.label)
      and target.field == selector.field
      and count == selected(self, selector)
      and count == hits_in(@assets, target)
      and 0 < count <= @symbols.count_of(target.id)
  }

  symbol = try @symbols.find(selector.label)
  target = Target { id: symbol.id, field: selector.field }
  proof target_hits_selected(self, selector, target)
  if selector.field is none { return Selection { target, count: symbol.count } }

  var count = 0
  for _, ids in @assets { count += target.count_in(ids) }
  if count > 0 { Selection { target, count } } else { none }
}

// The new label's identifier in the first two cases of R11. In the third, it needs a free one.
fn Inventory.inherited_id(self, selection: Selection, new_label: [u8]) -> Id? {
  if @symbols.by_label.get(new_label) is some(known) { return known }
  old_id = selection.target.id
  if selection.count == @symbols.by_id[old_id].count { old_id } else { none }
}

// Makes the selected fields name this label, under this identifier.
fn Inventory.reassign(edit self, selection: Selection, rename: Rename, new_id: Id) {
  proved require can_follow(self, :rename(rename, selection.target.id, new_id))
  proved require @select(rename.selector) == selection
  claim has_renamed(old self, self, rename, new_id)

  Selection { target, count } = selection
  prove every id: Id {
    @symbols.pairs(id, rename.selector.label) == (id == target.id)
  }

  if new_id == target.id {
    prove hits_in(@assets, target) == references(@assets, target.id)
    proof all_are_hit(@assets, target)
    @symbols.relabel(new_id, rename.new_label)
    return
  }

  @symbols.acquire_as(new_id, rename.new_label, count)
  @symbols.release(target.id, count)
  repoint(edit @assets, target, new_id)
  proof named_ids_are_counted(@assets)
}

fn repoint(edit assets: Map<List<u8>, Ids>, target: Target, new_id: Id) {
  proved require new_id != target.id
  spec moved = hits_in(old assets, target)
  claim assets.size == (old assets).size
  claim every tag: List<u8> { assets.has(tag) == (old assets).has(tag) }
  claim every tag, was in old assets { assets.get(tag) == target.replace_in(was, new_id) }
  claim every id: Id {
    references(assets, id)
      == references(old assets, id)
        + if id == new_id { moved } else if id == target.id { -moved } else { 0 }
  } by {
    counts_follow_fields((old assets).values(), assets.values(), target, new_id, id)
  }

  for _, edit ids in assets { ids = target.replace_in(ids, new_id) }
}

fn Target.replace_in(self, ids: Ids, new_id: Id) -> Ids {
  Ids {
    host: if @hits(:host, ids.host) { new_id } else { ids.host },
    model: if @hits(:model, ids.model) { new_id } else { ids.model },
    location: if @hits(:location, ids.location) { new_id } else { ids.location },
  }
}
