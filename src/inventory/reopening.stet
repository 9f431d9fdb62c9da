// Why reopening and compacting never change later answers (P5). The driver calls none of this. Each
// function makes the real calls, so that a claim can compare them.
part of inventory

// True if both have the same assets and symbols. They may differ in the order of their maps, and in
// how they remember free identifiers.
pub spec fn is_same_table(a: Inventory, b: Inventory) -> Bool {
  a.assets == b.assets
    and a.symbols.by_id == b.symbols.by_id
    and a.symbols.by_label == b.symbols.by_label
}

// Nothing that's read can tell two such tables apart.
pub proof fn reads_alike(a: Inventory, b: Inventory, field: [u8]) {
  require is_same_table(a, b)
  claim if a.get(field) returns labels { b.get(field) returns labels }
  claim if a.get(field) fails reason { b.get(field) fails reason }
  claim if a.find(field) returns symbol { b.find(field) returns symbol }
  claim if a.find(field) fails reason { b.find(field) fails reason }
  claim a.list() == b.list() by {
    // Without these two, only the longer search finds the proof.
    prove every symbol in a.list() { b.list().has(symbol) } by { is_listed(b, symbol) }
    prove every symbol in b.list() { a.list().has(symbol) } by { is_listed(a, symbol) }
    same_members_sorted(a.list(), b.list(), (x, y) => x.id < y.id)
  }
}

// Nor can a listing of their assets.
pub proof fn lists_assets_alike(a: Inventory, b: Inventory, selector: Selector?) {
  require is_same_table(a, b)
  claim if a.list_assets(selector) fails reason { b.list_assets(selector) fails reason }
  claim if a.list_assets(selector) returns listed { b.list_assets(selector) returns listed }

  if selector is some(given) { selects_alike(a, b, given) }
  if a.list_assets(selector) returns of_a and b.list_assets(selector) returns of_b {
    listings_agree(a, b, selector, of_a, of_b)
  }
}

// Nor can any change, and they're still the same after it.
pub fn steps_alike(edit a: Inventory, edit b: Inventory, change: Change) -> Bool {
  proved require is_same_table(a, b)
  claim result and is_same_table(a, b)

  answer = a.step(change)
  other = b.step(change)
  proof {
    if change is :rename(rename) {
      rename_answers_alike(old a, old b, a, b, rename, answer, other)
    }
  }

  is_alike = other == answer
  prove is_alike
  proof {
    if change is :put(tag, labels) and answer is :stored(ids) {
      stay_the_same(old a, old b, a, b, :put(tag, labels, ids))
    }

    if change is :del(tag) and answer is :deleted { stay_the_same(old a, old b, a, b, :del(tag)) }
    if change is :rename(rename) and answer is :renamed(renamed) and renamed.count > 0 {
      stay_the_same(old a, old b, a, b, :rename(rename, renamed.old_id, renamed.new_id))
    }

    if change is :retag(tag, new_tag) and answer is :retagged and new_tag != tag {
      stay_the_same(old a, old b, a, b, :retag(tag, new_tag))
    }
  }

  is_alike
}

// Replaying the record that the store appends for a change has the same effect as the change.
pub fn replay_repeats_step(
  edit live: Inventory,
  edit recovered: Inventory,
  change: Change,
) -> Bool {
  proved require is_same_table(live, recovered)
  claim result and is_same_table(live, recovered)

  record: Record = match (change, live.step(change)) {
    (:put(tag, labels), :stored(ids)) => :put(tag, labels, ids)
    (:del(tag), :deleted) => :del(tag)
    (:rename(rename), :renamed(renamed)) if renamed.count > 0 =>
      :rename(rename, renamed.old_id, renamed.new_id)
    (:retag(tag, new_tag), :retagged) if new_tag != tag => :retag(tag, new_tag)
    else => return true  // It changed nothing, so there's no record.
  }

  proof accept_alike(old live, recovered, record)
  is_accepted = recovered.replay(record)
  proof stay_the_same(old live, old recovered, live, recovered, record)
  is_accepted
}

// Replays the records that compact writes, in an empty inventory. None is rejected.
pub fn rebuild(inventory: Inventory) -> Inventory? {
  claim result is some(rebuilt) and is_same_table(inventory, rebuilt)

  var rebuilt = Inventory.new(), is_accepted = true
  spec assets = inventory.assets_by_tag()
  spec var done = 0
  inventory.each_record(record => {
    invariant is_accepted and rebuilt.assets.size <= done and is_part_of(rebuilt, inventory)
    invariant 0 <= done <= assets.size and every at in 0..done { rebuilt.assets.has(assets[at].0) }

    prove done < assets.size and record is :put(tag, _, _) and tag == assets[done].0
    proof part_accepts(rebuilt, inventory, record)
    spec before = rebuilt
    if not rebuilt.replay(record) { is_accepted = false }
    proof part_grows(before, rebuilt, inventory, record)
    spec done += 1
  })

  proof assets_decide_symbols(inventory, rebuilt)
  if is_accepted { rebuilt } else { none }
}
