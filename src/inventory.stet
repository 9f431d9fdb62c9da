// The assets and their symbols, in memory, and the step function that changes them.
part promises

import ./fields
import ./symbols { Id, Symbol, Symbols, keeps_labels }

const max_assets = 1_000_000

// An asset's three fields, as labels and as identifiers.
pub data Labels { host: [u8], model: [u8], location: [u8] }
pub data Ids { host: Id, model: Id, location: Id }

pub type Change = put(tag: [u8], labels: Labels) | del(tag: [u8])
pub type Refusal = malformed | long | missing | full
pub type Answer = stored(Ids) | deleted | refused(Refusal)

pub type Inventory { assets: Map<List<u8>, Ids>, symbols: Symbols }
  // P1: every count equals the number of fields that name its identifier...
  claim every id: Id { @symbols.count_of(id) == references(@assets, id) }
  // ...and every identifier that's named has a symbol.
  claim every _, ids in @assets { are_live(@symbols, ids) }
  claim @assets.size <= 1_000_000

spec fn references(assets: Map<List<u8>, Ids>, id: Id) -> Int {
  assets.values().sum(ids => ids.count_of(id))
}

spec fn Ids.count_of(self, id: Id) -> Int {
  Int(@host == id) + Int(@model == id) + Int(@location == id)
}

spec fn are_live(symbols: Symbols, ids: Ids) -> Bool {
  symbols.is_live(ids.host) and symbols.is_live(ids.model) and symbols.is_live(ids.location)
}

proof fn named_ids_are_counted(assets: Map<List<u8>, Ids>) {
  claim every _, ids in assets {
    references(assets, ids.host) > 0
      and references(assets, ids.model) > 0
      and references(assets, ids.location) > 0
  }
}

pub fn Inventory.new() -> Inventory { Inventory { assets: Map(), symbols: Symbols.new() } }

// Makes the change, or refuses it.
pub fn Inventory.step(edit self, change: Change) -> Answer {
  claim match change {
    :put(tag, labels) => is_right_put(old self, self, tag, labels, result)
    :del(tag) => is_right_del(old self, self, tag, result)
  }

  claim if result is :refused(_) { identical(self, old self) }

  match change {
    :put(tag, labels) => @put(tag, labels)
    :del(tag) => @del(tag)
  }
}

fn Inventory.put(edit self, tag: [u8], labels: Labels) -> Answer {
  claim is_right_put(old self, self, tag, labels, result)
  claim if result is :refused(_) { identical(self, old self) }

  if field_refusal([tag, labels.host, labels.model, labels.location]) is some(reason) {
    return :refused(reason)
  }

  if not @has_room_for(tag) { return :refused(:full) }

  // The old labels are released last, so that this put can't reuse their identifiers.
  ids = acquire(edit @symbols, labels)
  attach(edit @assets, edit @symbols, tag, ids)
  :stored(ids)
}

fn Inventory.del(edit self, tag: [u8]) -> Answer {
  claim is_right_del(old self, self, tag, result)
  claim if result is :refused(_) { identical(self, old self) }

  if field_refusal([tag]) is some(reason) { return :refused(reason) }
  ids = @assets.swap_remove(tag) else return :refused(:missing)
  release(edit @symbols, ids)
  proof named_ids_are_counted(@assets)
  :deleted
}

fn acquire(edit symbols: Symbols, labels: Labels) -> Ids {
  claim are_assigned(old symbols, labels, result)
  claim has_gained_all(old symbols, symbols, result, labels)

  host = symbols.acquire(labels.host)
  model = symbols.acquire(labels.model)
  location = symbols.acquire(labels.location)
  Ids { host, model, location }
}

spec fn has_gained_all(before: Symbols, after: Symbols, ids: Ids, labels: Labels) -> Bool {
  stand_for(after, ids, labels)
    and keeps_labels(before, after)
    and every id: Id { after.count_of(id) == before.count_of(id) + ids.count_of(id) }
}

// Gives the asset identifiers that have already been acquired, and releases those that it had.
fn attach(edit assets: Map<List<u8>, Ids>, edit symbols: Symbols, tag: [u8], ids: Ids) {
  proved require every id: Id {
    symbols.count_of(id) == references(assets, id) + ids.count_of(id)
  }

  claim every id: Id { symbols.count_of(id) == references(assets, id) }
  claim every _, named in assets { are_live(symbols, named) }
  claim are_live(symbols, ids)
  claim keeps_labels(old symbols, symbols)
  claim assets.get(tag) == ids
  claim every other: List<u8> { other == tag or assets.get(other) == (old assets).get(other) }
  claim assets.size == (old assets).size + Int(not (old assets).has(tag))

  if assets.put(tag, ids) is some(replaced) { release(edit symbols, replaced) }
  proof named_ids_are_counted(assets)
}

fn release(edit symbols: Symbols, ids: Ids) {
  proved require every id: Id { symbols.count_of(id) >= ids.count_of(id) }
  claim every id: Id {
    symbols.count_of(id) == (old symbols).count_of(id) - ids.count_of(id)
  }

  symbols.release(ids.host)
  symbols.release(ids.model)
  symbols.release(ids.location)
}

fn Inventory.has_room_for(self, tag: [u8]) -> Bool { @assets.size < max_assets or @assets.has(tag) }

// A malformed field is reported first, even if an earlier one is too long.
fn field_refusal(given: [[u8]]) -> Refusal? {
  claim (result is none) == every field in given { fields.is_valid(field) }
  claim result is none or result == :malformed or result == :long

  if given.any(field => fields.is_malformed(field)) { return :malformed }
  if given.any(field => fields.is_long(field)) { return :long }
  none
}

pub fn Inventory.get(self, tag: [u8]) -> Labels {
  from self

  if field_refusal([tag]) is some(reason) { fail reason }
  @labels_of(@assets.get(tag) else fail Refusal.missing)
}

fn Inventory.labels_of(self, ids: Ids) -> Labels {
  from self

  Labels {
    host: @symbols.by_id[ids.host].label,
    model: @symbols.by_id[ids.model].label,
    location: @symbols.by_id[ids.location].label,
  }
}

pub fn Inventory.find(self, label: [u8]) -> Symbol {
  from self

  if field_refusal([label]) is some(reason) { fail reason }
  @symbols.find(label) else fail Refusal.missing
}

// Returns every symbol, by ascending identifier.
pub fn Inventory.list(self) -> List<Symbol> { @symbols.list() }
