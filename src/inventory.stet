// The assets and their symbols, in memory, and the step function that changes them.
part inventory/selecting, inventory/renaming
part inventory/promises, inventory/harms, inventory/reopening
part proofs/selectors, proofs/tables

import ./fields { Field }
import ./symbols { Id, Symbol, Symbols, keeps_labels }

const max_assets = 1_000_000

// An asset's three fields, as labels and as identifiers.
pub data Labels { host: [u8], model: [u8], location: [u8] }
pub data Ids { host: Id, model: Id, location: Id }

pub data Asset { tag: [u8], labels: Labels }

pub data Rename { selector: Selector, new_label: [u8] }

// The old label's identifier before a rename, the new one's after it, and how many fields changed.
pub data Renamed { old_id: Id, new_id: Id, count: Int }

pub type Change =
  | put(tag: [u8], labels: Labels)
  | del(tag: [u8])
  | rename(Rename)
  | retag(tag: [u8], new_tag: [u8])

pub type Refusal = malformed | long | missing | taken | full
pub type Answer = stored(Ids) | deleted | renamed(Renamed) | retagged | refused(Refusal)

// A change as the log keeps it, with the identifiers that it was given.
pub type Record =
  | put(tag: [u8], labels: Labels, ids: Ids)
  | del(tag: [u8])
  | rename(rename: Rename, old_id: Id, new_id: Id)
  | retag(tag: [u8], new_tag: [u8])

pub type Inventory { assets: Map<List<u8>, Ids>, symbols: Symbols }
  // P1: every count equals the number of fields that name its identifier...
  claim every id: Id { @symbols.count_of(id) == references(@assets, id) }
  // ...and every identifier that's named has a symbol.
  claim every _, ids in @assets { are_live(@symbols, ids) }
  claim @assets.size <= 1_000_000
  claim every tag, _ in @assets { fields.is_valid(tag) }  // So compact's records are valid.
  claim @symbols.total() == 3 * @assets.size              // So the identifiers can't run out.

spec fn references(assets: Map<List<u8>, Ids>, id: Id) -> Int {
  assets.values().sum(ids => ids.count_of(id))
}

spec fn Ids.count_of(self, id: Id) -> Int {
  Int(@host == id) + Int(@model == id) + Int(@location == id)
}

spec fn are_live(symbols: Symbols, ids: Ids) -> Bool {
  symbols.is_live(ids.host) and symbols.is_live(ids.model) and symbols.is_live(ids.location)
}

proof fn named_ids_are_counted(assets: Map<List<u8>, Ids>) {
  claim every _, ids in assets {
    references(assets, ids.host) > 0
      and references(assets, ids.model) > 0
      and references(assets, ids.location) > 0
  }
}

pub spec fn Inventory.is_empty(self) -> Bool { @assets.is_empty() }

pub fn Inventory.new() -> Inventory { Inventory { assets: Map(), symbols: Symbols.new() } }

// Makes the change, or refuses it.
pub fn Inventory.step(edit self, change: Change) -> Answer {
  claim never panics
  claim terminates
  claim match change {
    :put(tag, labels) => is_right_put(old self, self, tag, labels, result)
    :del(tag) => is_right_del(old self, self, tag, result)
    :rename(rename) => is_right_rename(old self, self, rename, result)
    :retag(tag, new_tag) => is_right_retag(old self, self, tag, new_tag, result)
  }

  claim if result is :refused(_) | :renamed(Renamed { count: 0, .. }) { identical(self, old self) }

  match change {
    :put(tag, labels) => @put(tag, labels)
    :del(tag) => @del(tag)
    :rename(rename) => @rename(rename)
    :retag(tag, new_tag) => @retag(tag, new_tag)
  }
}

fn Inventory.put(edit self, tag: [u8], labels: Labels) -> Answer {
  claim is_right_put(old self, self, tag, labels, result)
  claim if result is :refused(_) { identical(self, old self) }

  if @put_refusal(tag, labels) is some(reason) { return :refused(reason) }

  // The old labels are released last, so that this put can't reuse their identifiers.
  ids = acquire(edit @symbols, labels)
  attach(edit @assets, edit @symbols, tag, ids)
  :stored(ids)
}

fn Inventory.del(edit self, tag: [u8]) -> Answer {
  claim is_right_del(old self, self, tag, result)
  claim if result is :refused(_) { identical(self, old self) }

  if field_refusal([tag]) is some(reason) { return :refused(reason) }
  ids = @assets.swap_remove(tag) else return :refused(:missing)
  release(edit @symbols, ids)
  proof named_ids_are_counted(@assets)
  :deleted
}

fn Inventory.retag(edit self, tag: [u8], new_tag: [u8]) -> Answer {
  claim is_right_retag(old self, self, tag, new_tag, result)
  claim if result is :refused(_) { identical(self, old self) }

  if field_refusal([tag, new_tag]) is some(reason) { return :refused(reason) }
  ids = @assets.get(tag) else return :refused(:missing)
  if new_tag == tag { return :retagged }
  if @assets.has(new_tag) { return :refused(:taken) }

  @assets.swap_remove(tag)
  @assets.put(new_tag, ids)
  :retagged
}

// Repeats a recorded change. Returns false, and changes nothing, if the record breaks R6.
pub fn Inventory.replay(edit self, record: Record) -> Bool {
  claim never panics
  claim result == can_follow(old self, record)
  claim if result { has_applied(old self, self, record) } else { identical(self, old self) }
  claim @assets.size <= old @assets.size + 1

  match record {
    :put(tag, labels, ids) => @replay_put(tag, labels, ids)
    :del(tag) => @del(tag) is :deleted
    :rename(rename, old_id, new_id) => @replay_rename(rename, old_id, new_id)
    :retag(tag, new_tag) => new_tag != tag and @retag(tag, new_tag) is :retagged
  }
}

fn Inventory.replay_put(edit self, tag: [u8], labels: Labels, ids: Ids) -> Bool {
  claim result == can_follow(old self, :put(tag, labels, ids))
  claim if result {
    has_stored(old self, self, tag, labels, ids)
  } else {
    identical(self, old self)
  }

  if @put_refusal(tag, labels) is not none or not can_pair(@symbols, labels, ids) { return false }
  acquire_as(edit @symbols, labels, ids)
  attach(edit @assets, edit @symbols, tag, ids)
  true
}

fn Inventory.put_refusal(self, tag: [u8], labels: Labels) -> Refusal? {
  if field_refusal([tag, labels.host, labels.model, labels.location]) is some(reason) {
    return reason
  }

  if @assets.size >= max_assets and not @assets.has(tag) { return :full }
  none
}

// True if the three pairs agree with each other, and with the live symbols.
fn can_pair(symbols: Symbols, labels: Labels, ids: Ids) -> Bool {
  claim result == are_one_to_one(symbols, labels, ids)

  (ids.host == ids.model) == (labels.host == labels.model)
    and (ids.host == ids.location) == (labels.host == labels.location)
    and (ids.model == ids.location) == (labels.model == labels.location)
    and symbols.can_pair(ids.host, labels.host)
    and symbols.can_pair(ids.model, labels.model)
    and symbols.can_pair(ids.location, labels.location)
}

fn acquire(edit symbols: Symbols, labels: Labels) -> Ids {
  proved require symbols.total() <= 3 * max_assets and labels.are_valid()
  claim are_assigned(old symbols, labels, result)
  claim are_one_to_one(old symbols, labels, result)
  claim has_gained_all(old symbols, symbols, result, labels)

  host = symbols.acquire(labels.host)
  model = symbols.acquire(labels.model)
  location = symbols.acquire(labels.location)
  Ids { host, model, location }
}

fn acquire_as(edit symbols: Symbols, labels: Labels, ids: Ids) {
  proved require symbols.total() <= 3 * max_assets and labels.are_valid()
  proved require can_pair(symbols, labels, ids)
  claim has_gained_all(old symbols, symbols, ids, labels)

  symbols.acquire_as(ids.host, labels.host)
  symbols.acquire_as(ids.model, labels.model)
  symbols.acquire_as(ids.location, labels.location)
}

spec fn has_gained_all(before: Symbols, after: Symbols, ids: Ids, labels: Labels) -> Bool {
  stand_for(after, ids, labels)
    and keeps_labels(before, after)
    and after.total() == before.total() + 3
    and every id: Id { after.count_of(id) == before.count_of(id) + ids.count_of(id) }
}

// Gives the asset identifiers that have already been acquired, and releases those that it had.
fn attach(edit assets: Map<List<u8>, Ids>, edit symbols: Symbols, tag: [u8], ids: Ids) {
  proved require every id: Id {
    symbols.count_of(id) == references(assets, id) + ids.count_of(id)
  }

  claim every id: Id { symbols.count_of(id) == references(assets, id) }
  claim every _, named in assets { are_live(symbols, named) }
  claim are_live(symbols, ids)
  claim keeps_labels(old symbols, symbols)
  claim assets.get(tag) == ids
  claim every other: List<u8> { other == tag or assets.get(other) == (old assets).get(other) }
  claim symbols.total() == (old symbols).total() - 3 * Int((old assets).has(tag))
  claim assets.size == (old assets).size + Int(not (old assets).has(tag))

  if assets.put(tag, ids) is some(replaced) { release(edit symbols, replaced) }
  proof named_ids_are_counted(assets)
}

fn release(edit symbols: Symbols, ids: Ids) {
  proved require every id: Id { symbols.count_of(id) >= ids.count_of(id) }
  claim every id: Id {
    symbols.count_of(id) == (old symbols).count_of(id) - ids.count_of(id)
  }

  symbols.release(ids.host)
  symbols.release(ids.model)
  symbols.release(ids.location)
}

// A malformed field is reported first, even if an earlier one is too long.
fn field_refusal(given: [[u8]]) -> Refusal? {
  claim (result is none) == every field in given { fields.is_valid(field) }
  claim result == first_fault(given)

  if given.any(field => fields.is_malformed(field)) { return :malformed }
  if given.any(field => fields.is_long(field)) { return :long }
  none
}

pub fn Inventory.get(self, tag: [u8]) -> Labels {
  from self
  claim never panics
  claim succeeds == (fields.is_valid(tag) and @assets.has(tag))
  claim if succeeds { stand_for(@symbols, @assets[tag], result) }
  claim if fails reason { reason == (first_fault([tag]) else :missing) }

  if field_refusal([tag]) is some(reason) { fail reason }
  @labels_of(@assets.get(tag) else fail Refusal.missing)
}

fn Inventory.labels_of(self, ids: Ids) -> Labels {
  from self

  Labels {
    host: @symbols.by_id[ids.host].label,
    model: @symbols.by_id[ids.model].label,
    location: @symbols.by_id[ids.location].label,
  }
}

pub fn Inventory.find(self, label: [u8]) -> Symbol {
  from self
  claim never panics
  claim succeeds == (fields.is_valid(label) and @symbols.by_label.has(label))
  claim if succeeds {
    result.label == label
      and @symbols.pairs(result.id, label)
      and result.count == references(@assets, result.id)
  }

  claim if fails reason { reason == (first_fault([label]) else :missing) }

  if field_refusal([label]) is some(reason) { fail reason }
  @symbols.find(label) else fail Refusal.missing
}

// Returns every symbol, by ascending identifier.
pub fn Inventory.list(self) -> List<Symbol> {
  claim is_right_list(self, result)

  @symbols.list()
}

// Returns the assets that have a selected field, or with no selector all, in bytewise tag order.
pub fn Inventory.list_assets(self, selector: Selector? = none) -> List<Asset> {
  from self
  claim if succeeds { is_right_listing(self, selector, result) }
  claim succeeds == (selector is none or selector is some(given) and can_select(self, given))
  claim if fails reason {
    selector is some(given) and reason == (first_fault([given.label]) else :missing)
  }

  var matcher: IdMatcher? = none
  if selector is some(given) {
    matcher = IdMatcher { id: @find(given.label).id, field: given.field }
  }

  found = @assets_by_tag(matcher)
  if found.is_empty() and selector is not none { fail Refusal.missing }
  found.map(((tag, ids)) => Asset { tag, labels: @labels_of(ids) })
}

// Passes `handle` one put for each asset, in bytewise tag order. Replaying those gives this state,
// as `rebuild` claims.
pub fn Inventory.each_record<E>(self, handle: fn(Record) fails E) {
  for (tag, ids) in @assets_by_tag() { handle(:put(tag, @labels_of(ids), ids)) }
}

// Returns every asset once, or just those that the matcher hits, in bytewise tag order.
pub fn Inventory.assets_by_tag(self, matcher: IdMatcher? = none) -> List<([u8], Ids)> {
  claim if matcher is none { result.size == @assets.size }
  claim every asset in result {
    @assets.get(asset.0) == asset.1 and is_wanted(asset.1, matcher)
  }

  claim every tag, ids in @assets {
    if is_wanted(ids, matcher) {
      any asset in result { asset.0 == tag }
    }
  }

  claim every at in 1..result.size { result[at - 1].0 < result[at].0 }

  var assets = List<([u8], Ids)>()
  for tag, ids in @assets {
    if is_wanted(ids, matcher) { assets.push((tag[..], ids)) }
  }

  prove every i in 0..assets.size {
    every j in 0..i { assets[i].0 != assets[j].0 }
  }

  assets.sort_by(asset => asset.0)
  assets
}
