// Labels, their identifiers and how often each is named. It knows nothing of assets.
import ./fields

pub type Id = Int where 1 <= it <= 999_999_999

// A symbol as callers see it. The label is borrowed from the table.
pub data Symbol { id: Id, count: Int, label: [u8] }

pub data Entry { label: List<u8>, count: Int }

// A log may use any identifiers, however far apart, so the free ones can't all be listed. Those
// from `frontier` on are found by looking, and each free one below it is in `freed`.
pub type Symbols {
  pub readonly by_id: Map<Id, Entry> = Map(),
  pub readonly by_label: Map<List<u8>, Id> = Map(),
  frontier: Id = 1,
  freed: Heap<Id> = Heap(),
}
  claim every _, entry in @by_id { entry.count > 0 and fields.is_valid(entry.label) }
  claim every id, entry in @by_id { @by_label.get(entry.label) == id }
  claim every label, id in @by_label { @by_id.get(id) is some(entry) and entry.label == label }
  claim every id in 1..@frontier { @by_id.has(id) or @freed.items().has(id) }
  claim every id in @freed.items() { id < @frontier }
  // It holds each just once, and no live one, so it doesn't grow with the number of changes.
  claim every id: Id {
    @freed.items().count(each => each == id) <= Int(not @by_id.has(id))
  }
  claim is_heap(@freed.items(), is_less)

fn is_less(a: Id, b: Id) -> Bool { a < b }

pub fn Symbols.new() -> Symbols {
  claim result.by_id.is_empty()

  Symbols {}
}

pub spec fn Symbols.is_live(self, id: Id) -> Bool { @by_id.has(id) }

pub spec fn Symbols.count_of(self, id: Id) -> Int {
  if @by_id.get(id) is some(entry) { entry.count } else { 0 }
}

// The sum of all the counts.
pub spec fn Symbols.total(self) -> Int { @by_id.values().sum(entry => entry.count) }

pub spec fn Symbols.pairs(self, id: Id, label: [u8]) -> Bool {
  @by_id.get(id) is some(entry) and entry.label == label
}

// True if each identifier that's live in both tables has the same label in both.
pub spec fn keeps_labels(before: Symbols, after: Symbols) -> Bool {
  every id: Id {
    if before.is_live(id) and after.is_live(id) { after.by_id[id].label == before.by_id[id].label }
  }
}

// True if the label can have this identifier: either it already does, or both are unused.
pub fn Symbols.can_pair(self, id: Id, label: [u8]) -> Bool {
  if @by_label.get(label) is some(known) { known == id } else { not @by_id.has(id) }
}

// Counts one more use of the label, and returns its identifier. A new label gets the least free
// one.
pub fn Symbols.acquire(edit self, label: [u8]) -> Id {
  proved require @total() < 999_999_999 and fields.is_valid(label)
  claim if (old @by_label).get(label) is some(known) {
    result == known
  } else {
    not (old self).is_live(result) and every id in 1..result { (old self).is_live(id) }
  }

  claim has_gained(old self, self, result, label, 1)

  id = @by_label.get(label) else @least_free()
  @acquire_as(id, label)
  id
}

// Counts more uses of the label, under an identifier that the caller has chosen.
pub fn Symbols.acquire_as(edit self, id: Id, label: [u8], uses: Int = 1) {
  proved require uses > 0 and @total() + uses <= 999_999_999
  proved require @can_pair(id, label) and fields.is_valid(label)
  claim never panics
  claim has_gained(old self, self, id, label, uses)

  if edit @by_id.get(id) is some(entry) {
    entry.count += uses
    return
  }

  @by_id.put(id, Entry { label, count: uses })
  @by_label.put(label, id)
  if @freed.peek() is some(least) and least == id {
    @freed.pop(is_less)
  } else if id < @frontier {
    @freed.retain(other => other != id, is_less)  // Only a replay after a step gets here.
  }
}

// True if the only difference is that many more uses of this label, under this identifier.
pub spec fn has_gained(before: Symbols, after: Symbols, id: Id, label: [u8], uses: Int) -> Bool {
  after.count_of(id) == before.count_of(id) + uses
    and after.total() == before.total() + uses
    and after.by_label.get(label) == id
    and (every other: Id {
      other == id or after.by_id.get(other) == before.by_id.get(other)
    })
    and every other: List<u8> {
      other == label or after.by_label.get(other) == before.by_label.get(other)
    }
}

// Counts fewer uses. With the last one, the symbol vanishes and its identifier is free.
pub fn Symbols.release(edit self, id: Id, uses: Int = 1) {
  proved require 0 < uses <= @count_of(id)
  claim @count_of(id) == (old self).count_of(id) - uses and @total() == (old self).total() - uses
  claim if @is_live(id) { @by_id[id].label == (old @by_id)[id].label }
  claim every other: Id { other == id or @by_id.get(other) == (old @by_id).get(other) }

  if @by_id[id].count > uses {
    @by_id[id].count -= uses
    return
  }

  @by_label.swap_remove(@by_id[id].label)
  @by_id.swap_remove(id)
  if id < @frontier { @freed.push(id, is_less) }
}

// Gives a symbol a label that isn't live. Its identifier and its count stay.
pub fn Symbols.relabel(edit self, id: Id, label: [u8]) {
  proved require @is_live(id) and not @by_label.has(label) and fields.is_valid(label)
  claim @pairs(id, label) and @count_of(id) == (old self).count_of(id)
  claim @total() == (old self).total()
  claim every other: Id { other == id or @by_id.get(other) == (old @by_id).get(other) }

  @by_label.swap_remove(@by_id[id].label)
  @by_label.put(label, id)
  @by_id[id].label = label
}

// The frontier never moves back, so each identifier is passed over only once.
pub fn Symbols.least_free(edit self) -> Id {
  proved require @by_id.size < 999_999_999
  claim never panics
  claim terminates
  claim not @is_live(result) and every id in 1..result { @is_live(id) }
  claim identical(@by_id, old @by_id) and identical(@by_label, old @by_label)

  if @freed.peek() is some(id) { return id }
  while @by_id.has(@frontier) {
    decreases 999_999_999 - @frontier

    proof size_covers_run(@by_id, @frontier)
    @frontier += 1
  }

  @frontier
}

proof fn size_covers_run(by_id: Map<Id, Entry>, last: Id) {
  require every id in 1..=last { by_id.has(id) }
  claim last <= by_id.size

  keys = by_id.entry_list().map(entry => Int(entry.key))
  prove every id in 1..=last { keys.has(id) }
  pigeonhole(range_list(1, last + 1), id => id, keys)
}

pub fn Symbols.find(self, label: [u8]) -> Symbol? {
  from self

  id = try @by_label.get(label)
  entry = @by_id[id]
  Symbol { id, count: entry.count, label: entry.label }
}

// Returns every symbol, by ascending identifier.
pub fn Symbols.list(self) -> List<Symbol> {
  claim every symbol in result {
    @pairs(symbol.id, symbol.label) and symbol.count == @count_of(symbol.id)
  }

  claim every id, _ in @by_id {
    any symbol in result { symbol.id == id }
  }

  claim every at in 1..result.size { result[at - 1].id < result[at].id }

  var all = List<Symbol>()
  for id, entry in @by_id {
    all.push(Symbol { id, count: entry.count, label: entry.label })
  }

  all.sort_by_int(symbol => symbol.id)
  all
}
