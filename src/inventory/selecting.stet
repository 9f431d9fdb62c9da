// Finding the fields that name a label, for a listing or a rename.
part of inventory

// The fields that name a label. If `field` is given, only that one of each asset counts.
pub data Selector { label: [u8], field: Field? = none }

// A selector whose label has been looked up, so that a pass over the assets only compares numbers.
pub data IdMatcher { id: Id, field: Field? }

fn IdMatcher.hits(self, field: Field, id: Id) -> Bool { id == @id and (@field else field) == field }

fn IdMatcher.count_in(self, ids: Ids) -> Int {
  Int(@hits(:host, ids.host)) + Int(@hits(:model, ids.model)) + Int(@hits(:location, ids.location))
}

fn IdMatcher.replace_in(self, ids: Ids, new_id: Id) -> Ids {
  Ids {
    host: if @hits(:host, ids.host) { new_id } else { ids.host },
    model: if @hits(:model, ids.model) { new_id } else { ids.model },
    location: if @hits(:location, ids.location) { new_id } else { ids.location },
  }
}

fn is_wanted(ids: Ids, matcher: IdMatcher?) -> Bool {
  if matcher is some(given) { given.count_in(ids) > 0 } else { true }
}

spec fn hits_in(assets: Map<List<u8>, Ids>, matcher: IdMatcher) -> Int {
  assets.values().sum(ids => matcher.count_in(ids))
}

// Returns a matcher for the selected fields, and how many of them there are, if there are any.
fn Inventory.select(self, selector: Selector) -> (IdMatcher, Int)? {
  claim (result is not none) == can_select(self, selector)
  claim if result is some((matcher, count)) {
    @symbols.pairs(matcher.id, selector.label)
      and matcher.field == selector.field
      and count == selected(self, selector)
      and count == hits_in(@assets, matcher)
      and 0 < count <= @symbols.count_of(matcher.id)
  }

  symbol = try @symbols.find(selector.label)
  matcher = IdMatcher { id: symbol.id, field: selector.field }
  proof matcher_hits_selected(self, selector, matcher)
  if selector.field is none { return (matcher, symbol.count) }

  var count = 0
  for _, ids in @assets { count += matcher.count_in(ids) }
  if count > 0 { (matcher, count) } else { none }
}
