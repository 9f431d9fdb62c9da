fn labels(host: Str, model: Str, location: Str) -> Labels { Labels { host, model, location } }

fn stored(host: Id, model: Id, location: Id) -> Answer { :stored(Ids { host, model, location }) }

test "a put doesn't reuse an identifier that it frees, but the next one does" {
  var inventory = Inventory.new()
  expect inventory.step(:put("a", labels("x", "x", "y"))) == stored(1, 1, 2)
  expect inventory.find("x") == Symbol { id: 1, count: 2, label: "x" }
  expect inventory.step(:put("a", labels("z", "z", "y"))) == stored(3, 3, 2)
  expect inventory.find("x") fails :missing
  expect inventory.step(:put("b", labels("w", "v", "z"))) == stored(1, 4, 3)
}

test "labels that change places keep their identifiers" {
  var inventory = Inventory.new()
  _ = inventory.step(:put("a", labels("x", "y", "z")))
  expect inventory.step(:put("a", labels("z", "x", "y"))) == stored(3, 1, 2)
  expect inventory.get("a") == labels("z", "x", "y")
}

test "del frees only the labels that no other asset names" {
  var inventory = Inventory.new()
  _ = inventory.step(:put("a", labels("x", "x", "y")))
  _ = inventory.step(:put("b", labels("y", "y", "y")))
  expect inventory.step(:del("a")) == :deleted
  expect inventory.list() == [Symbol { id: 2, count: 3, label: "y" }]
  expect inventory.get("a") fails :missing
  expect inventory.step(:del("a")) == :refused(:missing)
}

test "malformed comes before long, and long before missing" {
  var inventory = Inventory.new()
  long = "x".repeat(256)
  expect inventory.step(:put(long, labels("x", "y", "a|b"))) == :refused(:malformed)
  expect inventory.step(:put("a", labels("x", "y", long))) == :refused(:long)
  expect inventory.step(:del(long)) == :refused(:long)
  expect inventory.get(long) fails :long
  expect inventory.find(long) fails :long
  expect inventory.find("{long}\n") fails :malformed
  expect inventory.list().is_empty()
}

fn renaming(label: Str, new_label: Str, field: Field? = none) -> Rename {
  Rename { selector: Selector { label, field }, new_label }
}

fn renamed(old_id: Id, new_id: Id, count: Int) -> Answer {
  :renamed(Renamed { old_id, new_id, count })
}

// Here x has identifier 1, and y has 2.
fn two_assets() -> Inventory {
  var inventory = Inventory.new()
  _ = inventory.step(:put("a", labels("x", "x", "y")))
  _ = inventory.step(:put("b", labels("y", "x", "y")))
  inventory
}

test "a merge keeps the live label's identifier, and frees the other" {
  var inventory = two_assets()
  expect inventory.step(:rename(renaming("x", "y"))) == renamed(1, 2, 3)
  expect inventory.list() == [Symbol { id: 2, count: 6, label: "y" }]
  expect inventory.step(:put("c", labels("n", "x", "y"))) == stored(1, 3, 2)
}

test "a new label takes over the identifier, if no field is left naming the old one" {
  var inventory = two_assets()
  expect inventory.step(:rename(renaming("x", "z"))) == renamed(1, 1, 3)
  expect inventory.find("x") fails :missing
  _ = inventory.step(:del("b"))
  expect inventory.step(:rename(renaming("y", "x", :location))) == renamed(2, 2, 1)
  expect inventory.get("a") == labels("z", "z", "x")
  expect inventory.step(:put("c", labels("y", "z", "x"))) == stored(3, 1, 2)
}

test "a new label takes the least free identifier, if the old one is still named" {
  var inventory = two_assets()
  _ = inventory.step(:put("c", labels("p", "q", "q")))
  _ = inventory.step(:put("c", labels("q", "q", "q")))
  expect inventory.step(:rename(renaming("x", "z", :model))) == renamed(1, 3, 2)
  expect inventory.step(:rename(renaming("y", "w", :host))) == renamed(2, 5, 1)
  expect inventory.get("a") == labels("x", "z", "y") and inventory.get("b") == labels("w", "z", "y")
  expect inventory.list().map(symbol => symbol.count) == [1, 2, 2, 3, 1]
}

test "a rename to the same label changes nothing, and is refused like any other" {
  var inventory = two_assets()
  long = "n".repeat(256)
  expect inventory.step(:rename(renaming("y", "y"))) == renamed(2, 2, 0)
  expect inventory.step(:rename(renaming("x", "x", :location))) == :refused(:missing)
  expect inventory.step(:rename(renaming("q", long))) == :refused(:long)
  expect inventory.step(:rename(renaming(long, "a|b"))) == :refused(:malformed)
  expect inventory.list() == two_assets().list()
}

test "a retag moves the asset, frees its old tag, and leaves labels with the same text alone" {
  var inventory = two_assets()
  expect inventory.step(:retag("a", "x")) == :retagged
  expect inventory.step(:retag("x", "y")) == :retagged
  expect inventory.get("y") == labels("x", "x", "y") and inventory.get("b") == labels("y", "x", "y")
  expect inventory.get(each("a", "x")) fails :missing
  expect inventory.list() == two_assets().list()
  expect inventory.step(:put("a", labels("n", "x", "y"))) == stored(3, 1, 2)
}

test "a retag that's refused, or is to the same tag, changes nothing" {
  var inventory = two_assets()
  long = "n".repeat(256)
  expect inventory.step(:retag("a", "a")) == :retagged
  expect inventory.step(:retag("a", "b")) == :refused(:taken)
  expect inventory.step(:retag("q", "b")) == :refused(:missing)
  expect inventory.step(:retag("q", "q")) == :refused(:missing)
  expect inventory.step(:retag("q", long)) == :refused(:long)
  expect inventory.step(:retag(long, "a|b")) == :refused(:malformed)
  expect inventory.list_assets() == two_assets().list_assets()
  expect inventory.list() == two_assets().list()
}

fn recorded(tag: Str, labels: Labels, host: Id, model: Id, location: Id) -> Record {
  :put(tag, labels, Ids { host, model, location })
}

test "replay keeps the recorded identifiers, and rebuilds the counts" {
  var inventory = Inventory.new()
  expect inventory.replay(recorded("a", labels("h", "h", "h"), 7, 7, 7))
  expect inventory.replay(recorded("b", labels("n", "h", "r"), 2, 7, 999_999_999))
  expect inventory.find("h") == Symbol { id: 7, count: 4, label: "h" }
  expect inventory.step(:put("c", labels("x", "y", "r"))) == stored(1, 3, 999_999_999)

  // Once a symbol has vanished, both its identifier and its label can be paired anew.
  expect inventory.replay(:del("b"))
  expect inventory.replay(recorded("d", labels("other", "n", "h"), 2, 8, 7))
}

test "replay rejects a record that can't follow the earlier ones" {
  var inventory = Inventory.new()
  expect inventory.replay(recorded("a", labels("h", "h", "h"), 7, 7, 7))
  expect not inventory.replay(
    each(
      recorded("b", labels("x", "y", "z"), 1, 2, 7),  // a live identifier, for a new label
      recorded("b", labels("x", "h", "z"), 1, 2, 3),  // a live label, with a new identifier
      recorded("a", labels("x", "x", "x"), 7, 7, 7),  // an identifier that this very put frees
      recorded("a", labels("h", "h", "h"), 8, 8, 8),  // a label that this very put frees
      recorded("b", labels("x", "y", "z"), 1, 2, 1),  // two labels in one record
      recorded("b", labels("x", "y", "y"), 1, 2, 3),  // two identifiers in one record
      recorded("", labels("x", "y", "z"), 1, 2, 3),
      :del("b"),
    )
  )
  expect inventory.list() == [Symbol { id: 7, count: 3, label: "h" }]
}

test "replay takes any free identifier for a label that's split off" {
  var inventory = two_assets()
  expect inventory.replay(:rename(renaming("x", "z", :host), 1, 999_999_999))
  expect inventory.replay(:rename(renaming("x", "w", :model), 1, 1))
  expect inventory.replay(:rename(renaming("w", "y"), 1, 2))
  expect inventory.get("a") == labels("z", "y", "y")
  expect inventory.step(:put("c", labels("n", "x", "z"))) == stored(1, 3, 999_999_999)
}

test "replay rejects a rename that can't follow the earlier records" {
  var inventory = two_assets()
  expect not inventory.replay(
    each(
      Record.rename(renaming("x", "x"), 1, 1),       // the same label
      :rename(renaming("q", "z"), 3, 3),             // a label that isn't live
      :rename(renaming("x", "y"), 2, 2),             // another label's identifier
      :rename(renaming("x", "z", :location), 1, 3),  // no field to change
      :rename(renaming("x", "y"), 1, 1),             // a merge that takes over
      :rename(renaming("x", "y", :host), 1, 3),      // a merge with a new identifier
      :rename(renaming("x", "z"), 1, 3),             // no takeover, though no x is left
      :rename(renaming("x", "z", :host), 1, 1),      // a takeover, though an x is left
      :rename(renaming("x", "z", :host), 1, 2),      // a live identifier, for a new label
      :rename(renaming("x", ""), 1, 1),
      :rename(renaming("x", "n".repeat(256)), 1, 1),
    )
  )
  expect inventory.list() == two_assets().list()
}

test "replay rejects a retag that can't follow the earlier records" {
  var inventory = two_assets()
  expect not inventory.replay(
    each(
      Record.retag("a", "a"),  // the same tag
      :retag("q", "c"),        // a tag that no asset has
      :retag("a", "b"),        // another asset's tag
      :retag("a", ""),
      :retag("a", "b\tc"),
      :retag("a", "n".repeat(256)),
    )
  )
  expect inventory.list_assets() == two_assets().list_assets()
}
