fn labels(host: Str, model: Str, location: Str) -> Labels { Labels { host, model, location } }

fn stored(host: Id, model: Id, location: Id) -> Answer { :stored(Ids { host, model, location }) }

test "a put doesn't reuse an identifier that it frees, but the next one does" {
  var inventory = Inventory.new()
  expect inventory.step(:put("a", labels("x", "x", "y"))) == stored(1, 1, 2)
  expect inventory.find("x") == Symbol { id: 1, count: 2, label: "x" }
  expect inventory.step(:put("a", labels("z", "z", "y"))) == stored(3, 3, 2)
  expect inventory.find("x") fails :missing
  expect inventory.step(:put("b", labels("w", "v", "z"))) == stored(1, 4, 3)
}

test "labels that change places keep their identifiers" {
  var inventory = Inventory.new()
  _ = inventory.step(:put("a", labels("x", "y", "z")))
  expect inventory.step(:put("a", labels("z", "x", "y"))) == stored(3, 1, 2)
  expect inventory.get("a") == labels("z", "x", "y")
}

test "del frees only the labels that no other asset names" {
  var inventory = Inventory.new()
  _ = inventory.step(:put("a", labels("x", "x", "y")))
  _ = inventory.step(:put("b", labels("y", "y", "y")))
  expect inventory.step(:del("a")) == :deleted
  expect inventory.list() == [Symbol { id: 2, count: 3, label: "y" }]
  expect inventory.get("a") fails :missing
  expect inventory.step(:del("a")) == :refused(:missing)
}

test "malformed comes before long, and long before missing" {
  var inventory = Inventory.new()
  long = "x".repeat(256)
  expect inventory.step(:put(long, labels("x", "y", "a|b"))) == :refused(:malformed)
  expect inventory.step(:put("a", labels("x", "y", long))) == :refused(:long)
  expect inventory.step(:del(long)) == :refused(:long)
  expect inventory.get(long) fails :long
  expect inventory.find(long) fails :long
  expect inventory.find("{long}\n") fails :malformed
  expect inventory.list().is_empty()
}
