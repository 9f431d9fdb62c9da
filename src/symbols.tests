test "a label keeps its identifier until its last use is released" {
  var symbols = Symbols.new()
  expect ["a", "b", "a"].map(label => symbols.acquire(label)) == [1, 2, 1]
  symbols.release(1)
  expect symbols.find("a") == Symbol { id: 1, count: 1, label: "a" }
  symbols.release(1)
  expect symbols.find("a") is none
}

test "freed identifiers are used again, least first" {
  var symbols = Symbols.new()
  for label in ["a", "b", "c", "d", "e"] { _ = symbols.acquire(label) }
  for id in [4, 1, 5, 2] { symbols.release(id) }
  expect ["v", "w", "x", "y", "z"].map(label => symbols.acquire(label)) == [1, 2, 4, 5, 6]
}

test "new labels fill the gaps between chosen identifiers" {
  var symbols = Symbols.new()
  symbols.acquire_as(999_999_999, "far")
  symbols.acquire_as(2, "near")
  expect ["a", "b"].map(label => symbols.acquire(label)) == [1, 3]
  expect symbols.list().map(symbol => symbol.id) == [1, 2, 3, 999_999_999]
}

test "a label pairs with its own identifier, or if it's new, with a free one" {
  var symbols = Symbols.new()
  _ = symbols.acquire("a")
  expect symbols.can_pair(1, "a") and symbols.can_pair(2, "b")
  expect not symbols.can_pair(2, "a") and not symbols.can_pair(1, "b")
}

test "freeing and reusing an identifier leaves nothing behind" {
  var symbols = Symbols.new()
  for label in ["a", "b"] { _ = symbols.acquire(label) }
  for _ in 0..1000 {
    symbols.release(1)
    expect symbols.acquire("a") == 1
  }

  expect symbols.freed.size == 0
}

test "a freed identifier that's chosen isn't given out again" {
  var symbols = Symbols.new()
  for label in ["a", "b", "c", "d"] { _ = symbols.acquire(label) }
  for id in [1, 2, 3] { symbols.release(id) }
  symbols.acquire_as(2, "chosen")
  expect ["x", "y", "z"].map(label => symbols.acquire(label)) == [1, 3, 5]
}
