// Each row is a badge, a generation and a serial.
fn table_of(rows: [(Str, Generation, Serial)]) -> Table {
  var built = Table.new()
  for (badge, generation, serial) in rows { built.learn(badge, Notice { generation, serial }) }
  built
}

test "a merge keeps each badge's highest generation, with its serial" {
  var merged = table_of([("ann", 3, 4), ("bob", 2, 2), ("cy", 2, 3)])
  other = table_of([("ann", 2, 1), ("bob", 3, 5), ("di", 2, 6)])
  merged.merge(other.notices, other.pins)
  expect merged == table_of([("ann", 3, 4), ("bob", 3, 5), ("cy", 2, 3), ("di", 2, 6)])
}

test "between equal generations, a merge keeps the higher serial, pinned or not" {
  (first, second) = each((PinChange.unpin, PinChange.pin), (PinChange.pin, PinChange.unpin))
  var earlier = table_of([("ann", 2, 4)]), later = table_of([("ann", 2, 5)])
  earlier.advance_pins("ann", first, 4)
  later.advance_pins("ann", second, 5)
  var merged = copy each(earlier, later)
  merged.merge(later.notices, later.pins)
  merged.merge(earlier.notices, earlier.pins)
  expect merged == later
}

test "a grant is allowed from the table's generation up" {
  known = table_of([("ann", 3, 2)])
  expect not known.allows(Grant { badge: "ann", generation: 2 })
  expect known.allows(Grant { badge: "ann", generation: 3 })
  expect known.allows(Grant { badge: "ann", generation: 4 })
  expect known.allows(Grant { badge: "bob", generation: 1 })
}

test "a trim goes by serial, and not by generation, name or arrival" {
  var card = table_of([("bob", 2, 9), ("cy", 7, 6), ("ann", 2, 8)])
  card.trim(3)
  expect card.listing() == "ann=2 bob=2 cy=7"
  card.trim(2)
  expect card.listing() == "ann=2 bob=2"
  card.trim(1)
  expect card.listing() == "bob=2"
}

test "a listing is in byte order of badge" {
  expect Table.new().listing() == "-"
  expect table_of([("a0", 2, 1), ("a", 2, 2), ("a-", 2, 3), ("9", 2, 4), ("10", 2, 5)]).listing()
    == "10=2 9=2 a=2 a-=2 a0=2"
}

test "a listing has each badge's whole generation" {
  expect table_of([("b", 999_999_999, 1), ("a", 10, 2), ("-", 1_000_000_000, 3)]).listing()
    == "-=1000000000 a=10 b=999999999"
}
