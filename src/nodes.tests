// A sync with this office leaves a card with `carry` notices.
fn office_that_revoked(badges: [Str], carry: Size = 1) -> Office {
  var office = Office.new(carry)
  for badge in badges { _ = office.revoke(badge, office.known.all.generation(badge)) }
  office
}

test "only the current generation can be revoked, and only that uses a serial" {
  var office = Office.new(1)
  expect office.revoke("ann", 2) == :future(1)
  expect office.revoke("ann", 1) == :raised(2)
  expect office.revoke("ann", 1) == :already(2)
  expect office.revoke("bob", 1) == :raised(2)
  expect office.known.all.notices["bob"] == Notice { generation: 2, serial: 2 }
  expect office.issue("ann").grant == Grant { badge: "ann", generation: 2 }
}

test "a pin or an unpin uses a serial only if it changes the notice" {
  var office = office_that_revoked(["ann", "bob"])
  expect office.change_pin("cy", each(PinChange.all)) == :no_notice
  expect office.change_pin("ann", :unpin) == :already(2)
  expect office.change_pin("ann", :pin) == :changed(2)
  expect office.known.all.notices["ann"] == Notice { generation: 2, serial: 3 }
  expect office.known.all.pins.value == PinList { serial: 3, badges: Set.of(["ann"]) }
  expect office.change_pin("ann", :pin) == :already(2)
  expect office.change_pin("bob", :pin) == :full
  expect office.change_pin("ann", :unpin) == :changed(2)
  expect office.known.all.notices["ann"] == Notice { generation: 2, serial: 4 }
  expect office.known.all.pins.value == PinList { serial: 4 }
}

test "a card carries the latest notices, and a load brings the rest" {
  var office = office_that_revoked(["ann", "bob"]), lock = Lock.new(1)
  var card = office.issue("cy")
  card.sync(edit office)
  expect card.carried.listing() == "bob=2"
  expect lock.tap(edit card, :complete) == :open
  expect lock.known.all.listing() == "bob=2"
  expect lock.load(office)
  expect lock.known.all.listing() == "ann=2 bob=2"
}

test "a card that carries its own revocation is denied" {
  var card = Office.new(1).issue("ann"), lock = Lock.new(1)
  var office = office_that_revoked(["ann"])
  card.sync(edit office)
  expect lock.tap(edit card, :complete) == :deny
}

test "a tap's ending says which of its steps happen" {
  (ending, verdict, carried) = each(
    (TapEnding.complete, Verdict.deny, "ann=2 bob=2"),
    (TapEnding.lost, Verdict.deny, "bob=2"),
    (TapEnding.crash, Verdict.down, "bob=2"),
  )
  var card = Office.new(1).issue("ann"), lock = Lock.new(2)
  var office = office_that_revoked(["ann"])
  expect lock.load(office_that_revoked(["ann"], carry: 2))
  _ = office.revoke("bob", 1)
  card.sync(edit office)

  expect lock.tap(edit card, ending) == verdict
  expect lock.known.all.listing() == "ann=2 bob=2"
  expect lock.is_down == (ending is :crash)
  expect card.carried.listing() == carried
}

test "a lock that's down keeps its table, and neither learns nor teaches" {
  var office = office_that_revoked(["ann"]), lock = Lock.new(1)
  expect lock.load(office)
  lock.crash()
  _ = office.revoke("bob", 1)
  var card = office.issue("cy")
  card.sync(edit office)

  expect not lock.load(office)
  expect lock.tap(edit card, each(TapEnding.all)) == :down
  lock.restart()
  expect lock.known.all.listing() == "ann=2"
  expect card.carried.listing() == "bob=2"
}

test "a load brings the office's pin list, even past one that a card has brought" {
  var office = office_that_revoked(["ann", "bob", "cy", "di", "ed"], carry: 4), lock = Lock.new(4)
  _ = office.change_pin("ann", :pin)
  expect lock.load(office)
  _ = office.change_pin("ann", :unpin)
  _ = office.change_pin("bob", :pin)
  var card = office.issue("fay")
  card.sync(edit office)
  if each(false, true) { expect lock.tap(edit card, :lost) == :open }
  _ = office.change_pin("bob", :unpin)
  _ = office.change_pin("cy", :pin)

  expect lock.load(office)
  expect lock.known.all.pins == office.known.all.pins
  expect lock.known.all.listing() == "ann=2 bob=2 cy=2* di=2 ed=2"
  expect card.carried.listing() == "ann=2 bob=2* di=2 ed=2"
}

test "each load brings all that has changed since the last, even after one that found it down" {
  var office = office_that_revoked(["ann", "bob", "cy", "di"]), lock = Lock.new(1)
  expect lock.load(office)
  _ = office.revoke("ann", 2)
  lock.crash()
  expect not lock.load(office)
  lock.restart()
  _ = office.revoke("ed", 1)
  _ = office.revoke("ed", 2)
  expect lock.load(office)
  expect lock.known.all.listing() == "ann=3 bob=2 cy=2 di=2 ed=3"
}
