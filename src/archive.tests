// A tap or a sync reads all of `recent` and the pin list, so neither may grow with the archive.
test "`recent` stays within twice a card's size, and the pin list holds only the current pins" {
  var archive = Archive.new(3)
  for id in 1..=100 {
    archive.learn("b{id}", Notice { generation: 2, serial: 2 * id })
    archive.advance_pins("b{id}", :pin, 2 * id)
    expect archive.all.pins.badges.keys() == ["b{id}"]
    archive.learn("b{id}", Notice { generation: 2, serial: 2 * id + 1 })
    archive.advance_pins("b{id}", :unpin, 2 * id + 1)
    expect archive.recent.notices.size <= 6
  }

  var carried = Table.new()
  archive.write_to(edit carried)
  expect carried.listing() == "b100=2 b98=2 b99=2"
}
