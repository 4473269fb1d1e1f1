// Logs a notice for the badge and records it, as the office does.
fn Archive.sign(edit self, edit log: List<Signing>, badge: Str, reason: signing.Reason) {
  log.push(Signing { badge, reason })
  @record(log, log.size, Notice { generation: 2, serial: log.size })
}

// A tap or a sync reads all of `recent` and the pin list, so neither may grow with the archive.
test "`recent` stays within twice a card's size, and the pin list holds only the current pins" {
  var archive = Archive.new(3), log = List<Signing>()
  for id in 1..=100 {
    archive.sign(edit log, "b{id}", :pin_change(:pin))
    expect archive.all.pins.badges.keys() == ["b{id}"]
    archive.sign(edit log, "b{id}", :pin_change(:unpin))
    expect archive.recent.size <= 6
  }

  var carried = Table.new()
  archive.write_to(edit carried)
  expect carried.listing() == "b100=2 b98=2 b99=2"
}
