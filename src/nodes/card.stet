// A card, which has a grant to show at doors, and carries notices between them.
part of nodes

pub type Card { pub readonly grant: Grant, pub readonly carried: Table }

// Merges the office's table into the card. The office is edited only because `write_to` trims its
// cache of recent notices. Its table stays as it was.
pub fn Card.sync(edit self, edit office: Office) {
  proved require office.has_signed(@carried)
  claim office.known.all.is_merge_of((old self).carried, office.known.all)
  claim @carried.is_kept_of(office.known.all, office.known.carry)
  claim @grant == old @grant and office.has_signed(@carried)
  claim identical(office.known.all, (old office).known.all)

  // The card adds nothing to the office's table, so that table is their merge.
  proof office_covers(office, @carried)
  office.known.write_to(edit @carried)
}
