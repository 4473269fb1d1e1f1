// A site finds the nodes that an event names, has them act, and words the answer.
part outcomes, promises

import ./events { BadEvent, Event, Name, TapEnding }
import ./nodes { Card, Lock, Office, Pinning }
import ./notices { Badge, Grant }
import ./pins { pin_limit }
import ./tables { Table }

const office_name = "office"

pub type Site {
  carry: Size,
  office: Office,
  locks: Map<Name, Lock> = Map(),
  cards: Map<Name, Card> = Map(),
}
  // Locks, cards and the office share one namespace.
  claim not @locks.has(office_name) and not @cards.has(office_name)
  claim every name, _ in @locks { not @cards.has(name) }

  // Nobody holds a notice that the office didn't sign.
  claim every _, lock in @locks { lock.follows(@office) }
  claim every _, card in @cards { @office.has_signed(card.carried) }

  // Every card is written with the same limit, and keeps to it.
  claim @office.known.carry == @carry and every _, lock in @locks { lock.known.carry == @carry }
  claim every _, card in @cards { card.carried.notices.size <= @carry }

  // P12: pins never pile up, whatever is missed, replayed or mirrored.
  claim every _, lock in @locks { lock.known.all.pin_count() <= pin_limit(@carry) }
  claim every _, card in @cards { card.carried.pin_count() <= pin_limit(@carry) }

  // P4: a lock's generations never pass the office's,
  claim every _, lock in @locks {
    every badge: Badge {
      lock.known.all.generation(badge) <= @office.known.all.generation(badge)
    }
  }

  // and never fall. Unlike the claim on Lock, this also rules out replacing or removing a lock.
  claim every method {
    every name, lock in old @locks {
      @locks.has(name) and every badge: Badge {
        @locks[name].known.all.generation(badge) >= lock.known.all.generation(badge)
      }
    }
  }

  // R2, P12: a lock never goes back to an earlier notice or pin list, so no replay undoes a pin or
  // an unpin.
  claim every method {
    every name, lock in old @locks {
      @locks.has(name) and @locks[name].known.all.covers(lock.known.all)
    }
  }

  // P12: nor does a card go back to an earlier pin list.
  claim every method {
    every name, card in old @cards {
      @cards.has(name) and card.carried.pins.is_no_later_than(@cards[name].carried.pins.value)
    }
  }

  // R1: a card's grant never changes, and is never ahead of the office, where no revoke could reach
  // it.
  claim every method {
    every name, card in old @cards { @cards.has(name) and @cards[name].grant == card.grant }
  }

  claim every _, card in @cards {
    card.grant.generation <= @office.known.all.generation(card.grant.badge)
  }

// `carry` is the number of notices that a card holds.
pub fn Site.new(carry: Size) -> Site {
  claim result.carry == carry and result.office.known.all.is_blank()
  claim result.locks.is_empty() and result.cards.is_empty()

  Site { carry, office: Office.new(carry) }
}

// Returns the event's answer.
pub fn Site.apply(edit self, event: Event) -> Text {
  spec before = old self
  claim if before.lacks_node(event) {
    fails BadEvent.unknown
  } else if new_name(event) is some(name) and before.has_name(name) {
    fails BadEvent.exists
  } else {
    succeeds
  }

  claim if fails { identical(self, before) }
  claim if succeeds { @is_outcome(before, event, result) }

  // An event leaves alone every node that it isn't about.
  claim every name: Name {
    changed_lock(event) == name or identical(@locks.get(name), before.locks.get(name))
  }

  claim every name: Name {
    changed_card(event) == name or identical(@cards.get(name), before.cards.get(name))
  }

  claim event is :revoke(_, _) | :pin(_) | :unpin(_)
    or identical(@office.known.all, before.office.known.all)
  claim @carry == before.carry

  // P11 rests on this.
  claim @office.has_at_most_one_new_pin_list(before.office)

  // P8
  claim if event is :pin(_) | :unpin(_) {
    every badge: Badge {
      @office.known.all.generation(badge) == before.office.known.all.generation(badge)
    }
  }

  // P10, with the claims above about the other nodes.
  claim if event is :mirror(_, _) { identical(@office, before.office) }

  match event {
    :lock(name) => {
      @check_free(name)
      @locks[name] = Lock.new(@carry)
      "ok"
    }
    :issue(name, badge) => {
      @check_free(name)
      @cards[name] = @office.issue(badge)
      "grant {badge} {@cards[name].grant.generation}"
    }
    :copy_card(original, duplicate) => {
      card = @cards.get(original) else fail BadEvent.unknown
      @check_free(duplicate)
      @cards[duplicate] = card
      "ok"
    }
    :revoke(badge, generation) => match @office.revoke(badge, generation) {
      :raised(current) => "raised {current}"
      :already(current) => "already {current}"
      :future(current) => "future {current}"
    }
    :pin(badge) => pin_answer(@office.change_pin(badge, :pin), "pinned")
    :unpin(badge) => pin_answer(@office.change_pin(badge, :unpin), "unpinned")
    :sync(name) => {
      edit card = @cards.get(name) else fail BadEvent.unknown
      card.sync(edit @office)
      "ok"
    }
    :load(name) => {
      edit lock = @locks.get(name) else fail BadEvent.unknown
      if lock.load(@office) { "ok" } else { "down" }
    }
    :mirror(source_name, target_name) => {
      source = @locks.get(source_name) else fail BadEvent.unknown
      edit target = @locks.get(target_name) else fail BadEvent.unknown
      proof nodes.signed_tables_agree(@office, target.known.all, source.known.all)
      if target.mirror(source) { "ok" } else { "down" }
    }
    :tap(card_name, lock_name, ending) => {
      edit card = @cards.get(card_name) else fail BadEvent.unknown
      edit lock = @locks.get(lock_name) else fail BadEvent.unknown
      proof nodes.signed_tables_agree(@office, lock.known.all, card.carried)
      proof nodes.office_covers(@office, card.carried)
      lock.tap(edit card, ending).name
    }
    :crash(name) => {
      edit lock = @locks.get(name) else fail BadEvent.unknown
      lock.crash()
      "ok"
    }
    :restart(name) => {
      edit lock = @locks.get(name) else fail BadEvent.unknown
      lock.restart()
      "ok"
    }
    :show(name) => @table_of(name).listing()
    :behind(badge) => if @office.known.all.notices.has(badge) {
      roll_call(@locks_behind(badge))
    } else {
      "none"
    }
  }
}

fn pin_answer(pinning: Pinning, changed_word: Str) -> Text {
  match pinning {
    :no_notice => "none"
    :already(current) => "already {current}"
    :full => "full"
    :changed(current) => "{changed_word} {current}"
  }
}

// R9
fn Site.locks_behind(self, badge: Badge) -> List<Name> {
  claim result.is_sorted() and result.all_distinct(name => name)
  claim every name: Name {
    result.has(name)
      == (@locks.has(name)
        and @locks[name].known.all.generation(badge) < @office.known.all.generation(badge))
  }

  current = @office.known.all.generation(badge)
  @locks.keys().filter(name => @locks[name].known.all.generation(badge) < current).sorted()
}

// Returns the number of names, and then each of them.
fn roll_call(names: [Name]) -> Text {
  if names.is_empty() { "0" } else { "{names.size} {names.join(" ")}" }
}

fn Site.check_free(self, name: Name) {
  if name == office_name or @locks.has(name) or @cards.has(name) { fail BadEvent.exists }
}

fn Site.table_of(self, name: Name) -> read Table {
  if name == office_name { return @office.known.all }
  if @locks.get(name) is some(lock) { return lock.known.all }
  card = @cards.get(name) else fail BadEvent.unknown
  card.carried
}
