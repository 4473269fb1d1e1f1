// Reads one line of input as an event. Whether its nodes exist is for the site to say.
import ./notices { Badge, Generation }

const max_name_size = 32
const name_characters = ascii_set("abcdefghijklmnopqrstuvwxyz0123456789-")

pub type Name = Text
pub type Number = Int where 1 <= it <= 999_999_999
pub type TapEnding = complete | lost | crash

pub type Event =
  | lock(Name)
  | issue(card: Name, badge: Badge)
  | copy_card(original: Name, duplicate: Name)
  | revoke(badge: Badge, generation: Generation)
  | pin(Badge)
  | unpin(Badge)
  | sync(Name)
  | load(Name)
  | mirror(source: Name, target: Name)
  | tap(card: Name, lock: Name, ending: TapEnding)
  | crash(Name)
  | restart(Name)
  | show(Name)
  | behind(Badge)

// Each case's name is the word that's printed for it.
pub type BadEvent = malformed | unknown | exists

// Returns none for a line without words.
pub fn parse(line: [u8]) -> Event? {
  text = line.utf8() else fail BadEvent.malformed
  words = text.split(' ').filter(word => not word.is_empty())
  match words {
    [] => none
    ["lock", lock] => :lock(name(lock))
    ["issue", card, badge] => :issue(name(card), name(badge))
    ["copy", original, duplicate] => :copy_card(name(original), name(duplicate))
    ["revoke", badge, digits] => :revoke(name(badge), number(digits) else fail BadEvent.malformed)
    ["pin", badge] => :pin(name(badge))
    ["unpin", badge] => :unpin(name(badge))
    ["sync", card] => :sync(name(card))
    ["load", lock] => :load(name(lock))
    ["mirror", source, target] => :mirror(name(source), name(target))
    ["tap", card, lock] => :tap(name(card), name(lock), :complete)
    ["tap", card, lock, "lost"] => :tap(name(card), name(lock), :lost)
    ["tap", card, lock, "crash"] => :tap(name(card), name(lock), :crash)
    ["crash", lock] => :crash(name(lock))
    ["restart", lock] => :restart(name(lock))
    ["show", node] => :show(name(node))
    ["behind", badge] => :behind(name(badge))
    else => fail BadEvent.malformed
  }
}

fn name(word: Str) -> Name {
  is_name = 1 <= word.size <= max_name_size and word.bytes.all(byte => name_characters.has(byte))
  if not is_name { fail BadEvent.malformed }
  word
}

// Reads a decimal number that has no sign or leading zero.
pub fn number(word: Str) -> Number? {
  if word.starts_with("0") { return none }
  Number.of(try word.parse_digits(10))
}
