test "each event is read" {
  expect parse("lock d") == :lock("d")
  expect parse("issue a ann") == :issue("a", "ann")
  expect parse("copy a old") == :copy_card("a", "old")
  expect parse("revoke ann 12") == :revoke("ann", 12)
  expect parse("pin ann") == :pin("ann")
  expect parse("unpin ann") == :unpin("ann")
  expect parse("sync a") == :sync("a")
  expect parse("load d") == :load("d")
  expect parse("mirror d e") == :mirror("d", "e")
  expect parse("tap a d") == :tap("a", "d", :complete)
  expect parse("tap a d lost") == :tap("a", "d", :lost)
  expect parse("tap a d crash") == :tap("a", "d", :crash)
  expect parse("crash d") == :crash("d")
  expect parse("restart d") == :restart("d")
  expect parse("show office") == :show("office")
  expect parse("behind ann") == :behind("ann")
}

test "only spaces separate words" {
  expect parse(each("", "   ")) is none
  expect parse("  tap   a  d ") == :tap("a", "d", :complete)
  expect parse(each("\t", "\r", "lock\td", "lock d\r", "\u{feff}lock d")) fails :malformed
}

test "a bad event word, word count or tap ending is malformed" {
  expect parse(each("open d", "Lock d", "tap a d late", "tap a d complete")) fails :malformed
  expect parse(
    each("lock", "sync", "load", "crash", "restart", "show", "pin", "unpin", "behind")
      + each("", " a b")
  ) fails :malformed
  expect parse(
    each("issue", "copy", "revoke", "mirror", "tap") + each("", " a", " a 1 1")
  ) fails :malformed
  expect parse("tap a d {each("lost", "crash")} {each("lost", "crash")}") fails :malformed
}

test "a name has 1 to 32 letters, digits and hyphens, wherever it stands" {
  (before, after) = each(
    ("lock ", ""),
    ("sync ", ""),
    ("load ", ""),
    ("crash ", ""),
    ("restart ", ""),
    ("show ", ""),
    ("pin ", ""),
    ("unpin ", ""),
    ("behind ", ""),
    ("issue ", " b"),
    ("issue a ", ""),
    ("copy ", " b"),
    ("copy a ", ""),
    ("revoke ", " 1"),
    ("mirror ", " e"),
    ("mirror d ", ""),
    ("tap ", " d"),
    ("tap ", " d lost"),
    ("tap ", " d crash"),
    ("tap a ", ""),
    ("tap a ", " lost"),
    ("tap a ", " crash"),
  )
  for good in ["-", "007", "az-09", "x".repeat(32)] {
    expect parse("{before}{good}{after}") is not none
  }

  for bad in ["A", "a_b", "é", "a\0", "x".repeat(33)] {
    expect parse("{before}{bad}{after}") fails :malformed
  }
}

test "every byte is allowed in a name or a number, or else is malformed" {
  for code in 0..=255 {
    byte = u8(code)
    if byte == ' ' { continue }
    (lock, revoke) = (concat(["lock a", [byte], "a"]), concat(["revoke a 1", [byte], "1"]))
    if byte is 'a'..='z' | '0'..='9' | '-' {
      expect parse(lock) == :lock("a{Char(byte)}a")
    } else {
      expect parse(lock) fails :malformed
    }

    if byte is '0'..='9' {
      expect parse(revoke) == :revoke("a", 101 + 10 * Int(byte - '0'))
    } else {
      expect parse(revoke) fails :malformed
    }
  }
}

test "the longest name is kept whole" {
  longest = "x".repeat(31) + "y"
  expect parse("issue {longest} {longest}") == :issue(longest, longest)
}

test "bytes that aren't UTF-8 are malformed" {
  expect parse(concat(["lock ", [0xff]])) fails :malformed
}

test "a number is from 1 to 999999999, with no sign or leading zero" {
  expect number("1") == 1
  expect number("999999999") == 999_999_999
  bad = each("0", "01", "+1", "-1", "1.0", "1_0", "1e3", "x", "1000000000", "18446744073709551617")
  expect number(bad) is none
  expect parse("revoke ann {bad}") fails :malformed
}

// These limits are from the spec, and are apart from `Number` so that they check it.
type Written = Int where 1 <= it <= 999_999_999

test "every number reads as itself" (written: Written) {
  expect parse("revoke ann {written}") == :revoke("ann", written)
}

test "any bytes are an event, a blank line or malformed" (line: List<u8>) {
  _ = parse(line) catch problem {
    expect problem == :malformed
    return
  }
}
