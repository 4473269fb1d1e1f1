// These tests run the real main on a simulated machine, and cover its arguments, its input and bad
// events. The files in sessions/ use the same helpers to test what the events do.
import server/scenarios { CommandResult, run_command }

pub fn with_tool(scene: fn()) { scenarios.run(main, autostart: false, scene) }

// Each step is a line of input and its answer.
pub fn expect_session(arguments: Str, steps: [(Str, Str)]) {
  input = steps.map(((event, _)) => "{event}\n").join("")
  stdout = steps.map(((_, answer)) => "{answer}\n").join("")
  with_tool(() => {
    expect run_command(arguments, input: input) == CommandResult { stdout }
  })
}

pub fn expect_refusal(arguments: Str, input: Str, stdout: Str, message: Str) {
  expected = CommandResult { exit_code: 2, stdout, stderr: "{message}\n" }
  with_tool(() => { expect run_command(arguments, input: input) == expected })
}

// ---- Arguments

test "a card holds 64 notices unless --carry says otherwise" with scenarios {
  (arguments, first_kept) =
    each(("", 101), ("--carry 10", 155), ("--carry 65", 100), ("--carry 999999999", 100))
  var input = "issue c cy\n", kept = List<Text>()
  for badge in 100..165 { input.add("revoke {badge} 1\n") }
  for badge in first_kept..165 { kept.push("{badge}=2") }
  with_tool(() => {
    output = run_command(arguments, input: input + "sync c\nshow c\n").stdout
    expect output.lines().last() == kept.join(" ")
  })
}

test "a card can't hold 0 notices" with scenarios { expect_refusal("--carry 0", "", "", "usage") }

test "any other arguments are refused before the first event" with scenarios {
  arguments = each(
    "--carry",
    "--carry 01",
    "--carry +1",
    "--carry ''",
    "--carry 1000000000",
    "--carry=1",
    "--carry=5",
    "--carry 1 --carry 1",
    "--carry 1 1",
    "1 --carry",
    "--",
    "--cary 1",
    "--help",
    "1",
  )
  expect_refusal(arguments, "lock d\n", "", "usage")
}

// ---- Lines of input

test "empty input prints nothing" with scenarios { expect_session("", []) }

test "the last LF is optional" with scenarios {
  with_tool(() => {
    expect run_command("", input: " \nlock d\nshow d") == CommandResult { stdout: "ok\n-\n" }
  })
}

test "lines of spaces are counted, and so is a last line with no LF" with scenarios {
  expect_refusal("", "  \n".repeat(999) + "lock", "", "line 1000: malformed")
}

test "extra spaces are skipped, and the longest name and number are read whole" with scenarios {
  longest = "x".repeat(31) + "y"
  input = "  revoke   a0 1 \n   \nrevoke a- 1\nrevoke {longest} 1\nrevoke a 1\nrevoke 9 1\n"
    + "revoke 10 999999999\nrevoke 10 1\nshow  office"
  stdout = "raised 2\n".repeat(5) + "future 1\nraised 2\n10=2 9=2 a=2 a-=2 a0=2 {longest}=2\n"
  with_tool(() => {
    expect run_command("", input: input) == CommandResult { stdout }
  })
}

test "a CR isn't part of a line's end" with scenarios {
  expect_refusal("", "lock d\nshow d\r\n", "ok\n", "line 2: malformed")
}

test "a running lock can be restarted, and nothing is read after a CR" with scenarios {
  expect_refusal("", "lock d\nrestart d\nshow d\r\nshow d\n", "ok\nok\n", "line 3: malformed")
}

test "a byte-order mark, a tab or a CR is part of a word, even on the first line" with scenarios {
  expect_refusal("", each("\u{feff}lock d\n", "\t\n", "\r\n", "lock d\r"), "", "line 1: malformed")
}

// ---- Names and bad events

test "a badge may have the name of a node" with scenarios {
  expect_session("", [
    ("lock d", "ok"),
    ("issue c office", "grant office 1"),
    ("revoke office 1", "raised 2"),
    ("revoke d 1", "raised 2"),
    ("load d", "ok"),
    ("tap c d", "deny"),
    ("show office", "d=2 office=2"),
  ])
}

test "locks and cards share a namespace" with scenarios {
  expect_refusal("", "lock d\nissue d ann\n", "ok\n", "line 2: exists")
}

test "an unknown node stops the run, and blank lines are counted" with scenarios {
  expect_refusal("", "lock d\n\ntap ghost d\nshow d\n", "ok\n", "line 3: unknown")
}

test "a down lock can crash again, and is still no card to copy" with scenarios {
  input = "lock d\ncrash d\ncrash d\nissue c ann\ncopy d c\nshow d\n"
  expect_refusal("", input, "ok\nok\nok\ngrant ann 1\n", "line 5: unknown")
}

test "a leading zero is malformed" with scenarios {
  expect_refusal("", "revoke ann 01\n", "", "line 1: malformed")
}

test "a bad event gets the first word that applies" with scenarios {
  (event, word) = each(
    ("tap ghost d late", "malformed"),
    ("issue d Ann", "malformed"),
    ("mirror ghost D", "malformed"),
    ("copy ghost d", "unknown"),
    ("copy d c", "unknown"),
    ("tap ghost d", "unknown"),
    ("tap d c", "unknown"),
    ("tap c ghost", "unknown"),
    ("tap c office", "unknown"),
    ("sync d", "unknown"),
    ("load c", "unknown"),
    ("sync office", "unknown"),
    ("load office", "unknown"),
    ("mirror d ghost", "unknown"),
    ("mirror ghost d", "unknown"),
    ("mirror ghost ghost", "unknown"),
    ("mirror c d", "unknown"),
    ("mirror c c", "unknown"),
    ("mirror d office", "unknown"),
    ("crash c", "unknown"),
    ("restart c", "unknown"),
    ("show ann", "unknown"),
    ("lock office", "exists"),
    ("lock c", "exists"),
    ("lock d", "exists"),
    ("issue c ann", "exists"),
    ("issue office ann", "exists"),
    ("copy c c", "exists"),
    ("copy c d", "exists"),
    ("copy c office", "exists"),
  )
  input = "lock d\ncrash d\nissue c ann\n{event}\nshow d\n"
  expect_refusal("", input, "ok\nok\ngrant ann 1\n", "line 4: {word}")
}
