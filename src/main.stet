// Reads events from standard input, one on each line, and prints an answer to each.
must only panic explicitly

import io
import ./events { BadEvent }
import ./site { Site }

const default_carry = 64

// Returns none if the arguments are bad. This doesn't use std/cli, which would also accept `--help`
// and other spellings of the option and its number.
fn read_carry() -> Size? {
  match Env.args() {
    [] => default_carry
    [option, digits] if option == "--carry" => try events.number(digits)
    else => none
  }
}

fn main() -> u8 {
  // However the run ends, it learns whether every answer was written, and exits with 101 if not.
  claim after Console.print(_) returned _ { Stdout.flush called }
  claim (result == 101) == (Stdout.flush returned :failed(_))

  exit_code = answer_events()

  // The runtime only reports lost output if main returns 0, but 2 also says that the answers stand.
  if Stdout.flush() is :failed(_) { return io.report(101, "standard output: answers were lost") }
  exit_code
}

// Returns the exit code, if no answer was lost.
fn answer_events() -> u8 {
  carry = read_carry() else return io.report(2, "usage")
  var site = Site.new(carry), input = io.stdin(), line_number = 0
  {
    // `each_line` would drop a CR or a byte-order mark, which make a line malformed.
    while input.read_until('\n') is some(line) {
      line_number += 1
      if events.parse(line) is some(event) { Console.print(site.apply(event)) }
    }
  } catch failure {
    return match failure {
      BadEvent(problem) => io.report(2, "line {line_number}: {problem.name}")
      io.Error(reason) => io.report(1, "{reason}")
    }
  }

  0
}
