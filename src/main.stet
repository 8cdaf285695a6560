// The console of the next heating step advisor.
must only panic explicitly

import cli
import io
import system
import ./keyboard { Keyboard, surviving_control_c }
import ./lab { Lab }
import ./options { Options }
import ./session { Session }

// Only a person at a terminal can put a refused line right. From a file or a pipe, no line is read
// after one, and nothing more is printed.
claim before Keyboard.read_line(_, _) { no_line_was_lost() }
claim before Console.print(_) { no_line_was_lost() }
claim never uses Stdin except [Keyboard.new, Keyboard.read_line]
claim never uses Stdout except [Console.print, Keyboard.read_line, cli.read, cli.report]

spec fn no_line_was_lost() -> Bool {
  Session.answer never failed or Terminal.is_terminal(:input) returned true
}

data RefusedLine { number: Int, reason: Text }

RefusedLine is Shown {
  fn text(self) -> LogLine { "line {@number}: {system.unquoted_line(@reason)}." }
}

fn converse(lab: Lab) {
  is_typed = Terminal.is_terminal(:input)
  var session = Session(lab), keyboard = Keyboard(), line_number = 0
  Console.print(session.opening())
  while session.awaited() is some(temperature) {
    line = keyboard.read_line(typed => session.objection(typed)) else "done"
    line_number += 1
    if not is_typed and line.is_blank() { continue }
    reply = session.answer(line) catch refused {
      // A file's next line was measured at a later temperature, so it can't stand in for this one.
      if not is_typed {
        fail RefusedLine { number: line_number, reason: refused.reason }
      }

      "Not accepted: {refused.reason}.\nType the reading for {temperature} °C again."
    }

    Console.print(reply)
  }
}

fn main() -> u8 {
  claim no_line_was_lost() or result == 2

  lab = cli.read<Options>("advisor").lab() catch e { return cli.report(e) }
  surviving_control_c(() => converse(lab)) catch e { return io.report(2, "advisor: {e}") }

  0
}
