// The console of the next heating step advisor.
must only panic explicitly

import cli
import io
import ./keyboard { Keyboard, surviving_control_c }
import ./lab { Lab }
import ./session { Session }

// Only a person at a terminal can put a refused line right. From a file or a pipe, no line is taken
// after one, and nothing more is printed.
claim before Session.answer(_, _) { no_line_was_lost() }
claim before Console.print(_) { no_line_was_lost() }

spec fn no_line_was_lost() -> Bool {
  Session.answer never failed or Terminal.is_terminal(:input) returned true
}

fn converse(lab: Lab) {
  var session = Session(lab), keyboard = Keyboard()
  Console.print(session.opening())
  while session.awaited() is some(temperature) {
    line = keyboard.read_line(typed => session.objection(typed)) else "done"
    reply = session.answer(line) catch refused {
      "Not accepted: {refused.reason}.\nType the reading for {temperature} °C again."
    }

    Console.print(reply)
  }
}

fn main() -> u8 {
  claim no_line_was_lost() or result == 2

  lab = cli.read<Lab>("advisor") catch e { return cli.report(e) }
  surviving_control_c(() => converse(lab)) catch e { return io.report(2, "advisor: {e}") }

  0
}
