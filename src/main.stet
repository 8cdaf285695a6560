// The console of the next heating step advisor.
must only panic explicitly

import cli
import io
import system
import tasks
import ./control_c { surviving_control_c }
import ./keyboard { Keyboard }
import ./options { Options }
import ./record
import ./record_file { RecordError, RecordFile }
import ./request { Entry, Request }
import ./session { Refused, Session }
import ./wording

// Only a person at a terminal can put a refused line right. From a file or a pipe, no line is read
// after one, and nothing more is printed.
claim before Keyboard.read_line(_, _) { no_line_was_lost() }
claim before Console.print(_) { no_line_was_lost() }
claim before Keyboard.discard_waiting(_) { Terminal.is_terminal(:input) returned true }
claim never uses Stdin except [Keyboard.new, Keyboard.read_line, Keyboard.discard_waiting]
claim never uses Stdout except [Console.print, Keyboard.read_line, cli.read, cli.report]

// At a terminal, what was waiting behind a refused line is thrown away before the next is read.
claim before Keyboard.read_line(_, _) {
  after respond failed _ { Keyboard.discard_waiting returned _ }
}

// Nothing is read or printed after a failed save, and only `respond` makes a reply.
claim before Keyboard.read_line(_, _) { RecordFile.save never failed }
claim before Keyboard.discard_waiting(_) { RecordFile.save never failed }
claim before Console.print(_) { RecordFile.save never failed }
claim never uses Session.accept except [respond, Session.objection]
claim never uses wording.reply except [respond]

spec fn no_line_was_lost() -> Bool {
  respond never failed or Terminal.is_terminal(:input) returned true
}

// A refused line in a file or a pipe, which ends the run.
data InputError { number: Int, reason: Text }

InputError is Shown {
  fn text(self) -> LogLine { "line {@number}: {system.unquoted_line(@reason)}." }
}

// Returns the record's session, or starts a new one in it.
fn resume(options: Options, edit file: RecordFile) -> Session {
  claim if succeeds { options.agrees_with(result.lab) }

  // No option changes what the record says, and resuming adds nothing to it.
  claim if succeeds {
    any record.replay(contents) returned found {
      contents == old file.contents
        and if found is some(recorded) {
          identical(result, recorded) and RecordFile.save never called
        }
    }
  }

  replayed = record.replay(file.contents) catch bad {
    fail file.error("line {bad.number}: {bad.reason}")
  }

  session = replayed else {
    lab = options.lab()
    file.save(record.settings_line(lab))
    return Session(lab)
  }

  if options.disagreement(session.lab) is some(reason) { fail file.error(reason) }
  file.sync()
  session
}

// Returns the reply to an entry, once any record has that entry.
fn respond(edit session: Session, edit file: RecordFile?, temperature: Int, entry: Entry) -> Text {
  proved require session.awaited() == temperature
  claim (file is none) == (old file is none)
  claim if succeeds and file is not none {
    any RecordFile.save(_, saved) returned _ { saved == record.entry_line(temperature, entry) }
  }

  claim if succeeds { result == wording.reply(session) }

  // A refused line fails, and leaves no trace.
  claim if succeeds { Session.accept never failed }
  claim before RecordFile.save(_, _) { Session.accept returned _ }

  session.accept(entry)
  if edit file is some(open) { open.save(record.entry_line(temperature, entry)) }
  wording.reply(session)
}

// Returns the reply to a refused line at a terminal, and otherwise ends the run.
fn refuse(edit keyboard: Keyboard, temperature: Int, reason: Str) -> Text {
  // A file's next line was measured at a later temperature, so it can't stand in for this one.
  if not keyboard.is_terminal { fail InputError { number: keyboard.line_number, reason } }
  has_discarded = keyboard.discard_waiting()
  wording.refusal(reason, has_discarded, temperature)
}

// Returns why the editor shouldn't submit a line, or none if it should.
fn objection(session: Session, request: Request) -> Text? {
  match request {
    :enter(entry) => session.objection(entry)
    :pause => none
  }
}

fn converse(take session: Session, edit file: RecordFile?) {
  // A stopped or finished specimen reads no input, and saves nothing.
  claim if (old session).awaited() is none {
    Keyboard.read_line never called and RecordFile.save never called
  }

  can_pause = file is not none
  var keyboard = Keyboard()
  Console.print(wording.opening(session, can_pause))
  while session.awaited() is some(temperature) {
    invariant if (old session).awaited() is none { identical(session, old session) }
    invariant RecordFile.save never failed
    invariant keyboard.is_terminal or respond never failed
    invariant if keyboard.is_terminal { Terminal.is_terminal(:input) returned true }

    line = keyboard.read_line(typed => objection(session, Request.parse(typed, can_pause)))
    :enter(entry) =
      Request.parse(line, can_pause) else return Console.print(wording.paused(temperature))

    reply = respond(edit session, edit file, temperature, entry) catch Refused(refused) {
      refuse(edit keyboard, temperature, refused.reason)
    }

    Console.print(reply)
  }
}

fn run(options: Options) {
  var file: RecordFile? = none
  if options.record is some(named) {
    // Options that can't work together mustn't leave a file behind.
    if record_file.is_missing(named.path()) { _ = options.lab() }
    file = RecordFile.open(named.path())
  }

  {
    session = if edit file is some(open) {
      resume(options, edit open)
    } else {
      Session(options.lab())
    }

    converse(session, edit file)
  } catch RecordError(e) {
    // A failure gets one line, and dropping a file whose sync has failed would log a second.
    tasks.quit(io.report(2, "advisor: {e}"))
  }
}

fn main() -> u8 {
  claim no_line_was_lost() or result == 2

  options = Options.from_command_line() catch e { return cli.report(e) }
  surviving_control_c(() => run(options)) catch e {
    if e is cli.Error(invalid) { return cli.report(invalid) }
    return io.report(2, "advisor: {e}")
  }

  0
}
