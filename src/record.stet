// The text of a specimen's record: a line of settings, and then one for each accepted line.
import ./lab { Lab }
import ./session { Session, is_word }

pub data BadLine { number: Int, reason: Text }

pub fn settings_line(lab: Lab) -> Text { "settings {lab.as_options()}\n" }

// Returns what to add for a line that the console accepted when it asked for this temperature.
pub fn entry(temperature: Int, typed: Str) -> Text {
  if is_word(typed, "done") { return "done\n" }
  "{temperature} {typed.words().list().join(" ")}\n"
}

// Works the session out afresh from a record. Returns none if the record is empty.
pub fn replay(contents: [u8]) -> Session? fails BadLine {
  text = contents.utf8_lossy()
  lines = text.trim_prefix("\u{feff}").split('\n').list()
  var replayed: Session? = none
  for index, line in lines {
    number = index + 1
    if number == lines.size and not line.is_empty() {
      fail BadLine { number, reason: "it has no line break, so a crash may have cut it short" }
    }

    if line.is_blank() { continue }
    if edit replayed is some(session) {
      replay_entry(edit session, number, line)
    } else {
      replayed = Session(read_settings(number, line))
    }
  }

  replayed
}

fn read_settings(number: Int, line: Str) -> Lab {
  words = line.words().list()
  if words.first() == "settings" {
    found = Lab.from_options(words[1..]) catch bad {
      fail BadLine { number, reason: bad.message().unquoted() }
    }

    if found is some(lab) { return lab }
  }

  fail BadLine {
    number,
    reason: "expected five valid settings, as in: settings {Lab {}.as_options()}",
  }
}

fn replay_entry(edit session: Session, number: Int, line: Str) {
  if session.awaited() is none {
    fail BadLine { number, reason: "nothing can follow done, a stop or the oven's maximum" }
  }

  if is_word(line, "done") { return session.finish() }
  words = line.words().list()
  temperature = words.first()?.to_int()
    else fail BadLine { number, reason: "expected done, or a whole temperature and a reading" }

  _ = session.add_reading(temperature, words[1..].join(" ")) catch refused {
    fail BadLine { number, reason: refused.reason }
  }
}
