// The text of a specimen's record: a line of settings, and then one for each accepted line.
import cli
import ./lab { Lab }
import ./request { Entry }
import ./session { Session }
import ./temperature_list { BadList, list_text, read_list, with_list }

pub data BadLine { number: Int, reason: Text }

pub fn settings_line(lab: Lab) -> Text {
  include = if lab.include.is_empty() { "" } else { " --include {list_text(lab.include, ",")}" }
  max_rise = lab.max_rise.text().without_trailing_zeros()
  "settings --room {lab.room} --oven-max {lab.oven_max} --min-step {lab.min_step} "
    + "--max-step {lab.max_step} --max-rise {max_rise}{include}\n"
}

// Returns what to add for an entry that the console accepted when it asked for this temperature.
pub fn entry_line(temperature: Int, entry: Entry) -> Text {
  match entry {
    :reading(typed) => "{temperature} {typed.words().list().join(" ")}\n"
    :done => "done\n"
  }
}

// Works the session out afresh from a record. Returns none if the record is empty.
pub fn replay(contents: [u8]) -> Session? fails BadLine {
  text = contents.utf8_lossy()
  lines = text.trim_prefix("\u{feff}").split('\n').list()
  var replayed: Session? = none
  for index, line in lines {
    number = index + 1
    if number == lines.size and not line.is_empty() {
      fail BadLine { number, reason: "it has no line break, so a crash may have cut it short" }
    }

    if line.is_blank() { continue }
    if edit replayed is some(session) {
      replay_entry(edit session, number, line)
    } else {
      replayed = Session(read_settings(number, line))
    }
  }

  replayed
}

fn read_settings(number: Int, line: Str) -> Lab {
  found = parse_settings(line.words().list()) catch bad {
    fail BadLine { number, reason: bad.message().unquoted() }
  }

  found else fail BadLine {
    number,
    reason: "expected five valid settings, as in: {settings_line(Lab {}).trim_end()}",
  }
}

// Reads all five settings and any list, in the order that `settings_line` gives them.
fn parse_settings(words: [Str]) -> Lab? fails BadList {
  [.., "--include", list] = words else return parse_five_settings(words)
  lab = try parse_five_settings(words[..words.size - 2])
  with_list(lab, read_list(list))
}

fn parse_five_settings(words: [Str]) -> Lab? {
  ["settings", "--room", _, "--oven-max", _, "--min-step", _, "--max-step", _, "--max-rise", _] =
    words else return none

  cli.parse<Lab>("advisor", words[1..]) catch _ { none }
}

fn replay_entry(edit session: Session, number: Int, line: Str) {
  if session.awaited() is none {
    fail BadLine { number, reason: "nothing can follow done, a stop or the oven's maximum" }
  }

  if Entry.parse(line) is :done { return session.finish() }
  words = line.words().list()
  temperature = words.first()?.to_int()
    else fail BadLine { number, reason: "expected done, or a whole temperature and a reading" }

  session.add_reading(temperature, words[1..].join(" ")) catch refused {
    fail BadLine { number, reason: refused.reason }
  }
}
