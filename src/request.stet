// What the technician means by a line.

// An entry is what a session accepts and a record keeps. A reading stays as it was typed, and may
// still be refused.
pub type Entry = reading(Str) | done

pub type Request = enter(Entry) | pause

spec fn says_done(line: Str) -> Bool { line.trim().equals_no_case_ascii("done") }
spec fn says_pause(line: Str) -> Bool { line.trim().equals_no_case_ascii("pause") }

pub fn Entry.parse(line: Str) -> Entry {
  claim if says_done(line) { result is :done } else { result is :reading(text) and text == line }

  if is_word(line, "done") { :done } else { :reading(line) }
}

// `line` is none at the end of the input. Only a session with a record can pause.
pub fn Request.parse(line: Str?, can_pause: Bool) -> Request {
  claim if line is some(typed) {
    result == if can_pause and says_pause(typed) { :pause } else { :enter(Entry.parse(typed)) }
  }

  typed = line else return if can_pause { :pause } else { :enter(:done) }
  if can_pause and is_word(typed, "pause") { :pause } else { :enter(Entry.parse(typed)) }
}

fn is_word(line: Str, word: Str) -> Bool { line.trim().equals_no_case_ascii(word) }
