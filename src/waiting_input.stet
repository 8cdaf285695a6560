// Throws away whatever was pasted or typed behind a refused line, since it was meant for later
// temperatures.
import io
import tasks
import unix

// A terminal passes a long paste on in pieces, so its input has only ended after this much quiet.
const paste_gap = 50ms

// For a terminal in its normal mode, which holds back a line that has no line break yet. Returns
// true if anything was waiting.
pub fn discard_in_normal_mode(edit input: io.Reader) -> Bool {
  mode = set_mode(:raw)
  has_discarded = discard_in_raw_mode(edit input)
  _ = set_mode(mode)
  has_discarded
}

// Returns true if anything was waiting.
pub fn discard_in_raw_mode(edit input: io.Reader) -> Bool {
  var has_discarded = false
  while has_more(edit input) {
    input.skip(input.buffered().size)
    has_discarded = true
  }

  has_discarded
}

fn has_more(edit input: io.Reader) -> Bool {
  // Unlike a deadline, this looks at the input however late it runs. If the terminal has failed,
  // the next line's read finds that too.
  tasks.cancel_when(() => input.fill(1) > 0, () => { _ = tasks.sleep(paste_gap) }) catch _ { false }
}

fn set_mode(mode: unix.InputMode) -> unix.InputMode {
  match Terminal.set_input_mode(mode) {
    :done(previous) => previous
    :failed(reason) => fail reason
  }
}
