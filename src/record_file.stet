// A record on disk, which one run has to itself for as long as it lasts.
import io
import system

pub data RecordError { file: Text, reason: Text }

pub RecordError is Shown {
  fn text(self) -> LogLine {
    "{system.unquoted_line(@file)}: {system.unquoted_line(@reason)}."
  }
}

// `contents` is what the file should hold: what it had at the start, and what's been saved since.
pub type RecordFile { path: Path, log: io.Appender, pub readonly contents: List<u8> }

pub fn is_missing(path: Path) -> Bool fails RecordError {
  (io.stat(path) catch e { fail explain(path, e) }) is none
}

// Creates the file if it's missing.
pub fn RecordFile.open(path: Path) -> RecordFile fails RecordError {
  var log = io.open_appender(path, wait: 0s) catch e {
    if e.reason is :busy { fail error(path, "another run has it open") }
    fail explain(path, e)
  }

  contents = log.file.read_all() catch e { fail explain(path, e) }
  RecordFile { path, log, contents }
}

// A run that was killed may have left a line that isn't safely on disk until this is called.
pub fn RecordFile.sync(edit self) fails RecordError {
  @log.sync() catch e { fail explain(@path, e) }
}

// Adds a line, which is safely on disk when this returns.
pub fn RecordFile.save(edit self, line: Str) fails RecordError {
  claim if succeeds {
    @log.added == old @log.added + line.bytes and @log.synced_size == @log.size
  }

  claim if succeeds { io.Appender.sync returned _ }
  claim before io.Appender.add(_, _) { RecordFile.check_unchanged returned _ }

  @check_unchanged() catch e { fail explain(@path, e) }
  {
    @log.add(line)
    @log.sync()
  } catch e {
    failure = explain(@path, e)
    if e.reason is :changed { fail failure }

    // The appender has tried to take the line back, but doesn't say whether it could.
    @log.cut_to(@contents.size) catch _ {
      fail error(@path, "{failure.reason}, and the unsaved line may be left at its end")
    }

    fail failure
  }

  @contents.extend(line)
}

// This compares the bytes, since a file's size and time can both stay the same through an edit.
fn RecordFile.check_unchanged(self) fails io.Error {
  named = io.stat(@path) else fail @log.file.error(:changed)
  if not named.is_same_file(@log.file.stat()) or @log.file.read_all() != @contents {
    fail @log.file.error(:changed)
  }
}

pub fn RecordFile.error(self, reason: Str) -> RecordError { error(@path, reason) }

fn error(path: Path, reason: Str) -> RecordError { RecordError { file: path.display(), reason } }

fn explain(path: Path, e: io.Error) -> RecordError {
  if e.reason is :changed {
    return error(path, "it was edited, replaced or removed during this run")
  }

  error(path, "{e.reason}")
}
